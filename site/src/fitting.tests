// From the count-in until the night is settled, the page holds still and fits the screen.
import test_tabs { BoundingBox, BrowserTab, css, wait }
import ./picture/easel { Easel }
import ./players { NoBand, NoEasel, heading, open_page }
import ./rules/night { Night }
import ./sound/band { Band }

with test_tabs, Easel = NoEasel {}, Band = NoBand {}

// A screen, and where the picture and the eight keys were on it during the count-in.
data Screen { width: Int, height: Int, fixtures: List<BoundingBox> }

fn fixtures_of(tab: BrowserTab) -> List<BoundingBox> {
  tab.bounding_boxes(css("canvas, .pad button"))
}

fn measure(tab: BrowserTab, width: Int, height: Int) -> Screen {
  tab.resize(width, height)
  expect heading(tab) == "Find the beat" and fixtures_of(tab).size == 9
  Screen { width, height, fixtures: fixtures_of(tab) }
}

fn is_inside(inner: BoundingBox, outer: BoundingBox) -> Bool {
  outer.x <= inner.x <= outer.x + outer.width - inner.width
    and outer.y <= inner.y <= outer.y + outer.height - inner.height
}

fn expect_to_fit(tab: BrowserTab, screen: Screen) {
  expect fixtures_of(tab) == screen.fixtures
  whole = BoundingBox { x: 0.0, y: 0.0, width: F64(screen.width), height: F64(screen.height) }
  caption = tab.bounding_boxes(css(".story h2, .story p"))
  boxes = screen.fixtures + caption + tab.bounding_boxes(css(".pad h2, .choices > *, header > *"))
  for index, box in boxes {
    expect is_inside(box, whole) and not boxes[..index].any(other => box.overlaps(other))
  }

  // Nor may any of the caption be cut off by its own box.
  room = tab.bounding_box(css(".story [role=status]"))
  expect caption.all(box => is_inside(box, room))
}

fn start_with_count(night: Night) -> BrowserTab {
  tab = open_page(night: night)
  tab.set_frame_rate(4)
  tab.click("Ask Eilidh to count")
  tab.click("Start the song")
  tab
}

// Thumps every beat until the song ends, and calls `look` after each.
fn thump_to_the_end(tab: BrowserTab, look: fn()) {
  var was_lit = false
  while heading(tab) != "The song has ended" {
    wait(250ms)
    is_lit = players.is_thump_lit(tab)
    if is_lit and not was_lit {
      for key in ["s", "down"] { tab.press(key) }
      look()
    }

    was_lit = is_lit
  }
}

test "the picture and the keys hold still, and the words fit, while Eilidh counts a whole song" {
  set_time_limit(480s)
  tab = start_with_count(each(Night.friday, :saturday))
  (width, height) = each((800, 600), (360, 640), (1280, 800))
  screen = measure(tab, width, height)
  thump_to_the_end(tab, () => {
    for key in ["d", "left"] { tab.press(key) }
    expect_to_fit(tab, screen)
  })

  expect players.words(tab).contains("Opposite passes cancel")
  expect_to_fit(tab, screen)
}
