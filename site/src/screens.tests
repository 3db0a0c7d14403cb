// How the tests measure the page on screens of different sizes.
import test_tabs { BoundingBox, BrowserTab, css }
import ./players { heading, words }
import ./rules/ring { Player }

pub const words_box = ".story [role=status]"

// A screen, and where the picture and the eight keys were on it as the night began.
pub data Screen { width: Int, height: Int, fixtures: List<BoundingBox> }

fn fixtures_of(tab: BrowserTab) -> List<BoundingBox> {
  tab.bounding_boxes(css("canvas, .pad button"))
}

fn measure(tab: BrowserTab, width: Int, height: Int) -> Screen {
  tab.resize(width, height)
  expect tab.is_visible("Start the song") or heading(tab).starts_with("Find the beat")
  expect fixtures_of(tab).size == 9
  Screen { width, height, fixtures: fixtures_of(tab) }
}

fn is_inside(inner: BoundingBox, outer: BoundingBox) -> Bool {
  outer.x <= inner.x <= outer.x + outer.width - inner.width
    and outer.y <= inner.y <= outer.y + outer.height - inner.height
}

pub fn screens_of(tab: BrowserTab, sizes: [(Int, Int)]) -> List<Screen> {
  sizes.map(((width, height)) => measure(tab, width, height))
}

// The picture and the keys haven't moved. They and these other boxes are all on the screen, and
// none overlaps another.
fn expect_in_place(tab: BrowserTab, screen: Screen, others: [BoundingBox]) {
  expect fixtures_of(tab) == screen.fixtures
  whole = BoundingBox { x: 0.0, y: 0.0, width: F64(screen.width), height: F64(screen.height) }
  boxes = screen.fixtures + others
  for index, box in boxes {
    expect is_inside(box, whole) and not boxes[..index].any(other => box.overlaps(other))
  }
}

// All is in place, and no words run out of their own box or have to scroll.
pub fn expect_to_fit(tab: BrowserTab, screens: [Screen]) {
  for screen in screens {
    tab.resize(screen.width, screen.height)
    caption = tab.bounding_boxes(css(".story h2, .story p"))
    expect_in_place(
      tab,
      screen,
      caption + tab.bounding_boxes(css(".pad h2, .choices > *, header > *")),
    )
    expect not Player.all.any(player => tab.overflows_horizontally(css(".pad-{player.name} h2")))
    room = tab.bounding_box(css(words_box))
    expect caption.all(box => is_inside(box, room))
  }
}

// All that's pressed or watched is in place, and large enough for a finger. The words may scroll.
pub fn expect_in_reach(tab: BrowserTab, screen: Screen) {
  tab.resize(screen.width, screen.height)

  // This would move them, if the page could scroll.
  tab.scroll_by(css("canvas"), 0, 500)
  expect_in_place(
    tab,
    screen,
    tab.bounding_boxes(css("header button, .choices > *, .story li, {words_box}")),
  )
  expect screen.fixtures.all(box => box.height >= 44.0)
}

pub fn shows_heading(tab: BrowserTab) -> Bool {
  is_inside(tab.bounding_box(css(".story h2")), tab.bounding_box(css(words_box)))
}

// Follows the words through a night. They have to fit the `roomy` screens, and may scroll on the
// `short` ones. `last` has the words that were last looked at, and `scrolled` counts those that
// did.
pub data Reader {
  roomy: List<Screen>,
  short: List<Screen> = [],
  last: Text = "",
  scrolled: Int = 0,
}

// Measuring is slow, so it's done only for new words, which have to start at their top. They're
// left scrolled to their end, on the last short screen.
pub fn Reader.look(edit self, tab: BrowserTab) {
  now = heading(tab) + words(tab)
  if now == @last { return }
  @last = now
  expect shows_heading(tab)
  expect_to_fit(tab, @roomy)
  if @short.is_empty() { return }
  for screen in @short { expect_in_reach(tab, screen) }
  tab.scroll_by(css(words_box), 0, 500)
  (text, room) = (tab.bounding_box(css(".story p")), tab.bounding_box(css(words_box)))
  expect text.y + text.height <= room.y + room.height + 1.0
  if not shows_heading(tab) { @scrolled += 1 }
}
