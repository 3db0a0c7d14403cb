// The box that asks Eilidh to count.
import test_tabs { BrowserTab, css, open_blank_tab, wait }
import ./picture/easel { Easel }
import ./players {
  NoBand, NoEasel, count_honestly, count_next_print, heading, open_page, save_key, won_week, words,
}
import ./sound/band { Band }

with test_tabs, Easel = NoEasel {}, Band = NoBand {}

const box = "Ask Eilidh to count"

// The touch screen also puts the test in Chromium, whose labels move the focus as they're clicked.
fn open_tuesday(save: Str) -> BrowserTab {
  tab = open_blank_tab()
  tab.add_touch_screen()
  tab.store(:local, save_key, save)
  tab.set_frame_rate(5)
  tab.visit("/")
  tab.click(css(".week button", showing: "Tue"))
  wait(2s)
  tab
}

test "each click or tap on the words changes the box, and Space then starts a counted song" {
  set_time_limit(120s)
  by_touch = each(false, true)
  tab = open_tuesday(`{"shells": {"monday": 1}}`)
  if by_touch { tab.resize(360, 640) }
  for is_ticked in [true, false, true, false, true] {
    if by_touch { tab.tap(css(".choices label")) } else { tab.click(css(".choices label")) }
    wait(2s)
    expect tab.is_checked(box) == is_ticked
  }

  tab.press("space")
  expect heading(tab) == "Find the beat"
  passes = count_next_print(tab).sunwise
  expect words(tab).contains("hands after {passes} pass")
}

test "the words clear on Wednesday a box that they ticked on Tuesday, for good" {
  set_time_limit(120s)
  tab = open_tuesday(won_week)
  tab.click(css(".choices label"))
  expect tab.is_checked(box)
  tab.click("Wednesday, 2 shells")
  tab.click(css(".choices label"))
  expect not tab.is_checked(box)
  tab.reload()
  tab.click("Wednesday, 2 shells")
  expect not tab.is_checked(box)
}

type Press = click_words | click_box | tap_words | tap_box | space_on_box

fn make(tab: BrowserTab, press: Press) {
  match press {
    :click_words => tab.click(css(".choices label"))
    :click_box => tab.click(css(".choices input"))
    :tap_words => tab.tap(css(".choices label"))
    :tap_box => tab.tap(css(".choices input"))
    :space_on_box => tab.press_in(box, "space")
  }
}

test "whatever came before it, each press changes the box and the save, and leaves Space a job" {
  set_time_limit(240s)
  tab = open_tuesday(won_week)
  var is_ticked = false
  for first in Press.all {
    for press in Press.all.flat_map(second => [first, second, second]) {
      make(tab, press)
      is_ticked = not is_ticked
      expect tab.is_checked(box) == is_ticked
      saved = tab.stored(:local, save_key) else ""
      expect saved.contains(`"wants_count":true`) == is_ticked
      expect tab.is_focused(if press == :space_on_box { box } else { "Start the song" })
    }
  }
}

test "after Monday, Eilidh counts only if she's asked, and then she counts both ways" {
  tab = open_page(night: :wednesday)
  is_asked = each(false, true)
  if is_asked { tab.click("Ask Eilidh to count") }
  reckoning = count_honestly(tab)
  count = "after {reckoning.sunwise} passes sunwise and {reckoning.widdershins} widdershins"
  expect words(tab).contains(if is_asked { "hands {count}!" } else { "hands!" })
}
