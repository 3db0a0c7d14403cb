// All that holds the song. test/losing_focus.mjs has the one hold that a page test can't make.
import test_tabs { css, wait }
import ./picture/easel { Easel }
import ./players {
  NoBand, NoEasel, count_honestly, heading, is_thump_lit, open_page, thump_next_beat, wait_for_beat,
  words,
}
import ./sound/band { Band }

with test_tabs, Easel = NoEasel {}, Band = NoBand {}

test "the song waits while it's paused, or the tab is hidden" {
  tab = open_page()
  tab.click("Start the song")
  for _ in 0..4 { wait_for_beat(tab) }
  if each(true, false) {
    tab.press("escape")
  } else {
    tab.hide()
    tab.show()
  }

  wait(5s)
  expect heading(tab) == "A sip of tea"
  tab.press("space")
  expect heading(tab) == "Find the beat"
  wait(2200ms)
  expect words(tab).starts_with("The lamp gutters!")
}

test "nobody points or whispers while the song is paused" {
  tab = open_page()
  _ = count_honestly(tab)
  tab.press("d")
  tab.click("Pause")
  tab.press("d")
  tab.press("w")
  expect tab.texts(css(".pad h2")) == ["Ishbel points at Morag", "Calum"]
}

test "the song waits for a browser that stalls, so that no pass goes by unseen" {
  tab = open_page()
  tab.click("Start the song")
  tab.set_frame_rate(1)

  // The count-in is five seconds of song, which takes twenty frames at the least.
  wait(18s)
  expect heading(tab) == "Find the beat"
  wait(4s)
  expect heading(tab) == "Verse 1 of 4"
}

test "the song waits while the browser can't draw, and then goes on by itself from the same beat" {
  tab = open_page()
  tab.click("Start the song")
  for _ in 0..each(5, 6) { wait_for_beat(tab) }
  (told, beats) = (words(tab), Band.sing.calls.size)
  tab.fire_event(css("canvas"), "contextlost")
  for _ in 0..20 {
    wait(1s)
    for key in ["s", "down"] { tab.press(key) }
    expect words(tab) == told and Band.sing.calls.size == beats
  }

  // The players get a breath in which to find their place.
  tab.fire_event(css("canvas"), "contextrestored")
  wait(900ms)
  expect not is_thump_lit(tab)
  wait(200ms)
  expect is_thump_lit(tab) and words(tab) == told
  while not words(tab).starts_with("A print came up") { thump_next_beat(tab) }
  expect heading(tab) == "Verse 1 of 4"
}
