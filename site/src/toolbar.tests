import test_tabs { css, wait }
import ./picture/easel { Easel }
import ./players { NoBand, NoEasel, count_honestly, heading, open_page, sit_out_song }
import ./sound/band { Band }

with test_tabs, Easel = NoEasel {}, Band = NoBand {}

test "every beat is sung once, each quicker than the last, with one voice alone in the dark" {
  tab = open_page()
  tab.click("Start the song")
  sit_out_song()
  beats = Band.sing.calls.map(call => call.args)
  expect beats.size == 52 and beats[0].beat_length == 1300
  for index, beat in beats {
    expect (beat.phrase.singers == :stranger) == [4, 16, 28, 40].has(index)
    expect index == 0 or beat.beat_length < beats[index - 1].beat_length

    // The cue comes in the first frame of the beat, and aims at its middle.
    expect beat.beat_length / 2 - 101 <= beat.delay <= beat.beat_length / 2
  }
}

test "with the sound off nothing is played, even after a reload" {
  tab = open_page()
  tab.click("Sound is on")
  tab.reload()
  tab.click("Pull up two chairs")
  _ = count_honestly(tab)
  expect Band.sing.calls.is_empty() and Band.play.calls.is_empty()
  tab.click("Sound is off")
  tab.press("d")
  expect Band.play.calls.map(call => call.args.effect) == [:point]
}

test "reading the help holds the song, and silences it" {
  tab = open_page()
  tab.click("Start the song")
  hushes = Band.hush.calls.size
  tab.click("How to play")
  expect Band.hush.calls.size == hushes + 1
  wait(20s)
  tab.press("escape")
  expect tab.is_focused("Carry on")
  tab.press("space")
  expect heading(tab) == "Find the beat"
}

test "the help says what becomes of a missed print" {
  tab = open_page()
  tab.click("How to play")
  expect tab.has_text(css("dialog"), "A missed print dries at the next gutter.")
}

test "each turn and each change of seats is heard once" {
  tab = open_page(night: :friday)
  tab.click("Start the song")
  sit_out_song()
  effects = Band.play.calls.map(call => call.args.effect)
  expect effects.count(effect => effect == :turn) == 4
  expect effects.count(effect => effect == :chairs) == 12 and effects.size == 16
}

test "keys that are pressed in the help name nobody, even once the song has ended" {
  tab = open_page()
  tab.click("Start the song")
  sit_out_song()
  for key in ["d", "d", "d", "w", "left"] { tab.press(key) }
  tab.click("How to play")
  tab.press("up")
  tab.click("Close")
  expect heading(tab) == "The song has ended"
  tab.press("up")
  expect heading(tab) == "You both whispered the same name"
}
