// What's heard: the song's beats, the players' thumps, and the calls of turns and changes of seat.
import random
import test_tabs { BrowserTab, css, wait }
import ./picture/easel { Easel }
import ./players {
  LoadedDice, NoBand, NoEasel, count_honestly, heading, open_page, sit_out_song, wait_for_beat,
  waste_a_wash, words,
}
import ./rules/night { Night }
import ./sound/band { Band, Effect }

with test_tabs, Easel = NoEasel {}, Band = NoBand {}

test "every beat is sung once, each quicker than the last, with one voice alone in the dark" {
  tab = open_page()
  tab.click("Start the song")
  sit_out_song()
  beats = Band.sing.calls.map(call => call.args)
  expect beats.size == 52 and beats[0].beat_length == 1300
  for index, beat in beats {
    expect (beat.phrase.singers == :stranger) == [4, 16, 28, 40].has(index)
    expect index == 0 or beat.beat_length < beats[index - 1].beat_length

    // The cue comes in the first frame of the beat, and aims at its middle.
    expect beat.beat_length / 2 - 101 <= beat.delay <= beat.beat_length / 2
  }
}

test "with the sound off nothing is played, even after a reload" {
  tab = open_page()
  tab.click("Sound is on")
  tab.reload()
  tab.click("Pull up two chairs")
  _ = count_honestly(tab)
  expect Band.sing.calls.is_empty() and Band.play.calls.is_empty()
  tab.click("Sound is off")
  tab.press("d")
  expect Band.play.calls.map(call => call.args.effect) == [:point]
}

// Monday's stranger is Kirsty, who is three seats before Ishbel.
test "a mistimed thump is heard as a fumble, and one that brings up a print is followed by its chime"
    with Random = LoadedDice { seed: 74 } {
  tab = open_page()
  tab.click("Start the song")
  wait(100ms)
  tab.press("s")
  wait_for_beat(tab)
  tab.press("down")
  expect Band.play.calls.map(call => call.args.effect) == [:fumble(:left), :thump(:right)]

  // These are the rest of the count-in, the thump in the dark and the three passes.
  for _ in 0..3 + 1 + 3 { wait_for_beat(tab) }
  tab.press("s")
  expect words(tab).starts_with("A print came up under Ishbel’s hands after 3 passes")
  expect Band.play.calls.map(call => call.args.effect)
    == [:fumble(:left), :thump(:right), :thump(:left), :print]
}

// Someone who counts by ear goes by the calls, so holding the song mustn't change them.
fn calls_heard() -> List<Effect> {
  Band.play.calls.map(call => call.args.effect).filter(effect => effect is :turn | :chairs)
}

fn wait_for_call(tab: BrowserTab) {
  heard = calls_heard()
  while calls_heard() == heard and heading(tab) != "The song has ended" { wait(100ms) }
}

fn expect_fridays_calls(tab: BrowserTab) {
  sit_out_song()
  expect heading(tab) == "The song has ended"
  expect calls_heard().count(call => call == :turn) == 4
  expect calls_heard().count(call => call == :chairs) == 12
}

test "each turn and each change of seats is heard once" {
  tab = open_page(night: :friday)
  tab.click("Start the song")
  sit_out_song()
  effects = Band.play.calls.map(call => call.args.effect)
  expect effects.count(effect => effect == :turn) == 4
  expect effects.count(effect => effect == :chairs) == 12 and effects.size == 16
}

test "a pause just after each call repeats none of them" {
  set_time_limit(120s)
  tab = open_page(night: :friday)
  tab.click("Start the song")
  while calls_heard().size < 16 and heading(tab) != "The song has ended" {
    wait_for_call(tab)
    tab.press("escape")
    tab.click("Carry on")
  }

  expect_fridays_calls(tab)
}

test "a wasted wash just after a call doesn't repeat it" {
  set_time_limit(120s)
  tab = open_page(night: :friday)
  suspect = count_honestly(tab).suspect
  wait_for_call(tab)
  waste_a_wash(tab, suspect)
  tab.click("Say sorry and carry on")
  expect_fridays_calls(tab)
}

type Hold = pause | help | hidden_tab | sound_off_and_on | lost_picture

fn interrupt(tab: BrowserTab, hold: Hold) {
  match hold {
    :pause => tab.click("Pause")
    :help => {
      tab.click("How to play")
      tab.click("Close")
    }
    :hidden_tab => {
      tab.hide()
      wait(2s)
      tab.show()
    }
    :sound_off_and_on => {
      tab.click("Sound is on")
      tab.click("Sound is off")
    }
    :lost_picture => {
      tab.fire_event(css("canvas"), "contextlost")
      wait(2s)
      tab.fire_event(css("canvas"), "contextrestored")
    }
  }

  if hold is :pause | :help | :hidden_tab { tab.press("space") }
}

test "a call is sounded just when the words first tell of it, however the song is held" {
  set_time_limit(240s)
  night = each(Night.wednesday, :thursday, :friday, :saturday)
  tab = open_page(night: night)
  var rng = random.new(Int(night))

  // A try that's given up at its first call mustn't take that call from the next try.
  tab.click("Start the song")
  wait_for_call(tab)
  tab.click("{night.title}, 0 shells")
  tab.click("Start the song")

  var told = calls_heard()
  loop {
    before = words(tab)
    wait(100ms)
    now = words(tab)
    for (news, call) in [("Turn!", Effect.turn), ("change seats", :chairs)] {
      if now.contains(news) and not before.contains(news) { told.push(call) }
    }

    expect calls_heard() == told
    if heading(tab) == "The song has ended" { break }

    // Holds come at any time, but most often as the words change.
    if rng.below(if now == before { 30 } else { 2 }) == 0 {
      interrupt(tab, Hold.all[rng.below(Hold.all.size)])
    }
  }
}
