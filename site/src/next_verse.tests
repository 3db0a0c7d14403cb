// Going on to the next verse, as it's offered, told and sounded by the page.
import test_tabs { BrowserTab, becomes_true, css, wait }
import ./picture/easel { Easel }
import ./players {
  LoadedDice, NoBand, NoEasel, company, count_honestly, count_next_print, heading, name_together,
  open_page, open_tide, thump_next_beat, thump_through_chorus, wait_for_beat, wait_for_paint, words,
}
import ./sound/band { Band }

// Monday's tide has Angus, Flora and Kirsty, who take turns from seats 2, 7 and 5.
with test_tabs, Easel = NoEasel {}, Band = NoBand {}, Random = LoadedDice { seed: 74 }

const next_verse = "On to the next verse"
const coming = "A new verse is coming."

fn choices(tab: BrowserTab) -> List<Text> { tab.texts(css(".choices button")) }

// Taking the song up lights the keys for the beat that it stopped on.
fn wait_for_breath(tab: BrowserTab) { expect becomes_true(2s, () => players.is_thump_lit(tab)) }

fn meet_angus() -> BrowserTab {
  tab = open_tide()
  reckoning = count_honestly(tab)
  expect (reckoning.finder, reckoning.sunwise, reckoning.suspect) == ("Calum", 2, "Angus")
  name_together(tab, "Angus")
  tab
}

test "N waits for the words, and then the verse ends with its bar, even after a pause" {
  tab = meet_angus()
  tab.press("n")
  expect heading(tab) == "You both whispered the same name" and choices(tab) == []
  wait_for_paint()
  expect heading(tab) == "That isn’t Angus. It’s the Seal Wife!" and not words(tab).contains(coming)
  expect tab.is_focused("Make room and carry on") and tab.has_text(next_verse, "N")
  tab.press(each("n", "shift+n"))
  expect heading(tab) == "Verse 1 of 6 (two still hidden)" and words(tab).contains(coming)
  wait_for_breath(tab)
  thump_next_beat(tab)
  if each(false, true) {
    tab.press("escape")
    wait(10s)
    expect heading(tab) == "A sip of tea" and words(tab).contains(coming)
    tab.press("space")
    wait_for_breath(tab)
  }

  expect heading(tab) == "Verse 1 of 6 (two still hidden)" and words(tab).contains(coming)
  thump_next_beat(tab)
  expect heading(tab) == "Verse 2 of 6 (two still hidden)"
  expect words(tab) == "The lamp gutters! Count the passes from now."
  thump_next_beat(tab)
  expect words(tab).starts_with("A print came up under Ishbel’s hands after 1 pass sunwise!")
}

test "a pair who go on each time have 28 thumps due, and a pair who carry on have 44" {
  set_time_limit(120s)
  (goes_on, thumps) = each((true, 28), (false, 44))
  tab = meet_angus()
  for (name, passes) in [("Flora", 1), ("Kirsty", 3)] {
    wait_for_paint()
    if not goes_on {
      tab.press("space")
    } else if name == "Flora" {
      tab.press("n")
    } else {
      tab.click(next_verse)
    }

    // A thump is judged by when its key was pressed only while the page has the focus.
    expect words(tab).contains(coming) == goes_on and tab.count(css("main :focus")) == 1
    reckoning = count_next_print(tab)
    expect (reckoning.finder, reckoning.sunwise, reckoning.suspect) == ("Ishbel", passes, name)
    name_together(tab, name)
  }

  wait_for_paint()
  expect choices(tab) == ["Finish the cloth together"]
  tab.press("space")
  thump_through_chorus(tab)
  expect tab.texts(css("li.earned")) == [
    "All three named",
    "No wash wasted",
    "In time: Ishbel {thumps} of {thumps}, Calum {thumps} of {thumps}",
  ]
}

test "a wash before the gutter doesn't undo the choice, and the words still tell of it" {
  (name, offers) = each(("Morag", 1), ("Kirsty", 2))
  tab = open_tide()
  _ = count_honestly(tab)
  name_together(tab, "Flora")
  wait_for_paint()
  tab.press("n")
  expect words(tab).starts_with("A print came up") and words(tab).contains(coming)
  name_together(tab, name)
  wait_for_paint()
  expect words(tab).contains(coming) and choices(tab).size == offers
  tab.press("space")
  wait_for_breath(tab)
  for _ in 0..2 { wait_for_beat(tab) }
  expect heading(tab).starts_with("Verse 2 of 6") and words(tab).starts_with("The lamp gutters!")
}

type Naming = ordinary | wasted | last_verse | after_song | needed_print

test "where it isn't on offer it isn't shown, and N changes nothing" {
  set_time_limit(120s)
  naming = each(Naming.all)
  tab = if naming == :ordinary { open_page() } else { open_tide() }
  suspect = count_honestly(tab).suspect
  (until, name, only_choice) = match naming {
    :ordinary => ("Verse 1", suspect, "Finish the cloth together")
    :wasted => ("Verse 1", "Morag", "Say sorry and carry on")
    :last_verse => ("Verse 6", "Kirsty", "Make room and carry on")
    :after_song => ("The song has ended", "Angus", "Make room and carry on")
    :needed_print => ("Verse 3", "Angus", "Make room and carry on")
  }

  while not heading(tab).starts_with(until) { wait(1s) }
  expect_n_to_do_nothing(tab)
  name_together(tab, name)
  wait_for_paint()
  expect choices(tab) == [only_choice]
  expect_n_to_do_nothing(tab)
  tab.press("space")
  expect not words(tab).contains(coming)
}

fn expect_n_to_do_nothing(tab: BrowserTab) {
  before = tab.screen()
  tab.press("n")
  expect tab.screen() == before
}

test "the help tells of it, and N does nothing there, or when it's only being held down" {
  tab = meet_angus()
  tab.key_down("n")
  wait_for_paint()
  tab.key_repeat("n")
  tab.key_up("n")
  tab.click("How to play")
  expect tab.has_text(css("dialog"), "N goes on to the next verse")
  tab.press("n")
  tab.click("Close")
  expect tab.is_enabled(next_verse)
}

// Thursday's first stranger is in seat 4.
test "the changes of seat that are cut are never told or sounded"
    with Random = LoadedDice { seed: 5 } {
  set_time_limit(120s)
  tab = open_tide(night: :thursday)
  reckoning = count_honestly(tab)
  expect (reckoning.finder, reckoning.sunwise, reckoning.suspect) == ("Calum", 1, company(tab)[4])
  name_together(tab, reckoning.suspect)
  wait_for_paint()
  tab.press("n")
  wait_for_breath(tab)

  // These are counted in beats from the first gutter, so the second is on beat 4.
  var told = List<Int>(), sounded = List<Int>()
  for beat in 2..=16 {
    wait_for_beat(tab)
    expect words(tab).starts_with("The lamp gutters!") == (beat is 4 | 16)
    if words(tab).contains("change seats") { told.push(beat) }
    if Band.play.calls.count(call => call.args.effect == :chairs) > sounded.size {
      sounded.push(beat)
    }
  }

  expect told == [2, 6, 10, 14] and sounded == told
}
