// The shells that a night earns, and how they're saved. Once its stranger is named, it stays won.
import random
import test_tabs { BrowserTab, css, open_blank_tab, open_tab, wait }
import ./picture/easel { Easel }
import ./players {
  LoadedDice, NoBand, NoEasel, count_honestly, heading, name_together, open_page, save_key,
  sit_out_chorus, thump_next_beat, thump_through_chorus, wait_for_paint, waste_a_wash,
  win_the_night, words,
}
import ./rules/night { Night }
import ./sound/band { Band }

with test_tabs, Easel = NoEasel {}

type Scene = washing | told | chorus

// This has the real band. A reload in mid-song hushes it, and a page that's unloading can't call a
// fake.
test "a win is kept at once, and shown when the words tell it" {
  set_time_limit(240s)
  scene = each(Scene.all)
  tab = open_page()
  name_together(tab, count_honestly(tab).suspect)
  expect heading(tab) == "You both whispered the same name"
  expect tab.is_enabled("Monday, 0 shells") and tab.is_disabled("Tuesday, 0 shells")
  if scene != :washing {
    wait_for_paint()
    expect heading(tab).starts_with("That isn’t")
    expect tab.is_enabled("Monday, 2 shells") and tab.is_enabled("Tuesday, 0 shells")
  }

  if scene == :chorus {
    tab.press("space")
    for _ in 0..11 { thump_next_beat(tab) }
    expect heading(tab) == "All together now"
  }

  if each(true, false) { tab.reload() } else { tab.click(css(".week [aria-pressed=true]")) }
  expect tab.is_enabled("Monday, 2 shells") and tab.is_enabled("Tuesday, 0 shells")
}

test "a win after a wasted wash keeps one shell, or the night's best" with Band = NoBand {} {
  set_time_limit(240s)
  (saved, shown) = each((0, "Monday, 1 shell"), (3, "Monday, 3 shells"))
  tab = open_page(best: saved)
  suspect = count_honestly(tab).suspect
  waste_a_wash(tab, suspect)
  tab.press("space")
  name_together(tab, suspect)
  tab.reload()
  expect tab.is_enabled(shown) and tab.is_enabled("Tuesday, 0 shells")
}

test "a lost night keeps no shells" with Band = NoBand {} {
  set_time_limit(240s)
  tab = open_page()
  suspect = count_honestly(tab).suspect
  waste_a_wash(tab, suspect)
  tab.press("space")
  waste_a_wash(tab, suspect, wash: 1)
  expect tab.is_visible("Try this night again")
  tab.reload()
  expect tab.is_enabled("Monday, 0 shells") and tab.is_disabled("Tuesday, 0 shells")
}

// What the days along the top say of a night: its shells, and whether the next day is open.
fn standing(tab: BrowserTab, night: Night) -> (Int, Bool) {
  shells = tab.count(css(".week button:nth-child({Int(night) + 1}) .earned"))
  (shells, tab.is_enabled(css(".week button:nth-child({Int(night) + 2})")))
}

type Exit = same_day | first_day | new_tab

test "a night stays won with its best shells, whenever it's left" with Band = NoBand {} {
  set_time_limit(240s)
  (night, exit) = (each(Night.all), each(Exit.all))
  var rng = random.new(Int(night) * Exit.all.size + Int(exit))
  (best, wastes_a_wash) = (rng.below(4), rng.below(2) == 0)

  // These end at once, during the wash, in the chorus and after it.
  frames = [0, 15, 40, 170][(Int(night) + Int(exit)) % 4]
  var tab = open_page(night: night, best: best)
  suspect = count_honestly(tab).suspect
  if wastes_a_wash {
    waste_a_wash(tab, suspect)
    tab.press("space")
  }

  // Nobody thumps in the chorus, so there's no shell for keeping time.
  before = (best, best > 0)
  after = (max(best, if wastes_a_wash { 1 } else { 2 }), true)
  name_together(tab, suspect)
  for _ in 0..frames {
    is_told = heading(tab) != "You both whispered the same name"
    expect standing(tab, night) == if is_told { after } else { before }
    if tab.is_visible("Finish the cloth together") { tab.press("space") }
    wait(100ms)
  }

  match exit {
    :same_day => tab.click(css(".week [aria-pressed=true]"))
    :first_day => tab.click(css(".week button:first-child"))
    :new_tab => tab = open_tab("/")
  }

  expect standing(tab, night) == after
}

test "of two tabs that play a night at once, the better win is kept" with Band = NoBand {} {
  set_time_limit(240s)
  (slower, quicker) = (open_page(), open_page())
  suspect = count_honestly(slower).suspect
  waste_a_wash(slower, suspect)
  slower.press("space")
  name_together(quicker, count_honestly(quicker).suspect)
  name_together(slower, suspect)
  wait_for_paint()
  expect heading(slower).starts_with("That isn’t")
  expect standing(slower, :monday) == (2, true) and standing(quicker, :monday) == (2, true)
}

test "a win that can't be saved is warned of, and play goes on"
    with Band = NoBand {}, Random = LoadedDice { seed: 74 } {
  tab = open_page()
  tab.set_storage_full(true)
  expect count_honestly(tab).suspect == "Kirsty"
  name_together(tab, "Kirsty")
  wait_for_paint()
  expect tab.is_visible("Your changes couldn't be saved on this device.")
  expect tab.is_enabled("Dismiss") and tab.is_enabled("Monday, 2 shells")
  sung = Band.sing.calls.size
  tab.click("Finish the cloth together")
  sit_out_chorus()
  expect Band.sing.calls.size == sung + 12
  tab.click("On to Tuesday")
  expect heading(tab) == "Tuesday: A crowded table"
}

test "a perfect night earns three shells, which outlast a worse try and a reload"
    with Band = NoBand {} {
  tab = open_page()
  expect tab.is_disabled("Tuesday, 0 shells")
  reckoning = count_honestly(tab)
  name_together(tab, reckoning.suspect)
  wait_for_paint()
  tab.press("space")
  thump_through_chorus(tab)

  // Both thumped for the count-in, the gutter, each pass of the print, and the chorus.
  thumps = 2 * (4 + 1 + reckoning.sunwise + 12)
  expect tab.texts(css("li.earned"))
    == ["Visitor named", "Right first time", "{thumps} of {thumps} thumps in time"]

  tab.click("Monday, 3 shells")
  made = 2 * (4 + 1 + win_the_night(tab).sunwise)
  expect tab.texts(css("li:not(.earned)"))
    == ["{made} of {made + 24} thumps in time (aim for two in three)"]
  tab.reload()
  tab.click("Pull up two chairs")
  expect heading(tab) == "Tuesday: A crowded table"
  expect tab.is_enabled("Monday, 3 shells") and tab.is_disabled("Wednesday, 0 shells")
}

test "a save that can't be read starts the week again" with Band = NoBand {} {
  tab = open_blank_tab()
  tab.store(:local, save_key, each("nonsense", `{"shells": {"monday": 99}}`))
  tab.visit("/")
  tab.click("Pull up two chairs")
  expect heading(tab) == "Monday: Cold hands"
}
