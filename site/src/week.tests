import test_tabs { BrowserTab, css, open_blank_tab, open_tab, wait }
import ./picture/easel { Easel }
import ./players {
  NoBand, NoEasel, company, count_honestly, heading, name_together, open_page, thump_next_beat,
  win_the_night,
}
import ./rules/night { Night }
import ./sound/band { Band }

with test_tabs, Easel = NoEasel {}, Band = NoBand {}

test "honest counting wins every night of the week, and brings Sunday" {
  set_time_limit(120s)
  tab = open_page()
  var crowds = List<Int>()
  for _ in Night.all {
    expect tab.is_disabled("Sunday")
    crowds.push(company(tab).size)
    _ = win_the_night(tab)
    tab.press("space")
  }

  expect crowds == [8, 12, 10, 10, 12, 14]
  expect heading(tab) == "Sunday: Dad" and tab.is_enabled("Sunday")
  expect tab.name_of(css("canvas")).contains("Dad sailing home")
  tab.click("Tell it again")
  expect heading(tab) == "Monday: Cold hands"
}

test "a perfect night earns three shells, which outlast a worse try and a reload" {
  tab = open_page()
  expect tab.is_disabled("Tuesday, 0 shells")
  reckoning = count_honestly(tab)
  name_together(tab, reckoning.suspect)
  wait(3s)
  tab.press("space")
  for _ in 0..12 { thump_next_beat(tab) }
  wait(1s)

  // Both thumped for the count-in, the gutter, each pass of the print, and the chorus.
  thumps = 2 * (4 + 1 + reckoning.sunwise + 12)
  expect tab.texts(css("li.earned"))
    == ["Visitor named", "Right first time", "{thumps} of {thumps} thumps in time"]

  tab.click("Monday, 3 shells")
  made = 2 * (4 + 1 + win_the_night(tab).sunwise)
  expect tab.texts(css("li:not(.earned)"))
    == ["{made} of {made + 24} thumps in time (aim for two in three)"]
  tab.reload()
  tab.click("Pull up two chairs")
  expect heading(tab) == "Tuesday: A crowded table"
  expect tab.is_enabled("Monday, 3 shells") and tab.is_disabled("Wednesday, 0 shells")
}

test "choosing a night in the middle of a wash starts it afresh, ready for Space" {
  tab = open_page()
  name_together(tab, count_honestly(tab).suspect)
  tab.double_click("Monday, 0 shells")
  expect heading(tab) == "Monday: Cold hands" and tab.is_focused("Start the song")
}

test "a save that can't be read starts the week again" {
  tab = open_blank_tab()
  tab.store(:local, "one-too-many-singing", each("nonsense", `{"shells": {"monday": 99}}`))
  tab.visit("/")
  tab.click("Pull up two chairs")
  expect heading(tab) == "Monday: Cold hands"
}

test "a double click turns only one page" {
  tab = open_blank_tab()
  tab.visit("/")
  tab.double_click("Pull up two chairs")
  expect heading(tab) == "Monday: Cold hands"
}

test "a night that's played again doesn't always have the same stranger" {
  tab = open_page()
  var suspects = Set<Text>()
  for _ in 0..4 {
    suspects.add(count_honestly(tab).suspect)
    tab.click("Monday, 0 shells")
  }

  expect suspects.size > 1
}

fn waste_a_wash(tab: BrowserTab, suspect: Str, wash: Int = 0) {
  innocents = company(tab).filter(name => not ["Ishbel", "Calum", suspect].has(name))
  name_together(tab, innocents.sorted()[wash])
  wait(3s)
}

type Scene = washing | told | chorus

test "a win is kept from when the stranger is named, and shown from when the words tell it" {
  scene = each(Scene.all)
  tab = open_page()
  name_together(tab, count_honestly(tab).suspect)
  expect heading(tab) == "You both whispered the same name"
  expect tab.is_enabled("Monday, 0 shells") and tab.is_disabled("Tuesday, 0 shells")
  if scene != :washing {
    wait(3s)
    expect heading(tab).starts_with("That isn’t")
    expect tab.is_enabled("Monday, 2 shells") and tab.is_enabled("Tuesday, 0 shells")
  }

  if scene == :chorus {
    tab.press("space")
    for _ in 0..11 { thump_next_beat(tab) }
    expect heading(tab) == "All together now"
  }

  if each(true, false) { tab.reload() } else { tab.click(css(".week [aria-pressed=true]")) }
  expect tab.is_enabled("Monday, 2 shells") and tab.is_enabled("Tuesday, 0 shells")
}

test "a win after a wasted wash is kept as one shell, unless the night has done better" {
  (saved, shown) = each((0, "Monday, 1 shell"), (3, "Monday, 3 shells"))
  tab = open_page(best: saved)
  suspect = count_honestly(tab).suspect
  waste_a_wash(tab, suspect)
  tab.press("space")
  name_together(tab, suspect)
  tab.reload()
  expect tab.is_enabled(shown) and tab.is_enabled("Tuesday, 0 shells")
}

test "a lost night keeps no shells" {
  tab = open_page()
  suspect = count_honestly(tab).suspect
  waste_a_wash(tab, suspect)
  tab.press("space")
  waste_a_wash(tab, suspect, wash: 1)
  expect tab.is_visible("Try this night again")
  tab.reload()
  expect tab.is_enabled("Monday, 0 shells") and tab.is_disabled("Tuesday, 0 shells")
}

// What the days along the top say of a night: its shells, and whether the next day is open.
fn standing(tab: BrowserTab, night: Night) -> (Int, Bool) {
  shells = tab.count(css(".week button:nth-child({Int(night) + 1}) .earned"))
  (shells, tab.is_enabled(css(".week button:nth-child({Int(night) + 2})")))
}

type Best = Int where 0 <= it <= 3
type Exit = reload | same_day | first_day | new_tab

test "a night stays won with its best shells, however and whenever the players leave it" (
  night: Night,
  best: Best,
  wastes_a_wash: Bool,
  frames: u8,
  exit: Exit,
) {
  set_time_limit(240s)
  var tab = open_page(night: night, best: best)
  suspect = count_honestly(tab).suspect
  if wastes_a_wash {
    waste_a_wash(tab, suspect)
    tab.press("space")
  }

  // Nobody thumps in the chorus, so there's no shell for keeping time.
  before = (Int(best), best > 0)
  after = (max(best, if wastes_a_wash { 1 } else { 2 }), true)
  name_together(tab, suspect)
  for _ in 0..frames {
    is_told = heading(tab) != "You both whispered the same name"
    expect standing(tab, night) == if is_told { after } else { before }
    if tab.is_visible("Finish the cloth together") { tab.press("space") }
    wait(100ms)
  }

  match exit {
    :reload => tab.reload()
    :same_day => tab.click(css(".week [aria-pressed=true]"))
    :first_day => tab.click(css(".week button:first-child"))
    :new_tab => {
      tab.close()
      tab = open_tab("/")
    }
  }

  expect standing(tab, night) == after
}

test "a worse win in one tab doesn't lower the best from another that's played at the same time" {
  (slower, quicker) = (open_page(), open_page())
  suspect = count_honestly(slower).suspect
  waste_a_wash(slower, suspect)
  slower.press("space")
  name_together(quicker, count_honestly(quicker).suspect)
  name_together(slower, suspect)
  wait(3s)
  expect heading(slower).starts_with("That isn’t")
  expect standing(slower, :monday) == (2, true) and standing(quicker, :monday) == (2, true)
}
