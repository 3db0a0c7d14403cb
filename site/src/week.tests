import test_tabs { css, open_blank_tab }
import ./picture/easel { Easel }
import ./players {
  NoBand, NoEasel, company, count_honestly, heading, name_together, open_page, save_key,
  thump_through_chorus, wait_for_paint, win_the_night,
}
import ./rules/night { Night }
import ./sound/band { Band }

with test_tabs, Easel = NoEasel {}, Band = NoBand {}

test "honest counting wins every night of the week, and brings Sunday" {
  set_time_limit(120s)
  tab = open_page()
  var crowds = List<Int>()
  for _ in Night.all {
    expect tab.is_disabled("Sunday")
    crowds.push(company(tab).size)
    _ = win_the_night(tab)
    tab.press("space")
  }

  expect crowds == [8, 12, 10, 10, 12, 14]
  expect heading(tab) == "Sunday: Dad" and tab.is_enabled("Sunday")
  expect tab.name_of(css("canvas")).contains("Dad sailing home")
  tab.click("Tell it again")
  expect heading(tab) == "Monday: Cold hands"
}

test "a perfect night earns three shells, which outlast a worse try and a reload" {
  tab = open_page()
  expect tab.is_disabled("Tuesday, 0 shells")
  reckoning = count_honestly(tab)
  name_together(tab, reckoning.suspect)
  wait_for_paint()
  tab.press("space")
  thump_through_chorus(tab)

  // Both thumped for the count-in, the gutter, each pass of the print, and the chorus.
  thumps = 2 * (4 + 1 + reckoning.sunwise + 12)
  expect tab.texts(css("li.earned"))
    == ["Visitor named", "Right first time", "{thumps} of {thumps} thumps in time"]

  tab.click("Monday, 3 shells")
  made = 2 * (4 + 1 + win_the_night(tab).sunwise)
  expect tab.texts(css("li:not(.earned)"))
    == ["{made} of {made + 24} thumps in time (aim for two in three)"]
  tab.reload()
  tab.click("Pull up two chairs")
  expect heading(tab) == "Tuesday: A crowded table"
  expect tab.is_enabled("Monday, 3 shells") and tab.is_disabled("Wednesday, 0 shells")
}

test "choosing a night in the middle of a wash starts it afresh, ready for Space" {
  tab = open_page()
  name_together(tab, count_honestly(tab).suspect)
  tab.double_click("Monday, 0 shells")
  expect heading(tab) == "Monday: Cold hands" and tab.is_focused("Start the song")
}

test "a save that can't be read starts the week again" {
  tab = open_blank_tab()
  tab.store(:local, save_key, each("nonsense", `{"shells": {"monday": 99}}`))
  tab.visit("/")
  tab.click("Pull up two chairs")
  expect heading(tab) == "Monday: Cold hands"
}

test "a double click turns only one page" {
  tab = open_blank_tab()
  tab.visit("/")
  tab.double_click("Pull up two chairs")
  expect heading(tab) == "Monday: Cold hands"
}

test "a night that's played again doesn't always have the same stranger" {
  tab = open_page()
  var suspects = Set<Text>()
  for _ in 0..4 {
    suspects.add(count_honestly(tab).suspect)
    tab.click("Monday, 0 shells")
  }

  expect suspects.size > 1
}
