import test_tabs { css, open_blank_tab }
import ./picture/easel { Easel }
import ./players {
  NoBand, NoEasel, company, count_honestly, heading, name_together, open_page, win_the_night,
}
import ./rules/night { Night }
import ./sound/band { Band }

with test_tabs, Easel = NoEasel {}, Band = NoBand {}

test "honest counting wins every night of the week, and brings Sunday" {
  set_time_limit(120s)
  tab = open_page()
  var crowds = List<Int>()
  for _ in Night.all {
    expect tab.is_disabled("Sunday")
    crowds.push(company(tab).size)
    _ = win_the_night(tab)
    tab.press("space")
  }

  expect crowds == [8, 12, 10, 10, 12, 14]
  expect heading(tab) == "Sunday: Dad" and tab.is_enabled("Sunday")
  expect tab.name_of(css("canvas")).contains("Dad sailing home")
  tab.click("Tell it again")
  expect heading(tab) == "Monday: Cold hands"
}

test "choosing a night in the middle of a wash starts it afresh, ready for Space" {
  tab = open_page()
  name_together(tab, count_honestly(tab).suspect)
  tab.double_click("Monday, 0 shells")
  expect heading(tab) == "Monday: Cold hands" and tab.is_focused("Start the song")
}

test "a double click turns only one page" {
  tab = open_blank_tab()
  tab.visit("/")
  tab.double_click("Pull up two chairs")
  expect heading(tab) == "Monday: Cold hands"
}

test "a night that's played again doesn't always have the same stranger" {
  tab = open_page()
  var suspects = Set<Text>()
  for _ in 0..4 {
    suspects.add(count_honestly(tab).suspect)
    tab.click("Monday, 0 shells")
  }

  expect suspects.size > 1
}
