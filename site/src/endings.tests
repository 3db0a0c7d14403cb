// What the page says once a night is lost or won. Nobody thumps, so there's no print to go by.
import test_tabs { BrowserTab, css }
import ./picture/easel { Easel }
import ./players {
  LoadedDice, NoBand, NoEasel, heading, name_together, open_page, open_tide, sit_out_chorus,
  sit_out_song, wait_for_paint, words,
}
import ./sound/band { Band }

// Monday's stranger is Kirsty, and its tide has Angus, Flora and Kirsty.
with test_tabs, Easel = NoEasel {}, Band = NoBand {}, Random = LoadedDice { seed: 74 }

fn waste_a_wash_after_the_song(tab: BrowserTab) {
  tab.click("Start the song")
  sit_out_song()
  name_together(tab, "Morag")
  wait_for_paint()
  tab.click("Say sorry and carry on")
}

fn lose(tab: BrowserTab) {
  waste_a_wash_after_the_song(tab)
  tab.press("d")
  expect tab.texts(css(".pad-left h2")) == ["Ishbel: it isn’t Morag"]
  tab.press("a")
  name_together(tab, "Peigi")
  wait_for_paint()
}

fn win(tab: BrowserTab, strangers: [Str]) {
  waste_a_wash_after_the_song(tab)
  for name in strangers {
    name_together(tab, name)
    wait_for_paint()
    tab.press("space")
  }

  sit_out_chorus()
}

test "a night that's lost with no print says whose face it wore, and how to bring one up" {
  tab = open_page()
  lose(tab)
  expect heading(tab) == "It was wearing Kirsty’s face"
  expect words(tab)
    == "My jar is empty, and it slips away to the shore unnamed. No print came up, so we could only guess. "
      + "A thump has to land just as the ring closes. Never mind. It’ll be back."
}

test "a tide that's lost with no print gives all three faces" {
  tab = open_tide()
  lose(tab)
  expect heading(tab) == "The tide goes out with three unnamed"
  expect words(tab)
    == "My jar is empty. They were wearing the faces of Angus, Kirsty and Flora. "
      + "We had no print to go by, so we could only guess. Never mind. It always comes in again."
}

test "a night that's won by a second guess lists the shell that it earned, and the two it missed" {
  tab = open_page()
  win(tab, ["Kirsty"])
  expect tab.texts(css(".story li"))
    == ["Visitor named", "One wash wasted", "0 of 128 thumps in time (aim for two in three)"]
  expect tab.texts(css("li.earned")) == ["Visitor named"]
}

test "a tide that's won with a wash wasted lists the pearl that it earned, and the two it missed" {
  tab = open_tide()
  win(tab, ["Angus", "Flora", "Kirsty"])
  expect tab.texts(css(".story li")) == [
    "All three named",
    "One wash wasted",
    "In time: Ishbel 0 of 88, Calum 0 of 88 (aim for two in three each)",
  ]
  expect tab.texts(css("li.earned")) == ["All three named"]
}
