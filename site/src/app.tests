// An ordinary night, as it's played on the page.
import test_tabs { css }
import ./picture/easel { Easel }
import ./players {
  NoBand, NoEasel, count_honestly, heading, name_together, open_page, sit_out_chorus, sit_out_song,
  thump_next_beat, wait_for_beat, wait_for_paint, words,
}
import ./sound/band { Band }

with test_tabs, Easel = NoEasel {}, Band = NoBand {}

test "the lamp gutters on the fifth beat, and thumping in time brings up a print" {
  tab = open_page()
  tab.click("Start the song")
  for _ in 0..4 { thump_next_beat(tab) }
  expect heading(tab) == "Find the beat"
  thump_next_beat(tab)
  expect heading(tab) == "Verse 1 of 4" and words(tab).starts_with("The lamp gutters!")
  for _ in 0..3 { thump_next_beat(tab) }
  expect words(tab).starts_with("A print came up")
}

test "on Monday, Eilidh's count agrees with the players' own" {
  tab = open_page()
  reckoning = count_honestly(tab)
  expect words(tab).contains("{reckoning.finder}’s hands after {reckoning.sunwise} pass")
}

test "naming the stranger brings the wash, and then the chorus" {
  tab = open_page()
  suspect = count_honestly(tab).suspect
  name_together(tab, suspect)
  tab.press("space")
  expect heading(tab) == "You both whispered the same name"
  wait_for_paint()
  expect heading(tab).starts_with("That isn’t {suspect}")
  tab.press("space")
  expect heading(tab) == "All together now"
  sit_out_chorus()
  expect heading(tab) == "The cloth is done"
}

test "one mistake is forgiven, and a second ends the night and shows the working" {
  tab = open_page()
  reckoning = count_honestly(tab)
  innocents = ["Morag", "Angus", "Peigi"].filter(name => name != reckoning.suspect)
  name_together(tab, innocents[0])
  wait_for_paint()
  expect heading(tab) == "It’s only {innocents[0]}"
  tab.click("Say sorry and carry on")
  name_together(tab, innocents[1])
  wait_for_paint()
  expect heading(tab) == "It was wearing {reckoning.suspect}’s face"
  expect words(tab).contains("reached {reckoning.finder} after {reckoning.sunwise} pass")
  tab.click("Try this night again")
  expect tab.is_focused("Start the song")
}

test "on Friday, Eilidh's last count is still there to win by when the song has ended" {
  set_time_limit(120s)
  tab = open_page(night: :friday)
  tab.click("Ask Eilidh to count")
  tab.click("Start the song")
  while heading(tab) != "Verse 4 of 4" { wait_for_beat(tab) }
  faces = players.company(tab)
  while not words(tab).starts_with("A print came up") { thump_next_beat(tab) }
  sit_out_song()
  words = words(tab)
  expect heading(tab) == "The song has ended" and words.contains("follow whoever sat there")
  advice = words.cut_text("so go ").1 else panic("she says where to go")
  [number, _, way, _, finder] = advice.cut(',').0.words().list() else panic("and from whom")
  seats = (number.to_int() else panic("it's a count")) * if way == "sunwise" { 1 } else { -1 }
  name_together(tab, faces[(players.seat_of(tab, finder) + seats).floor_mod(12)])
  wait_for_paint()
  expect heading(tab).ends_with("It’s the Lantern Widow!")
}

test "a song that nobody thumps still shrinks the tweed, and ends with a chance to guess" {
  tab = open_page()
  tab.click("Start the song")
  expect tab.is_visible("The tweed is 360 inches round")
  sit_out_song()

  // That was 52 of the night's 64 passes, which take off 80 inches in all.
  expect heading(tab) == "The song has ended" and tab.is_visible("The tweed is 295 inches round")
  tab.press("d")
  tab.press("w")
  expect tab.texts(css(".pad h2")) == ["Ishbel whispers “Morag”", "Calum"]
}
