import test_tabs { css, open_blank_tab, wait }
import ./picture/easel { Easel }
import ./players {
  NoBand, NoEasel, count_honestly, heading, name_together, open_page, sit_out_chorus, sit_out_song,
  thump_next_beat, wait_for_beat, wait_for_paint,
}
import ./sound/band { Band }

with test_tabs, Easel = NoEasel {}, Band = NoBand {}

test "the lamp gutters on the fifth beat, and thumping in time brings up a print" {
  tab = open_page()
  tab.click("Start the song")
  for _ in 0..4 { thump_next_beat(tab) }
  expect heading(tab) == "Find the beat"
  thump_next_beat(tab)
  expect heading(tab) == "Verse 1 of 4" and players.words(tab).starts_with("The lamp gutters!")
  for _ in 0..3 { thump_next_beat(tab) }
  expect players.words(tab).starts_with("A print came up")
}

test "hammering the keys, or holding them down, brings nothing up" {
  tab = open_page()
  tab.click("Start the song")
  tab.key_down("down")
  for _ in 0..5 { wait_for_beat(tab) }
  for _ in 0..50 {
    tab.press("s")
    tab.key_repeat("down")
    wait(200ms)
  }

  expect players.words(tab).starts_with("A cold print is going round unseen.")
}

test "the song waits while it's paused, or the tab is hidden" {
  tab = open_page()
  tab.click("Start the song")
  for _ in 0..4 { wait_for_beat(tab) }
  if each(true, false) {
    tab.press("escape")
  } else {
    tab.hide()
    tab.show()
  }

  wait(5s)
  expect heading(tab) == "A sip of tea"
  tab.press("space")
  expect heading(tab) == "Find the beat"
  wait(2200ms)
  expect players.words(tab).starts_with("The lamp gutters!")
}

test "on Monday, Eilidh's count agrees with the players' own" {
  tab = open_page()
  reckoning = count_honestly(tab)
  expect players.words(tab).contains("{reckoning.finder}’s hands after {reckoning.sunwise} pass")
}

test "each player points and whispers, by keys or by buttons, once there's a print" {
  tab = open_page()
  tab.press("d")
  _ = count_honestly(tab)
  expect tab.texts(css(".pad h2")) == ["Ishbel", "Calum"]
  tab.press("a")
  tab.press("right")
  expect tab.texts(css(".pad h2")) == ["Ishbel points at Flora", "Calum points at Kirsty"]
  tab.click("Ishbel: whisper")
  tab.press("up")
  expect tab.texts(css(".pad h2")) == ["Ishbel whispers “Flora”", "Calum whispers “Kirsty”"]
  tab.click("Calum: point on")
  expect tab.texts(css(".pad h2")) == ["Ishbel whispers “Flora”", "Calum points at Donald"]
  expect heading(tab) == "Verse 1 of 4"
}

test "naming the stranger brings the wash, and then the chorus" {
  tab = open_page()
  suspect = count_honestly(tab).suspect
  name_together(tab, suspect)
  tab.press("space")
  expect heading(tab) == "You both whispered the same name"
  wait_for_paint()
  expect heading(tab).starts_with("That isn’t {suspect}")
  tab.press("space")
  expect heading(tab) == "All together now"
  sit_out_chorus()
  expect heading(tab) == "The cloth is done"
}

test "one mistake is forgiven, and a second ends the night and shows the working" {
  tab = open_page()
  reckoning = count_honestly(tab)
  innocents = ["Morag", "Angus", "Peigi"].filter(name => name != reckoning.suspect)
  name_together(tab, innocents[0])
  wait_for_paint()
  expect heading(tab) == "It’s only {innocents[0]}"
  tab.click("Say sorry and carry on")
  name_together(tab, innocents[1])
  wait_for_paint()
  expect heading(tab) == "It was wearing {reckoning.suspect}’s face"
  expect players.words(tab).contains("reached {reckoning.finder} after {reckoning.sunwise} pass")
  tab.click("Try this night again")
  expect tab.is_focused("Start the song")
}

test "after Monday, Eilidh counts only if she's asked, and then she counts both ways" {
  tab = open_page(night: :wednesday)
  is_asked = each(false, true)
  if is_asked { tab.click("Ask Eilidh to count") }
  reckoning = count_honestly(tab)
  count = "after {reckoning.sunwise} passes sunwise and {reckoning.widdershins} widdershins"
  expect players.words(tab).contains(if is_asked { "hands {count}!" } else { "hands!" })
}

test "on Friday, Eilidh's last count is still there to win by when the song has ended" {
  set_time_limit(120s)
  tab = open_page(night: :friday)
  tab.click("Ask Eilidh to count")
  tab.click("Start the song")
  while heading(tab) != "Verse 4 of 4" { wait_for_beat(tab) }
  faces = players.company(tab)
  while not players.words(tab).starts_with("A print came up") { thump_next_beat(tab) }
  sit_out_song()
  words = players.words(tab)
  expect heading(tab) == "The song has ended" and words.contains("follow whoever sat there")
  advice = words.cut_text("so go ").1 else panic("she says where to go")
  [number, _, way, _, finder] = advice.cut(',').0.words().list() else panic("and from whom")
  seats = (number.to_int() else panic("it's a count")) * if way == "sunwise" { 1 } else { -1 }
  name_together(tab, faces[(players.seat_of(tab, finder) + seats).floor_mod(12)])
  wait_for_paint()
  expect heading(tab).ends_with("It’s the Lantern Widow!")
}

test "a song that nobody thumps still shrinks the tweed, and ends with a chance to guess" {
  tab = open_page()
  tab.click("Start the song")
  expect tab.is_visible("The tweed is 360 inches round")
  sit_out_song()

  // That was 52 of the night's 64 passes, which take off 80 inches in all.
  expect heading(tab) == "The song has ended" and tab.is_visible("The tweed is 295 inches round")
  tab.press("d")
  tab.press("w")
  expect tab.texts(css(".pad h2")) == ["Ishbel whispers “Morag”", "Calum"]
}

test "a tap on a key on the screen counts once" {
  set_time_limit(120s)
  tab = open_blank_tab()
  tab.set_frame_rate(10)
  tab.add_touch_screen()
  tab.visit("/")
  tab.tap("Pull up two chairs")
  _ = count_honestly(tab)
  tab.tap("Ishbel: point on")
  expect tab.texts(css(".pad h2")) == ["Ishbel points at Morag", "Calum"]
}

test "nobody points or whispers while the song is paused" {
  tab = open_page()
  _ = count_honestly(tab)
  tab.press("d")
  tab.click("Pause")
  tab.press("d")
  tab.press("w")
  expect tab.texts(css(".pad h2")) == ["Ishbel points at Morag", "Calum"]
}

test "the song waits for a browser that stalls, so that no pass goes by unseen" {
  tab = open_page()
  tab.click("Start the song")
  tab.set_frame_rate(1)

  // The count-in is five seconds of song, which takes twenty frames at the least.
  wait(18s)
  expect heading(tab) == "Find the beat"
  wait(4s)
  expect heading(tab) == "Verse 1 of 4"
}

test "the song waits while the browser can't draw, and then goes on by itself from the same beat" {
  tab = open_page()
  tab.click("Start the song")
  for _ in 0..each(5, 6) { wait_for_beat(tab) }
  (told, beats) = (players.words(tab), Band.sing.calls.size)
  tab.fire_event(css("canvas"), "contextlost")
  for _ in 0..20 {
    wait(1s)
    for key in ["s", "down"] { tab.press(key) }
    expect players.words(tab) == told and Band.sing.calls.size == beats
  }

  // The players get a breath in which to find their place.
  tab.fire_event(css("canvas"), "contextrestored")
  wait(900ms)
  expect not players.is_thump_lit(tab)
  wait(200ms)
  expect players.is_thump_lit(tab) and players.words(tab) == told
  while not players.words(tab).starts_with("A print came up") { thump_next_beat(tab) }
  expect heading(tab) == "Verse 1 of 4"
}

test "a key with Ctrl, Alt or Meta is left to the browser, and Esc pauses no song that has ended" {
  tab = open_page()
  tab.click("Start the song")
  sit_out_song()
  for key in ["ctrl+d", "alt+d", "meta+d", "escape"] {
    tab.press(key)
    expect tab.texts(css(".pad h2")) == ["Ishbel", "Calum"] and heading(tab) == "The song has ended"
  }

  tab.press("shift+d")
  expect tab.texts(css(".pad h2")) == ["Ishbel points at Morag", "Calum"]
}
