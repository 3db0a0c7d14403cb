// The players' keys, on the keyboard and on the screen.
import test_tabs { css, open_blank_tab, wait }
import ./picture/easel { Easel }
import ./players {
  NoBand, NoEasel, count_honestly, heading, open_page, sit_out_song, wait_for_beat, words,
}
import ./sound/band { Band }

with test_tabs, Easel = NoEasel {}, Band = NoBand {}

test "each player points and whispers, by keys or by buttons, once there's a print" {
  tab = open_page()
  tab.press("d")
  _ = count_honestly(tab)
  expect tab.texts(css(".pad h2")) == ["Ishbel", "Calum"]
  tab.press("a")
  tab.press("right")
  expect tab.texts(css(".pad h2")) == ["Ishbel points at Flora", "Calum points at Kirsty"]
  tab.click("Ishbel: whisper")
  tab.press("up")
  expect tab.texts(css(".pad h2")) == ["Ishbel whispers “Flora”", "Calum whispers “Kirsty”"]
  tab.click("Calum: point on")
  expect tab.texts(css(".pad h2")) == ["Ishbel whispers “Flora”", "Calum points at Donald"]
  expect heading(tab) == "Verse 1 of 4"
}

test "a tap on a key on the screen counts once" {
  set_time_limit(120s)
  tab = open_blank_tab()
  tab.set_frame_rate(10)
  tab.add_touch_screen()
  tab.visit("/")
  tab.tap("Pull up two chairs")
  _ = count_honestly(tab)
  tab.tap("Ishbel: point on")
  expect tab.texts(css(".pad h2")) == ["Ishbel points at Morag", "Calum"]
}

test "hammering the keys, or holding them down, brings nothing up" {
  tab = open_page()
  tab.click("Start the song")
  tab.key_down("down")
  for _ in 0..5 { wait_for_beat(tab) }
  for _ in 0..50 {
    tab.press("s")
    tab.key_repeat("down")
    wait(200ms)
  }

  expect words(tab).starts_with("A cold print is going round unseen.")
}

test "a key with Ctrl, Alt or Meta is left to the browser, and Esc pauses no song that has ended" {
  tab = open_page()
  tab.click("Start the song")
  sit_out_song()
  for key in ["ctrl+d", "alt+d", "meta+d", "escape"] {
    tab.press(key)
    expect tab.texts(css(".pad h2")) == ["Ishbel", "Calum"] and heading(tab) == "The song has ended"
  }

  tab.press("shift+d")
  expect tab.texts(css(".pad h2")) == ["Ishbel points at Morag", "Calum"]
}
