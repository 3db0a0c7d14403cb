import test_tabs { BrowserTab, css, wait }
import ./picture/easel { Easel }
import ./players { NoBand, NoEasel, heading, open_page, sit_out_song }
import ./sound/band { Band }

with test_tabs, Easel = NoEasel {}, Band = NoBand {}

fn is_in_sight(tab: BrowserTab, target: Str) -> Bool {
  (box, help) = (tab.bounding_box(target), tab.bounding_box(css("dialog")))
  help.y >= 0.0 and help.y <= box.y <= help.y + help.height - box.height
}

test "the help opens at its heading and its first step, even once it's been read to its end" {
  set_time_limit(120s)
  (width, height) = each((360, 640), (390, 844), (800, 600), (1366, 650))
  tab = open_page()
  tab.resize(width, height)
  tab.click("Start the song")
  for _ in 0..2 {
    tab.click("How to play")
    expect is_in_sight(tab, css("dialog h2")) and is_in_sight(tab, css("strong", text: "Thump"))
    tab.scroll_by(css("dialog"), 0, 3000)
    expect is_in_sight(tab, "Close") and not is_in_sight(tab, css("dialog h2"))
    wait(10s)
    tab.click("Close")
  }

  tab.click("Carry on")
  expect heading(tab) == "Find the beat"
}

type Means = mouse | finger | keyboard

fn use(tab: BrowserTab, means: Means, button: Str) {
  match means {
    :mouse => tab.click(button)
    :finger => tab.tap(button)
    :keyboard => tab.press_in(button, "enter")
  }
}

fn read_on(tab: BrowserTab, means: Means) {
  match means {
    :mouse => tab.scroll_by(css("dialog"), 0, 200)
    :finger => {
      tab.finger_down(css("dialog"), 100, 250)
      tab.finger_move(css("dialog"), 100, 50)
      tab.finger_up()
    }
    :keyboard => for _ in 0..5 { tab.press("down") }
  }

  wait(1s)
}

test "on any screen and by any means, the help opens at its top, reads to its end and shuts" {
  set_time_limit(240s)
  means = each(Means.all)
  tab = players.open_tide(has_touch: means == :finger)
  for (width, height) in [(360, 550), (640, 360), (768, 1024), (1024, 600), (1920, 1080)] {
    tab.resize(width, height)
    for by_escape in [false, true] {
      use(tab, means, "How to play")
      expect is_in_sight(tab, css("dialog h2"))
      for _ in 0..12 {
        if not is_in_sight(tab, "Close") { read_on(tab, means) }
      }

      expect is_in_sight(tab, "Close")
      if by_escape { tab.press("escape") } else { use(tab, means, "Close") }
      expect tab.count(css("dialog")) == 0 and tab.is_focused("Start the song")
      wait(1s)
    }
  }
}

test "reading the help holds the song, and silences it" {
  tab = open_page()
  tab.click("Start the song")
  hushes = Band.hush.calls.size
  tab.click("How to play")
  expect Band.hush.calls.size == hushes + 1
  wait(20s)
  tab.press("escape")
  expect tab.is_focused("Carry on")
  tab.press("space")
  expect heading(tab) == "Find the beat"
}

test "the help says what becomes of a missed print" {
  tab = open_page()
  tab.click("How to play")
  expect tab.has_text(css("dialog"), "A missed print dries at the next gutter.")
}

test "keys that are pressed in the help name nobody, even once the song has ended" {
  tab = open_page()
  tab.click("Start the song")
  sit_out_song()
  for key in ["d", "d", "d", "w", "left"] { tab.press(key) }
  tab.click("How to play")
  tab.press("up")
  tab.click("Close")
  expect heading(tab) == "The song has ended"
  tab.press("up")
  expect heading(tab) == "You both whispered the same name"
}
