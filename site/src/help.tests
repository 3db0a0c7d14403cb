import test_tabs { BrowserTab, css, wait }
import ./picture/easel { Easel }
import ./players { NoBand, NoEasel, heading, open_page }
import ./sound/band { Band }

with test_tabs, Easel = NoEasel {}, Band = NoBand {}

fn is_in_sight(tab: BrowserTab, target: Str) -> Bool {
  (box, help) = (tab.bounding_box(target), tab.bounding_box(css("dialog")))
  help.y >= 0.0 and help.y <= box.y <= help.y + help.height - box.height
}

test "the help opens at its heading and its first step, even once it's been read to its end" {
  set_time_limit(120s)
  (width, height) = each((360, 640), (390, 844), (800, 600), (1366, 650))
  tab = open_page()
  tab.resize(width, height)
  tab.click("Start the song")
  for _ in 0..2 {
    tab.click("How to play")
    expect is_in_sight(tab, css("dialog h2")) and is_in_sight(tab, css("strong", text: "Thump"))
    tab.scroll_by(css("dialog"), 0, 3000)
    expect is_in_sight(tab, "Close") and not is_in_sight(tab, css("dialog h2"))
    wait(10s)
    tab.click("Close")
  }

  tab.click("Carry on")
  expect heading(tab) == "Find the beat"
}
