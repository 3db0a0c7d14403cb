// What the page tests share: two players who go only by what the page shows.
import browser
import test_tabs { BrowserTab, becomes_true, css, open_blank_tab }
import ./picture/easel { Easel }

pub data NoEasel {}

pub NoEasel is Easel {
  fn draw(self, _canvas: HTMLCanvasElement) {}
}

// Few frames keep a whole song quick to play.
pub fn open_page() -> BrowserTab {
  tab = open_blank_tab()
  tab.set_frame_rate(10)
  tab.visit("/")
  tab
}

pub fn heading(tab: BrowserTab) -> Text { tab.texts(css(".story h2")).join("") }

pub fn words(tab: BrowserTab) -> Text { tab.texts(css(".story [role=status] p")).join("") }

fn is_thump_lit(tab: BrowserTab) -> Bool { tab.count(css(".due")) > 0 }

pub fn wait_for_beat(tab: BrowserTab) {
  expect becomes_true(3s, () => not is_thump_lit(tab))
  expect becomes_true(3s, () => is_thump_lit(tab))
}

pub fn thump_next_beat(tab: BrowserTab) {
  wait_for_beat(tab)
  tab.press("s")
  tab.press("down")
}
