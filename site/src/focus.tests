// A key that's pressed while nothing has the focus is sent on to the page as a new event, which is
// stamped with when it arrived. So a thump is judged by when it was made only while the page has
// the focus. A test's browser can't deliver a key late, so these look at the focus.
import test_tabs { BrowserTab, css }
import ./picture/easel { Easel }
import ./players { NoBand, NoEasel, open_page }
import ./sound/band { Band }

with test_tabs, Easel = NoEasel {}, Band = NoBand {}

fn keys_keep_their_time(tab: BrowserTab) -> Bool { tab.count(css("main:focus, main :focus")) == 1 }

test "once the song has started, a thump is still judged by when its key was pressed" {
  tab = open_page()
  expect keys_keep_their_time(tab)
  tab.press("space")
  expect keys_keep_their_time(tab)
}
