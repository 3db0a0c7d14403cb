// A key that's pressed while nothing has the focus is sent on to the page as a new event, which is
// stamped with when it arrived. So a thump is judged by when it was made only while the page has
// the focus. A test's browser can't deliver a key late, so these look at the focus.
import test_tabs { BrowserTab, css }
import ./picture/easel { Easel }
import ./players {
  NoBand, NoEasel, count_honestly, name_together, open_page, sit_out_chorus, wait_for_paint,
}
import ./sound/band { Band }

with test_tabs, Easel = NoEasel {}, Band = NoBand {}

fn keys_keep_their_time(tab: BrowserTab) -> Bool { tab.count(css("main:focus, main :focus")) == 1 }

test "once the song has started, a thump is still judged by when its key was pressed" {
  tab = open_page()
  expect keys_keep_their_time(tab)
  tab.press("space")
  expect keys_keep_their_time(tab)
}

test "Tab leads from the start of the song to Pause" {
  tab = open_page()
  tab.press("space")
  tab.press("tab")
  expect tab.is_focused("Pause")
}

type Fidget =
  | nothing
  | picture
  | title
  | words
  | beside_button
  | locked_day
  | pad
  | counting
  | sound
  | help

fn fidget_with(tab: BrowserTab, fidget: Fidget) {
  match fidget {
    :nothing => {}
    :picture => tab.click(css("canvas"))
    :title => tab.click(css("h1"))
    :words => tab.click(css(".story h2"))
    :beside_button => {
      tab.point_at(css(".choices"), 2, 2)
      tab.pointer_down()
      tab.pointer_up()
    }
    :locked_day => {
      tab.hover("Sunday")
      tab.pointer_down()
      tab.pointer_up()
    }
    :pad => tab.click("Calum: thump")
    :counting => if tab.is_visible("Ask Eilidh to count") {
      tab.click(each(css(".choices label"), css(".choices input")))
    }
    :sound => {
      tab.click("Sound is on")
      tab.click("Sound is off")
    }
    :help => {
      tab.click("How to play")
      tab.click("Close")
    }
  }
}

// Plays a night with a pause, a fresh start and a wasted wash. `go_on` has to press the button each
// time that the story waits for it.
fn play_tuesday(tab: BrowserTab, go_on: fn()) {
  go_on()
  tab.click("Pause")
  go_on()
  tab.click("Tuesday, 0 shells")
  suspect = count_honestly(tab).suspect
  for name in [if suspect == "Una" { "Flora" } else { "Una" }, suspect] {
    name_together(tab, name)
    wait_for_paint()
    go_on()
  }

  sit_out_chorus()
  go_on()
  expect players.heading(tab) == "Wednesday: Widdershins"
}

test "keys keep their time all night, whatever is clicked" {
  set_time_limit(240s)
  fidget = each(Fidget.all)
  tab = open_page(night: :tuesday)
  play_tuesday(tab, () => {
    tab.click(css("#onward"))
    expect keys_keep_their_time(tab)
    fidget_with(tab, fidget)
    expect keys_keep_their_time(tab)

    // The help pauses the song.
    if tab.is_visible("Carry on") { tab.click("Carry on") }
  })
}

test "Space starts the song after a click on the picture" {
  tab = open_page()
  tab.click(css("canvas"))
  tab.press("space")
  expect players.heading(tab) == "Find the beat"
}

test "Space moves the story on all night, whatever is clicked" {
  set_time_limit(240s)
  fidget = each(Fidget.all)
  tab = open_page(night: :tuesday)
  play_tuesday(tab, () => {
    before = players.heading(tab)
    fidget_with(tab, fidget)
    tab.press("space")
    expect players.heading(tab) != before
  })
}

test "Space still works a control that was reached by Tab" {
  tab = open_page(night: :tuesday)
  tab.press("tab")
  tab.press("space")
  expect tab.is_checked("Ask Eilidh to count") and tab.is_focused("Ask Eilidh to count")
  expect players.heading(tab) == "Tuesday: A crowded table"
}
