// Someone who counts by ear goes by the calls, so holding the song mustn't change them.
import test_tabs { BrowserTab, wait }
import ./picture/easel { Easel }
import ./players { NoBand, NoEasel, count_honestly, heading, open_page, waste_a_wash }
import ./sound/band { Band, Effect }

with test_tabs, Easel = NoEasel {}, Band = NoBand {}

fn calls_heard() -> List<Effect> {
  Band.play.calls.map(call => call.args.effect).filter(effect => effect is :turn | :chairs)
}

fn wait_for_call(tab: BrowserTab) {
  heard = calls_heard()
  while calls_heard() == heard and heading(tab) != "The song has ended" { wait(100ms) }
}

fn expect_fridays_calls(tab: BrowserTab) {
  wait(90s)
  expect heading(tab) == "The song has ended"
  expect calls_heard().count(call => call == :turn) == 4
  expect calls_heard().count(call => call == :chairs) == 12
}

test "a pause just after each call repeats none of them" {
  set_time_limit(120s)
  tab = open_page(night: :friday)
  tab.click("Start the song")
  while calls_heard().size < 16 and heading(tab) != "The song has ended" {
    wait_for_call(tab)
    tab.press("escape")
    tab.click("Carry on")
  }

  expect_fridays_calls(tab)
}

test "a wasted wash just after a call doesn't repeat it" {
  set_time_limit(120s)
  tab = open_page(night: :friday)
  suspect = count_honestly(tab).suspect
  wait_for_call(tab)
  waste_a_wash(tab, suspect)
  tab.click("Say sorry and carry on")
  expect_fridays_calls(tab)
}
