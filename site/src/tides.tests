// The spring tide, as it's offered, played and saved by the page.
import test_tabs { BrowserTab, css, open_tab, role, wait }
import ./picture/easel { Easel }
import ./players {
  NoBand, NoEasel, company, count_next_print, heading, name_together, open_page, open_tide,
  sit_out_chorus, sit_out_song, thump_through_chorus, wait_for_paint, win_the_night, words,
}
import ./rules/night { Night }
import ./sound/band { Band }

with test_tabs, Easel = NoEasel {}, Band = NoBand {}

// Starts the song, and names this many strangers by their prints. The last wash is left running.
fn name_strangers(tab: BrowserTab, count: Int) {
  for named in 0..count {
    if named > 0 { wait_for_paint() }
    if tab.is_visible(css("#onward")) { tab.click(css("#onward")) }
    name_together(tab, count_next_print(tab).suspect)
  }
}

// What a day's opening page offers, in a new tab.
fn offer_on(night: Night, shells: Str = "2 shells") -> Text {
  tab = open_tab("/")
  tab.click("{night.title}, {shells}")
  offer = tab.name_of(css(".choices button:not(#onward)"))
  expect offer.starts_with("Spring tide, {tab.count(css(".pearl.earned"))} pearl")
  offer
}

test "no tide is offered until all six nights are won, and then Sunday tells of it" {
  set_time_limit(120s)
  tab = open_page(night: :saturday)
  for day in reverse 1..=6 {
    tab.click(css(".week button:nth-child({day})"))
    expect tab.texts(css(".choices button")) == ["Start the song"]
  }

  tab.click("Saturday, 0 shells")
  _ = win_the_night(tab)
  tab.click("On to Sunday")
  expect words(tab).contains("spring tide")
  tab.click("Tell it again")
  expect tab.is_enabled("Spring tide, 0 pearls")
  tab.click("How to play")
  expect tab.has_text(css("dialog"), "Three strangers take turns")
}

test "a save with all six nights won keeps its shells, and offers six tides with no pearls" {
  night = each(Night.all)
  tab = open_tide(night: night)
  expect heading(tab).starts_with("{night.title}’s tide: ") and tab.is_focused("Start the song")
  expect company(tab).size == night.seats and tab.is_visible(role(:img, "Best so far, 0 pearls"))
  tab.click("{night.title}, 2 shells")
  expect heading(tab).starts_with("{night.title}: ")
}

test "a tide's pearls are saved at the third naming, and not before" {
  set_time_limit(120s)
  (named, saved) = each((2, "Spring tide, 0 pearls"), (3, "Spring tide, 2 pearls"))
  tab = open_tide()
  name_strangers(tab, named)
  expect heading(tab) == "You both whispered the same name" and tab.count(css(".pearl")) == 0
  expect offer_on(:monday) == saved and offer_on(:tuesday) == "Spring tide, 0 pearls"
  tab.reload()
  tab.click("Monday, 2 shells")
  expect tab.is_enabled(saved)
}

test "a perfect tide earns three pearls, which outlast a worse one and leave the shells alone" {
  set_time_limit(240s)
  tab = open_tide()
  name_strangers(tab, 3)
  wait_for_paint()
  tab.press("space")
  expect heading(tab) == "All together now"
  thump_through_chorus(tab)
  expect tab.texts(css("li.earned"))[..2] == ["All three named", "No wash wasted"]
  expect offer_on(:monday) == "Spring tide, 3 pearls"
  tab.click("On to Tuesday’s tide, 0 pearls")
  expect heading(tab).starts_with("Tuesday’s tide")

  tab.click("Monday, 2 shells")
  tab.click("Spring tide, 3 pearls")

  // This time they sit out the first verse, as well as the chorus.
  tab.click("Start the song")
  wait(15s)
  name_strangers(tab, 3)
  wait_for_paint()
  tab.press("space")
  sit_out_chorus()
  expect tab.texts(css("li:not(.earned)"))[0].ends_with("(aim for two in three each)")
  expect offer_on(:monday) == "Spring tide, 3 pearls"
}

test "a perfect ordinary night earns no pearls" {
  tab = open_tide()
  tab.click("Monday, 2 shells")
  name_strangers(tab, 1)
  wait_for_paint()
  tab.press("space")
  thump_through_chorus(tab)
  expect tab.is_focused("On to Tuesday")
  expect offer_on(:monday, shells: "3 shells") == "Spring tide, 0 pearls"
}

test "winning Saturday's tide leads to Sunday" {
  set_time_limit(120s)
  tab = open_tide(night: :saturday)
  name_strangers(tab, 3)
  wait_for_paint()
  tab.press("space")
  sit_out_chorus()
  tab.click("On to Sunday")
  expect heading(tab) == "Sunday: Dad"
}

test "a lost tide earns no pearls, and is offered again" {
  set_time_limit(120s)
  tab = open_tide()
  tab.click("Start the song")
  suspects = List.filled_by(3, _ => count_next_print(tab).suspect)
  innocents = company(tab).filter(name => not (suspects + ["Ishbel", "Calum"]).has(name))
  for name in [suspects[0], innocents[0], innocents[1]] {
    if tab.is_visible(css("#onward")) { tab.press("space") }
    name_together(tab, name)
    wait_for_paint()
  }

  expect heading(tab) == "The tide goes out with two unnamed"
  tab.click("Try this tide again, 0 pearls")
  expect heading(tab) == "Monday’s tide: Three too many"
}

test "the song is taken up on the beat where a visitor was named, and every beat is sung once" {
  set_time_limit(120s)
  tab = open_tide()
  name_strangers(tab, 1)
  wait(20s)
  tab.press("space")
  expect heading(tab) == "Verse 1 of 6 (two still hidden)"
  sit_out_song()
  expect heading(tab) == "The song has ended (two still hidden)"
  expect tab.is_visible("The tweed is 280 inches round")
  lengths = Band.sing.calls.map(call => call.args.beat_length)
  expect 76 <= lengths.size <= 77 and lengths[lengths.size - 24..] == [850; 24]
}

test "of two tabs that play at once, one keeps its pearls and the other its shells" {
  set_time_limit(240s)
  (tide, ordinary) = (open_tide(), open_tab("/"))
  ordinary.set_frame_rate(10)
  ordinary.click("Monday, 2 shells")
  name_strangers(ordinary, 1)
  name_strangers(tide, 3)
  ordinary.press("space")
  thump_through_chorus(ordinary)
  expect offer_on(:monday, shells: "3 shells") == "Spring tide, 2 pearls"
}
