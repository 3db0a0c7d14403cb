// The page's layout: it holds still through a night, and all of it is on the screen.
import test_tabs { BrowserTab, css, wait }
import ./picture/easel { Easel }
import ./players {
  LoadedDice, NoBand, NoEasel, count_and_look, count_next_print, heading, is_thump_lit,
  name_together, open_page, open_tide, sit_out_chorus, wait_for_beat, wait_for_paint, waste_a_wash,
  words,
}
import ./rules/night { Night }
import ./screens {
  Reader, Screen, expect_in_reach, expect_to_fit, screens_of, shows_heading, words_box,
}
import ./sound/band { Band }
import ./story/lengths { longest_beside_two_choices, longest_caption }

with test_tabs, Easel = NoEasel {}, Band = NoBand {}

// The words always fit on these, and may have to scroll on the short ones.
const roomy_sizes = [(800, 600), (360, 640), (1280, 800)]
const short_sizes = [(375, 553), (360, 560), (360, 550)]

// There's at least one for each of the style sheet's layouts.
const layout_sizes = [
  (360, 640), (800, 600), (1280, 800), (390, 844), (768, 1024), (1024, 768), (640, 360),
]

// These are on each side of every height at which the style sheet changes, with the header in one,
// two and three rows.
const upright_sizes = [
  (360, 550), (430, 550), (550, 550), (412, 590), (360, 613), (360, 623), (623, 623), (360, 624),
  (360, 767), (767, 767), (360, 768), (768, 768), (959, 959), (960, 960),
]

fn start_with_count(night: Night) -> BrowserTab {
  tab = open_page(night: night)
  tab.set_frame_rate(4)
  tab.click("Ask Eilidh to count")
  tab.click("Start the song")
  tab
}

// Thumps every beat until the song ends, and calls `look` after each.
fn thump_to_the_end(tab: BrowserTab, look: fn()) {
  var was_lit = false
  while not heading(tab).starts_with("The song has ended") {
    wait(250ms)
    is_lit = is_thump_lit(tab)
    if is_lit and not was_lit {
      for key in ["s", "down"] { tab.press(key) }
      look()
    }

    was_lit = is_lit
  }
}

// The box for the words has to show their heading and a line or two, however much is beside them.
fn expect_in_reach_on_all(tab: BrowserTab, screens: [Screen]) {
  for screen in screens {
    expect_in_reach(tab, screen)
    expect shows_heading(tab) and tab.bounding_box(css(words_box)).height >= 64.0
  }
}

test "the picture and the keys hold still, and the words fit, while Eilidh counts a whole song" {
  set_time_limit(480s)
  tab = start_with_count(each(Night.friday, :saturday))
  screens = screens_of(tab, roomy_sizes)
  thump_to_the_end(tab, () => {
    for key in ["d", "left"] { tab.press(key) }
    expect_to_fit(tab, screens)
  })

  expect words(tab).contains("Opposite passes cancel")
  expect_to_fit(tab, screens)
}

test "nothing that's said or done before the night is settled moves the page, on any layout" {
  set_time_limit(480s)
  tab = start_with_count(:saturday)
  screens = screens_of(tab, layout_sizes)
  for button in ["Pause", "Sound is on", "Sound is off", "Carry on"] {
    tab.click(button)
    expect_to_fit(tab, screens)
  }

  while heading(tab) != "Verse 4 of 4" { wait(2s) }
  thump_to_the_end(tab, () => {})

  // Each player points at every neighbour, and whispers them, from across the table.
  for _ in 0..Night.saturday.seats {
    for keys in [["d", "right"], ["w", "up"]] {
      for key in keys { tab.press(key) }
      expect_to_fit(tab, screens)
    }
  }

  // There's most to say about Angus.
  name_together(tab, "Angus")
  expect_to_fit(tab, screens)
  wait_for_paint()
  expect words(tab).char_count() >= longest_caption - 10
  expect_to_fit(tab, screens)
  tab.click("Say sorry and carry on")
  expect_to_fit(tab, screens)
}

test "the page holds still and fits through Saturday's tide, with two named and a wash wasted" {
  set_time_limit(480s)
  tab = open_tide(night: :saturday)
  tab.set_frame_rate(5)
  tab.click("Ask Eilidh to count")
  tab.click("Start the song")
  screens = screens_of(tab, roomy_sizes)
  var reader = Reader { roomy: screens }, suspects = List<Text>()
  for _ in 0..3 {
    suspects.push(count_and_look(tab, () => reader.look(tab)).suspect)
  }

  name_together(tab, suspects[2])
  expect_to_fit(tab, screens)
  wait_for_paint()
  expect heading(tab) == "That isn’t {suspects[2]}. It’s Grandmother Ebb!"
    and words(tab).contains("dries")
  expect_to_fit(tab, screens)
  tab.click("Make room and carry on")
  thump_to_the_end(tab, () => reader.look(tab))
  expect_to_fit(tab, screens)

  // The last verse's print is the first suspect's, so its advice follows all that's said.
  innocent = ["Angus", "Roddy", "Peigi", "Donald"].first_where(name => not suspects.has(name))
    else panic("one is real")
  for (name, told) in [("{innocent}", "It’s only"), (suspects[1], "the Seal Wife!")] {
    name_together(tab, name)
    wait_for_paint()
    expect heading(tab).contains(told) and words(tab).contains("The last print reached")
    expect_to_fit(tab, screens)
    tab.press("space")
    expect_to_fit(tab, screens)
  }

  for _ in 0..Night.saturday.seats {
    for key in ["d", "right"] { tab.press(key) }
    if tab.has_text(css(".pad h2"), "already named") { expect_to_fit(tab, screens) }
  }

  name_together(tab, suspects[0])
  wait_for_paint()
  expect heading(tab).ends_with("It’s the Tangle Man!")
}

test "both choices and all the words fit once Grandmother Ebb is named by her own print"
    with Random = LoadedDice { seed: 2 } {
  set_time_limit(240s)
  tab = open_tide(night: :saturday)
  tab.set_frame_rate(5)
  tab.click("Start the song")
  screens = screens_of(tab, layout_sizes)
  reckoning = count_next_print(tab)
  expect heading(tab).starts_with("Verse 1") and reckoning.sunwise + reckoning.widdershins == 8
  name_together(tab, reckoning.suspect)
  wait_for_paint()
  expect heading(tab).ends_with("Grandmother Ebb!") and tab.count(css(".choices button")) == 2
  expect_to_fit(tab, screens)
  tab.click("On to the next verse")
  expect words(tab).contains("A new verse is coming.")
  expect_to_fit(tab, screens)
}

// Monday's first print is Angus's, and Flora is a stranger too.
test "both choices fit beside a second visitor's words, with a new verse already coming"
    with Random = LoadedDice { seed: 74 } {
  set_time_limit(240s)
  tab = open_tide()
  tab.click("Start the song")
  screens = screens_of(tab, layout_sizes)
  _ = count_next_print(tab)
  name_together(tab, "Flora")
  wait_for_paint()
  tab.press("n")
  name_together(tab, "Angus")
  wait_for_paint()
  expect words(tab).char_count() >= longest_beside_two_choices - 15
  expect tab.count(css(".choices button")) == 2
  expect_to_fit(tab, screens)
}

test "on a short phone, all is in reach from the opening page of Saturday's tide to its win"
    with Random = LoadedDice { seed: 2 } {
  set_time_limit(480s)
  tab = open_tide(night: :saturday, has_touch: true)
  tab.set_frame_rate(5)
  var reader = Reader { roomy: screens_of(tab, roomy_sizes), short: screens_of(tab, short_sizes) }

  tab.tap("Ask Eilidh to count")
  reader.look(tab)
  tab.tap("Start the song")
  for named in 0..3 {
    suspect = count_and_look(tab, () => reader.look(tab)).suspect
    if named == 0 {
      waste_a_wash(tab, suspect)
      expect heading(tab).starts_with("It’s only")
      reader.look(tab)
      tab.tap("Say sorry and carry on")
      reader.look(tab)
    } else {
      // Her advice is long, and changes with each beat's news.
      for _ in 0..4 {
        wait_for_beat(tab)
        reader.look(tab)
      }
    }

    name_together(tab, suspect)
    reader.look(tab)
    wait_for_paint()
    expect named > 0 or tab.is_visible("On to the next verse")
    reader.look(tab)
    tab.tap(css("#onward"))
    reader.look(tab)
  }

  sit_out_chorus()
  expect heading(tab) == "The cloth is done"
  reader.look(tab)
  expect reader.scrolled >= 3
}

test "on any upright screen from 360 by 550 up, all is in reach on each kind of page" {
  set_time_limit(480s)
  tab = open_tide(has_touch: each(true, false))
  screens = screens_of(tab, upright_sizes)
  expect_in_reach_on_all(tab, screens)
  tab.click("Start the song")

  // With two verses missed, there's most to say of the pearls.
  wait(20s)
  for _ in 0..3 {
    name_together(tab, count_next_print(tab).suspect)
    wait_for_paint()
    if tab.is_visible("On to the next verse") { expect_in_reach_on_all(tab, screens) }
    tab.press("space")
  }

  sit_out_chorus()
  expect tab.has_text(css(".story ul"), "aim for two in three each")
  expect_in_reach_on_all(tab, screens)
  for day in ["Wednesday, 2 shells", "Sunday"] {
    tab.click(day)
    expect_in_reach_on_all(tab, screens)
  }

  tab.reload()
  expect tab.is_visible("Pull up two chairs")
  expect_in_reach_on_all(tab, screens)
}

test "words stay where they're scrolled to, and new ones start at their top" {
  set_time_limit(120s)
  tab = open_tide()
  tab.resize(320, 480)
  for day in ["Tuesday, 2 shells", "Sunday", "Saturday, 2 shells", "Sunday"] {
    tab.click(day)
    expect shows_heading(tab)
    tab.scroll_by(css(words_box), 0, 500)
    tab.click(css(".toolbar button", showing: "Sound"))
    wait(1s)
    expect not shows_heading(tab)
  }
}
