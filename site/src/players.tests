// What the page tests share: two players who go only by what the page shows.
import browser
import test_tabs { BrowserTab, becomes_true, css, open_blank_tab, wait }
import ./picture/easel { Easel }
import ./rules/night { Night }
import ./sound/band { Band, Effect }
import ./sound/tunes { Phrase }

pub data NoBand {}

pub NoBand is Band {
  fn sing(self, _phrase: Phrase, _delay: Int, _beat_length: Int) {}
  fn play(self, _effect: Effect) {}
  fn hush(self) {}
}

pub data NoEasel {}

pub NoEasel is Easel {
  fn draw(self, _canvas: HTMLCanvasElement) {}
}

pub const save_key = "one-too-many-singing"

// Few frames keep a whole song quick to play. `best` is the shells that this night already has.
pub fn open_page(night: Night = :monday, best: Int = 0) -> BrowserTab {
  tab = open_blank_tab()
  var won = Night.all[..Int(night)].map(earlier => "\"{earlier.name}\": 1")
  if best > 0 { won.push("\"{night.name}\": {best}") }
  tab.store(:local, save_key, "\{\"shells\": \{{won.join(", ")}}}")
  tab.set_frame_rate(10)
  tab.visit("/")
  tab.click("Pull up two chairs")
  if best > 0 {
    tab.click("{night.title}, {best.with_noun("shell", "shells")}")
  }

  tab
}

// A save in which all six nights are won, with two shells each.
pub const won_week = `{"shells": {"monday": 2, "tuesday": 2, "wednesday": 2, "thursday": 2, "friday": 2, "saturday": 2}}`

pub fn open_tide(night: Night = :monday, has_touch: Bool = false) -> BrowserTab {
  tab = open_blank_tab()
  if has_touch { tab.add_touch_screen() }
  tab.store(:local, save_key, won_week)
  tab.set_frame_rate(10)
  tab.visit("/")
  tab.click("{night.title}, 2 shells")
  tab.click("Spring tide, 0 pearls")
  tab
}

pub fn heading(tab: BrowserTab) -> Text { tab.texts(css(".story h2")).join("") }

pub fn words(tab: BrowserTab) -> Text { tab.texts(css(".story [role=status] p")).join("") }

pub fn is_thump_lit(tab: BrowserTab) -> Bool { tab.count(css(".due")) > 0 }

pub fn wait_for_beat(tab: BrowserTab) {
  expect becomes_true(3s, () => not is_thump_lit(tab))
  expect becomes_true(3s, () => is_thump_lit(tab))
}

pub fn thump_next_beat(tab: BrowserTab) {
  wait_for_beat(tab)
  tab.press("s")
  tab.press("down")
}

// The words tell what a wash has shown only once its paint has run.
pub fn wait_for_paint() { wait(3s) }

// This is long enough for any ordinary night's verses, or for Monday's tide.
pub fn sit_out_song() { wait(90s) }

pub fn sit_out_chorus() { wait(16s) }

pub fn thump_through_chorus(tab: BrowserTab) {
  for _ in 0..12 { thump_next_beat(tab) }
  wait(1s)
}

// The names round the table, sunwise from Ishbel. A visitor goes by the one that they borrowed.
pub fn company(tab: BrowserTab) -> List<Text> {
  label = tab.name_of(css("canvas"))
  (_, names) = label.cut_text(": ")
  (names else "").split_text(", ").list().map(name => "{name.cut_text(" (").0}")
}

pub fn seat_of(tab: BrowserTab, name: Str) -> Int {
  company(tab).find(name) else panic("they aren't at the table")
}

pub data Reckoning { finder: Text, suspect: Text, sunwise: Int, widdershins: Int }

// Starts the song, thumps until a print comes up, and counts back to whoever left it.
pub fn count_honestly(tab: BrowserTab) -> Reckoning {
  tab.click("Start the song")
  count_next_print(tab)
}

// The cloth has to be going sunwise at the gutter, as it is unless each verse has one turn.
pub fn count_next_print(tab: BrowserTab) -> Reckoning {
  count_and_look(tab, () => {})
}

// This calls `look` after each thump.
pub fn count_and_look(tab: BrowserTab, look: fn()) -> Reckoning {
  while not words(tab).starts_with("The lamp gutters!") {
    thump_next_beat(tab)
    look()
  }

  faces = company(tab)
  var sunwise = 0, widdershins = 0, goes_sunwise = true
  while not words(tab).starts_with("A print came up") {
    if words(tab).contains("Turn!") { goes_sunwise = not goes_sunwise }
    if goes_sunwise { sunwise += 1 } else { widdershins += 1 }
    thump_next_beat(tab)
    look()
  }

  finder = if words(tab).contains("under Ishbel") { "Ishbel" } else { "Calum" }
  suspect = faces[(seat_of(tab, finder) - sunwise + widdershins).floor_mod(faces.size)]
  Reckoning { finder, suspect, sunwise, widdershins }
}

// Both fingers have to be at their own seats. Ishbel's goes sunwise, and Calum's the other way.
pub fn name_together(tab: BrowserTab, name: Str) {
  seat = seat_of(tab, name)
  for _ in 0..seat { tab.press("d") }
  for _ in 0..(seat_of(tab, "Calum") - seat).floor_mod(company(tab).size) { tab.press("left") }
  if tab.has_text(css(".pad h2"), "wait till they sit") { wait_for_beat(tab) }
  tab.press("w")
  tab.press("up")
}

// Names a real neighbour who isn't changing seats, so that there's no wait. A night's second wash
// has to be for another.
pub fn waste_a_wash(tab: BrowserTab, suspect: Str, wash: Int = 0) {
  innocents = company(tab)
    .filter(name => not ["Ishbel", "Calum", suspect].has(name) and not words(tab).contains(name))
  name_together(tab, innocents.sorted()[wash])
  wait_for_paint()
}

// Finds the stranger, and sits through the chorus without thumping.
pub fn win_the_night(tab: BrowserTab) -> Reckoning {
  reckoning = count_honestly(tab)
  name_together(tab, reckoning.suspect)
  wait_for_paint()
  tab.click("Finish the cloth together")
  sit_out_chorus()
  reckoning
}

// A tab seeds its own random numbers from these, so a test can choose who the strangers are.
pub data LoadedDice { seed: Int }

pub LoadedDice is Random {
  fn below(self, n: Int) -> Int { @seed % max(n, 1) }
  fn bytes(self, n: Int) -> List<u8> { List.filled(n, u8(0)) }
}
