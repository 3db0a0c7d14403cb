// These read the canvas itself, so they run in a real browser, with the real sound too.
import codec
import test_tabs { BrowserTab, TestColor, css, wait }
import ./picture/colours
import ./picture/company { name_place }
import ./picture/layout { Layout }
import ./picture/point { Point, at }
import ./picture/trails { Lane, route }
import ./players {
  count_honestly, count_next_print, name_together, open_page, open_tide, seat_of, sit_out_chorus,
  wait_for_beat, wait_for_paint, waste_a_wash,
}
import ./rules/night { Night }

with test_tabs

// By then the paint has run as far as it will, even over the whole sheet or a lost night's
// strangers.
fn wait_for_last_drips() { wait(6s) }

// The average colour round a place on the 1400 by 700 sheet, since crayon is speckled.
fn colour_near(tab: BrowserTab, x: F64, y: F64) -> TestColor {
  scale = tab.bounding_box(css("canvas")).width / 1400.0
  pixels = [-4.0, -2.0, 0.0, 2.0, 4.0].map(
    step => tab.color_at(css("canvas"), (x + step) * scale, y * scale)
  )
  TestColor {
    r: pixels.sum(it => it.r) / 5,
    g: pixels.sum(it => it.g) / 5,
    b: pixels.sum(it => it.b) / 5,
  }
}

// The floor and the table are yellow and tan, so only a print or a wash makes them blue.
fn is_cold(tab: BrowserTab, x: F64, y: F64) -> Bool {
  colour = colour_near(tab, x, y)
  colour.b > colour.r
}

// A patch of bare floor beside each of Monday's neighbours.
const floor_beside = [
  ("Morag", 470.0, 160.0),
  ("Angus", 760.0, 120.0),
  ("Peigi", 1050.0, 170.0),
  ("Kirsty", 1050.0, 560.0),
  ("Donald", 765.0, 620.0),
  ("Flora", 345.0, 560.0),
]

fn washed(tab: BrowserTab) -> List<Text> {
  floor_beside.filter(((_, x, y)) => is_cold(tab, x, y)).map(((name, _, _)) => "{name}")
}

test "the print is drawn by whoever found it, and the wash over whoever was named" {
  set_time_limit(240s)
  tab = open_page()
  reckoning = count_honestly(tab)
  wait(1200ms)
  expect is_cold(tab, 421, 369) == (reckoning.finder == "Ishbel")
  expect is_cold(tab, 979, 369) == (reckoning.finder == "Calum")
  expect washed(tab) == []

  innocent = if reckoning.suspect == "Peigi" { "Flora" } else { "Peigi" }
  tab.set_reduced_motion(true)
  name_together(tab, innocent)
  wait_for_paint()
  expect washed(tab) == [innocent]

  tab.press("space")
  name_together(tab, reckoning.suspect)
  wait(1900ms)
  expect washed(tab) == [reckoning.suspect]
  wait_for_paint()
  expect washed(tab).size == 6
}

test "the room goes dark for the gutter alone, and guests are drawn in the seats they move to" {
  set_time_limit(240s)
  tab = open_page(night: :thursday)
  wait(200ms)

  // These are the neighbours' jerseys at a table of ten, by seat.
  jerseys = [
    (1, 334.0, 213.0), (2, 588.0, 151.0), (3, 812.0, 151.0), (4, 1066.0, 213.0), (6, 1066.0, 543.0),
    (7, 812.0, 605.0), (8, 588.0, 605.0), (9, 334.0, 543.0),
  ]
  names = players.company(tab)
  worn = jerseys.map(((seat, x, y)) => (names[seat], colour_near(tab, x, y)))

  tab.click("Start the song")
  for beat in 0..10 {
    wait_for_beat(tab)
    expect (colour_near(tab, 700, 30).r < 100) == (beat == 4)
  }

  expect players.company(tab) != names

  // By now the tweed has lost 3% of its length, and the chairs have come in with it.
  for (seat, x, y) in jerseys {
    seen = colour_near(tab, x + 0.03 * (700.0 - x), y + 0.015 * (362.0 - y))
    (name, _) = worn.min_by(
      ((_, it)) => (it.r - seen.r).abs() + (it.g - seen.g).abs() + (it.b - seen.b).abs()
    ) else panic("there are jerseys")
    expect seat_of(tab, name) == seat
  }
}

test "the page fits a phone, and survives being poked at random" {
  set_time_limit(240s)
  tab = open_page()
  tab.resize(390, 800)
  expect not tab.overflows_horizontally(css("html"))
  tab.set_frame_rate(1)
  tab.run_random_steps(30)
}

fn pixels_across(tab: BrowserTab, from: F64, y: F64) -> List<TestColor> {
  scale = tab.bounding_box(css("canvas")).width / 1400.0
  List.filled_by(
    16,
    step => tab.color_at(css("canvas"), (from + 2.0 * F64(step)) * scale, y * scale),
  )
}

test "Eilidh's count is drawn on the sunwise side, and a whisper rings its seat" {
  set_time_limit(240s)
  tab = open_page()
  _ = count_honestly(tab)
  tab.press("d")
  tab.press("d")
  tab.press("w")
  wait(100ms)
  expect pixels_across(tab, 556, 346).any(pixel => pixel.r < 110)
  expect not pixels_across(tab, 812, 346).any(pixel => pixel.r < 110)

  // Ishbel's red crayon goes round Angus, and not round Donald, who is opposite.
  expect pixels_across(tab, 626, 125).any(pixel => pixel.r > 2 * pixel.g)
  expect not pixels_across(tab, 626, 580).any(pixel => pixel.r > 2 * pixel.g)
}

fn layout_shown(tab: BrowserTab) -> Layout {
  inches = tab.texts(css(".measure"))[0].words().list()[3].to_float() else panic("it's a length")
  Layout { seats: players.company(tab).size, share: inches / 360.0 }
}

// Once paint has run over a face, only white crayon is still white there. This looks for the
// visitor's eyes, and Auntie Partan's are on stalks.
fn shows_visitor(tab: BrowserTab, layout: Layout, name: Str, has_stalks: Bool = false) -> Bool {
  height = if has_stalks or players.heading(tab).contains("Partan") { 110.0 } else { 42.0 }
  chair = layout.chair(seat_of(tab, name))
  pixels = [chair.x - 32.0, chair.x].flat_map(x => pixels_across(tab, x, chair.y - height))
  pixels.count(pixel => pixel.r > 235 and pixel.b > 235) >= 3
    and pixels.count(pixel => pixel.b > pixel.r + 20) >= 12
}

test "each night's visitor shows through the paint, and the last of them brings Sunday's sail" {
  set_time_limit(480s)
  night = each(Night.monday, :tuesday, :wednesday, :thursday, :friday, :saturday)
  tab = open_page(night: night)
  tab.set_reduced_motion(true)
  tab.set_frame_rate(5)
  suspect = count_honestly(tab).suspect
  layout = layout_shown(tab)
  expect not shows_visitor(tab, layout, suspect)

  name_together(tab, suspect)
  tab.set_frame_rate(1)
  wait_for_last_drips()
  opposite = players.company(tab)[(seat_of(tab, suspect) + night.seats / 2) % night.seats]
  expect shows_visitor(tab, layout, suspect) and not shows_visitor(tab, layout, opposite)
  if night != :saturday { return }

  tab.set_frame_rate(4)
  tab.click("Finish the cloth together")
  sit_out_chorus()
  tab.click("On to Sunday")
  wait(500ms)
  (sail, sun) = (colour_near(tab, 1060, 300), colour_near(tab, 1296, 96))
  expect sail.r > sail.b + 40 and sail.r > sail.g + 40 and sun.g > sun.b + 60
  expect is_cold(tab, 850, 250) and is_cold(tab, 1350, 450)
}

test "on a lost night the last drips find the stranger, and the rest of the kitchen stays dry" {
  set_time_limit(240s)
  tab = open_page()
  suspect = count_honestly(tab).suspect
  layout = layout_shown(tab)
  innocents = ["Morag", "Peigi", "Flora"].filter(name => name != suspect)
  tab.set_frame_rate(2)
  name_together(tab, innocents[0])
  wait_for_paint()
  tab.click("Say sorry and carry on")
  name_together(tab, innocents[1])
  wait_for_last_drips()
  expect Set.of(washed(tab)) == Set.of([suspect, "{innocents[1]}"])
  expect shows_visitor(tab, layout, suspect) and not shows_visitor(tab, layout, innocents[1])

  // Their names are still on clean paper.
  for name in [suspect, "{innocents[1]}"] {
    place = name_place(layout, seat_of(tab, name))
    strip = forty_along(share => place + at(44.0 * share - 22.0, 0))
    expect count_in(tab, colours.paper, strip) >= 10
  }
}

test "a wasted wash goes over the chair that a guest has moved to" {
  set_time_limit(240s)
  tab = open_page(night: :thursday)
  tab.set_reduced_motion(true)
  tab.set_frame_rate(5)
  at_first = players.company(tab)
  suspect = count_honestly(tab).suspect
  while players.company(tab) == at_first { wait_for_beat(tab) }
  old_seat = at_first.find_where(
    name => name != suspect and at_first.find(name) != seat_of(tab, name)
  ) else panic("two guests have moved")
  guest = at_first[old_seat]
  (from, to) = (layout_shown(tab).chair(old_seat), layout_shown(tab).chair(seat_of(tab, guest)))
  name_together(tab, guest)
  wait_for_paint()
  expect is_cold(tab, to.x + 60.0, to.y - 30.0) and not is_cold(tab, from.x + 60.0, from.y - 30.0)
}

fn has_red_crayon(tab: BrowserTab, from: F64, y: F64) -> Bool {
  pixels_across(tab, from, y).any(pixel => pixel.r > 2 * pixel.g)
}

test "the turn sign and a thump's verdict reach the canvas" {
  set_time_limit(240s)
  tab = open_page(night: :wednesday)
  tab.click("Start the song")
  while not players.words(tab).contains("Turn!") {
    expect not has_red_crayon(tab, 630, 356)
    wait_for_beat(tab)
  }

  expect has_red_crayon(tab, 630, 356) and not has_red_crayon(tab, 110, 250)
  tab.press("s")
  wait(100ms)
  expect has_red_crayon(tab, 110, 250)
}

// How many of these places on the sheet plainly have this crayon's colour.
fn count_in(tab: BrowserTab, crayon: Str, places: [Point]) -> Int {
  wanted = codec.from_hex(crayon[1..]) else panic("it's a colour")
  scale = tab.bounding_box(css("canvas")).width / 1400.0
  places.count(place => {
    seen = tab.color_at(css("canvas"), place.x * scale, place.y * scale)
    (seen.r - wanted[0]).abs() + (seen.g - wanted[1]).abs() + (seen.b - wanted[2]).abs() < 60
  })
}

fn forty_along(path: fn(F64) -> Point) -> List<Point> {
  List.filled_by(40, step => path(F64(step) / 40.0))
}

test "nothing covers a trail, a closing ring or a cleared neighbour's tick" {
  set_time_limit(240s)
  tab = open_page(night: :thursday)
  waste_a_wash(tab, count_honestly(tab).suspect)
  cleared = players.heading(tab).replace("It’s only ", "")
  tab.click("Say sorry and carry on")
  before = players.company(tab)
  while players.company(tab) == before { wait_for_beat(tab) }

  // The keys light up before the thump is due.
  wait(200ms)
  layout = layout_shown(tab)
  [from, to] = before
      .filter(name => before.find(name) != seat_of(tab, name))
      .map(name => seat_of(tab, name))
    else panic("two guests have moved")
  expect Lane.all.any(lane => {
    points = route(layout, lane, from, to)
    trail = forty_along(share => {
      place = share * F64(points.size - 1)
      index = place.floor().to_int_clamped()
      points[index].toward(points[index + 1], place - place.floor())
    })

    count_in(tab, lane.colour, trail) >= 20
  })

  // A ring crosses the cloth on each side of the hands. This keeps clear of the player's sleeves.
  for (seat, crayon) in [(0.0, colours.red), (5.0, colours.blue)] {
    for side in [-1.0, 1.0] {
      cloth = forty_along(share => layout.cloth(seat + side * (0.2 + 0.2 * share), outward: -5))
      expect count_in(tab, crayon, cloth) >= 4
    }
  }

  // The disc of paper behind it tells a tick from a green jersey.
  badge = layout.chair(seat_of(tab, cleared)) + at(0, 22)
  stroke = forty_along(share => badge + at(-3, 8).toward(at(9, -8), share))
  disc = forty_along(share => badge + at(-9, -8).toward(at(1, -8), share))
  expect count_in(tab, colours.green, stroke) >= 20 and count_in(tab, colours.paper, disc) >= 20
}

test "a visitor stays at the table in white crayon, and a lost tide has all three and a path" {
  set_time_limit(240s)
  tab = open_tide()
  tab.set_reduced_motion(true)
  tab.set_frame_rate(5)
  tab.click("Start the song")
  prints = List.filled_by(3, _ => count_next_print(tab))
  suspects = prints.map(print => print.suspect)
  layout = layout_shown(tab)
  name_together(tab, suspects[0])
  tab.set_frame_rate(2)
  wait_for_paint()
  tab.click("Make room and carry on")
  tab.click("Pause")
  wait(1s)
  neighbours = floor_beside.map(((name, _, _)) => "{name}")
  expect neighbours.filter(name => shows_visitor(tab, layout, name)) == [suspects[0]]

  for innocent in neighbours.filter(name => not suspects.has(name))[..2] {
    tab.press("space")
    name_together(tab, innocent)
    wait_for_last_drips()
  }

  // Auntie Partan is met third, and her eyes are on stalks.
  for name in suspects {
    expect shows_visitor(
      tab,
      layout,
      name,
      has_stalks: tab.name_of(css("canvas")).contains("{name} (Auntie"),
    )
  }

  origin = F64(seat_of(tab, suspects[2]))
  for pass in 0..prints[2].sunwise {
    stretch =
      forty_along(share => layout.cloth(origin + F64(pass) + 0.6 + 0.25 * share, outward: -40))
    expect count_in(tab, colours.navy, stretch) >= 15
  }
}

// The window is dark blue, so only the moon is yellow there.
fn moon_in_window(tab: BrowserTab) -> Text {
  wait(300ms)
  [left, right] = [75.0, 96.0].map(x => colour_near(tab, x, 66).r > 180) else panic("there are two")
  if not left { "none" } else if right { "full" } else { "crescent" }
}

test "every tide has a full moon, and an ordinary night keeps its crescent" {
  set_time_limit(240s)
  tab = open_tide()
  for night in Night.all {
    expect moon_in_window(tab) == "full"
    tab.click("{night.title}, 2 shells")
    expect moon_in_window(tab) == "crescent"
    tab.click("Spring tide, 0 pearls")
  }

  expect moon_in_window(tab) == "full"
}

// The strangers are in seats 11, 10 and 9, and the second to be named is Auntie Partan.
test "there's no paint or white crayon on a label that's beside Auntie Partan"
    with Random = players.LoadedDice { seed: 14 } {
  set_time_limit(240s)
  tab = open_tide(night: :tuesday)
  tab.set_frame_rate(5)
  tab.click("Ask Eilidh to count")
  tab.click("Start the song")
  suspects = List.filled_by(2, _ => count_next_print(tab).suspect)
  for name in suspects.reversed() {
    name_together(tab, name)
    wait_for_paint()
    tab.press("space")
  }

  expect tab.name_of(css("canvas")).ends_with("(Auntie Partan)")
  tab.set_frame_rate(4)
  while players.heading(tab) != "Verse 5 of 6 (one still hidden)" { wait(250ms) }
  expect count_next_print(tab).finder == "Ishbel"
  scale = tab.bounding_box(css("canvas")).width / 1400.0
  number = layout_shown(tab).cloth(0.0, outward: -84) + at(-34, 24)
  for _ in 0..8 {
    wait(250ms)
    pixels = List.filled_by(64, index => {
      place = (number + at(F64(index % 8), F64(index / 8)) * 2.0) * scale
      tab.color_at(css("canvas"), place.x, place.y)
    })

    expect pixels.count(pixel => pixel.r < 110) >= 8
    expect pixels.all(pixel => pixel.b < 235 and pixel.b < pixel.r + 10)
  }
}
