import ../rules/night { Night }
import ../rules/playing { begin, next_thump }
import ../rules/ring { Player, neighbour_seats }
import ./frame { Frame }
import ./onlooker { Picture, along, clearance, is_arrowhead, look_at, picture_of }
import ./tracing { Grip, Mark }

// What Eilidh has written on the table.
fn counts(picture: Picture) -> List<Mark> {
  picture.words()
    .filter(mark => mark.text != "turn!" and (mark.grip.origin - centre).length() < 330.0)
}

// The lamp is its base, its bowl, its chimney and its flame.
fn is_on_lamp(point: Point) -> Bool {
  (point.x - centre.x).abs() < 26.0 and -49.0 < point.y - centre.y < 55.0
}

fn expect_in_the_clear(picture: Picture, trail: Mark) {
  written = counts(picture)
  arrows = picture.marks.filter(is_arrowhead).map(mark => mark.grip.origin)
  prints = picture.handprints().map(mark => mark.grip.origin)
  for point in along(trail) {
    expect not is_on_lamp(point) and written.all(words => clearance(words, point) > 4.0)
    expect (arrows + prints).all(place => (place - point).length() > 34.0)
  }
}

test "no trail meets the lamp, an arrow, the print or Eilidh's count, and no two look alike" (
  seed: u32,
) {
  set_time_limit(120s)
  var game = begin([Night.thursday, :friday, :saturday][seed % 3], seed: seed, kind: :tide)
  while game.is_singing() {
    next_thump(edit game)
    for player in Player.all { _ = game.thump(player) }
    picture = picture_of(game, counts_aloud: true)
    for trail in picture.trail_lines() { expect_in_the_clear(picture, trail) }
    expect Set.of(picture.trail_lines().map(trail => trail.colour)).size == picture.trails().size
  }

  expect look_at(Frame { game }).trails().size == game.night().swaps
}

test "every lane between every two seats is in the clear, however far the tweed has shrunk" {
  set_time_limit(120s)
  (night, verse) = (each(Night.thursday, :friday, :saturday), each(1, 3, 5))
  var game = begin(night, kind: :tide)
  while game.rhythm.waulking.verse_number < verse or game.rhythm.waulking.beat < night.seats + 1 {
    next_thump(edit game)
    for player in Player.all { _ = game.thump(player) }
  }

  picture = picture_of(game, counts_aloud: true)
  expect counts(picture).size >= 3 and picture.prints().size == 1
  for lane in Lane.all {
    for first in neighbour_seats(night.seats) {
      for second in neighbour_seats(night.seats).filter(seat => seat != first) {
        path = curve_through(route(layout_of(game), lane, first, second))
        expect_in_the_clear(picture, Mark { kind: :line, text: path, grip: Grip {} })
      }
    }
  }
}
