import ../rules/night { Night }
import ../rules/playing { begin, bring_up, name_and_cut, next_thump, tide_with }
import ../rules/ring { Player, neighbour_seats }
import ../story/islanders { islander }
import ./frame { Frame }
import ./onlooker { Picture, along, clearance, is_arrowhead, look_at, picture_of }
import ./tracing { Grip, Mark }

test "a trail joins just the seats whose guests have changed places since the gutter" (seed: u32) {
  set_time_limit(120s)
  var game = begin([Night.thursday, :friday, :saturday][seed % 3], seed: seed)
  var moves = List<List<Int>>()
  while game.rhythm.waulking.verse_number < 3 {
    sitters = game.circle().sitters
    next_thump(edit game)
    moved = List
      .filled_by(sitters.size, seat => seat)
      .filter(seat => game.circle().sitters[seat] != sitters[seat])
    if game.rhythm.waulking.is_guttering() {
      expect moves.size >= 3 or game.rhythm.waulking.verse_number == 1
      moves = []
    }

    if not moved.is_empty() { moves.push(moved) }
    expect picture_of(game, counts_aloud: true).trails() == moves
  }
}

test "the changes of seat that are cut have no trails, and nobody gets up for them" {
  var game = tide_with(:thursday, [4, 7, 2]), trails = List<Int>()
  bring_up(edit game, :right, 1, 1)
  name_and_cut(edit game, 4)
  for _ in 2..16 {
    next_thump(edit game)
    picture = picture_of(game, counts_aloud: true)
    trails.push(picture.trails().size)

    // A guest has no name while they're on their feet.
    named =
      game.circle().sitters.count(it => picture.all(:cutout, islander(:thursday, it).called) != [])
    expect named == if game.circle().passes.size % 4 < 2 { 10 } else { 8 }
  }

  expect trails == [1, 1, 0, 0, 1, 1, 1, 1, 2, 2, 2, 2, 3, 3]
}

// What Eilidh has written on the table.
fn counts(picture: Picture) -> List<Mark> {
  picture.words()
    .filter(mark => mark.text != "turn!" and (mark.grip.origin - centre).length() < 330.0)
}

// The lamp is its base, its bowl, its chimney and its flame.
fn is_on_lamp(point: Point) -> Bool {
  (point.x - centre.x).abs() < 26.0 and -49.0 < point.y - centre.y < 55.0
}

fn expect_in_the_clear(picture: Picture, trail: Mark) {
  written = counts(picture)
  arrows = picture.marks.filter(is_arrowhead).map(mark => mark.grip.origin)
  prints = picture.handprints().map(mark => mark.grip.origin)
  for point in along(trail) {
    expect not is_on_lamp(point) and written.all(words => clearance(words, point) > 4.0)
    expect (arrows + prints).all(place => (place - point).length() > 34.0)
  }
}

test "no trail meets the lamp, an arrow, the print or Eilidh's count, and no two look alike" (
  seed: u32,
) {
  set_time_limit(120s)
  var game = begin([Night.thursday, :friday, :saturday][seed % 3], seed: seed, kind: :tide)
  while game.is_singing() {
    next_thump(edit game)
    for player in Player.all { _ = game.thump(player) }
    picture = picture_of(game, counts_aloud: true)
    for trail in picture.trail_lines() { expect_in_the_clear(picture, trail) }
    expect Set.of(picture.trail_lines().map(trail => trail.colour)).size == picture.trails().size
  }

  expect look_at(Frame { game }).trails().size == game.night().swaps
}

test "every lane between every two seats is in the clear, however far the tweed has shrunk" {
  set_time_limit(120s)
  (night, verse) = (each(Night.thursday, :friday, :saturday), each(1, 3, 5))
  var game = begin(night, kind: :tide)
  while game.rhythm.waulking.verse_number < verse or game.rhythm.waulking.beat < night.seats + 1 {
    next_thump(edit game)
    for player in Player.all { _ = game.thump(player) }
  }

  picture = picture_of(game, counts_aloud: true)
  expect counts(picture).size >= 3 and picture.prints().size == 1
  for lane in Lane.all {
    for first in neighbour_seats(night.seats) {
      for second in neighbour_seats(night.seats).filter(seat => seat != first) {
        path = curve_through(route(layout_of(game), lane, first, second))
        expect_in_the_clear(picture, Mark { kind: :line, text: path, grip: Grip {} })
      }
    }
  }
}
