import ../rules/night { Night }
import ../rules/playing {
  begin, innocent_seats, name_together, next_thump, play_until_print, sing_to_the_end,
}
import ../rules/ring { is_neighbour_seat }
import ../story/islanders { islander }
import ./frame { Frame }
import ./onlooker { look_at, picture_of }

test "a ring goes round the seat that a player points at, and is whole once they've whispered" {
  (night, player) = (each(Night.monday, :saturday), each(Player.left, :right))
  var game = begin(night)
  sing_to_the_end(edit game)
  for presses in 1..=night.seats {
    seat = (player.seat(night.seats) + presses) % night.seats
    game.point(player, :sunwise)
    for has_whispered in [false, is_neighbour_seat(seat, night.seats)] {
      picture = picture_of(game, counts_aloud: true)
      rings = picture.rings_of(player)
      expect rings.map(ring => (picture.chair_near(ring.grip.origin), ring.grip.is_dashed))
        == [(seat, not has_whispered)]
      expect picture.all(:words, "psst").is_empty() != has_whispered
      game.whisper(player)
    }
  }
}

test "a cleared neighbour keeps their tick wherever they sit, and the jar has one wash left" (
  seed: u32,
) {
  var game = begin(:saturday, seed: seed)
  play_until_print(edit game)
  before = look_at(Frame { game }, is_detailed: true)
  expect before.all(:words, "2 washes").size == 1
  seat = innocent_seats(game)[0]
  neighbour = islander(:saturday, game.circle().sitters[seat])
  if game.is_changing(seat) { next_thump(edit game) }
  name_together(edit game, seat)
  game.sing()
  sing_to_the_end(edit game)

  picture = look_at(Frame { game }, is_detailed: true)
  ticks = picture.ticks()
  expect ticks.map(tick => picture.faces()[picture.chair_near(tick.grip.origin)])
    == [neighbour.name]
  expect picture.all(:words, "1 wash").size == 1
  expect picture.all(:words, neighbour.called).size == 1

  // A cutout is kept by its name, so the emptier jar needs a new one.
  expect picture.marks.any(mark => mark.kind == :cutout and before.all(:cutout, mark.text) == [])
}
