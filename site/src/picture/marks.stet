// What the child adds to help with the reckoning: rings round suspects, ticks, and her count.
import ../rules/game { Game }
import ../rules/ring { Player, Way }
import ./colours { black, brown, green, paper }
import ./crayon { dashed_line, line, oval, placed, shape }
import ./layout { centre }
import ./lettering { write }
import ./looks { colour_of }
import ./motion { layout_of }
import ./point { at }
import ./surface { Pen }

// The ring is dashed while the player is only pointing, and whole once they've whispered.
pub fn draw_finger(pen: Pen, game: Game, player: Player) {
  if not game.can_whisper() { return }
  finger = game.whispers.finger(player)
  colour = colour_of(player)
  (side, reach) = if player == :left { (-1.0, 57.0) } else { (1.0, 66.0) }

  // It fits between a name that's written above and one that's written below.
  ring = oval(0, -10, reach, 70)
  placed(pen, layout_of(game).chair(finger.seat), () => {
    if not finger.has_whispered { return dashed_line(pen, ring, colour, 5.5) }
    line(pen, ring, colour: colour, width: 7.0)
    shape(pen, oval(side * 76.0, -56, 35, 18), paper, outline: colour)
    write(pen, "psst", at(side * 76.0, -56), 15, colour: colour)
  })
}

pub fn draw_ticks(pen: Pen, game: Game) {
  for seat, sitter in game.circle().sitters {
    if not game.cleared.has(sitter) { continue }
    place = motion.walker(game, seat) else layout_of(game).chair(seat)
    placed(pen, place + at(0, 22), () => {
      shape(pen, oval(0, 0, 17, 17), paper, outline: green)
      line(pen, "M-9 0l6 8l12 -16", colour: green, width: 5.0)
    })
  }
}

// The running count goes on, so the print that came up is labelled with its own.
fn label_print(pen: Pen, game: Game) {
  sighting = game.rhythm.fresh_sighting() else return
  if sighting.has_gone_both_ways() { return }
  place = layout_of(game).cloth(F64(sighting.seat), outward: -96) + at(0, 31)
  write(pen, "{sighting.passes.size} back", place, 14)
}

// The passes since the lamp guttered, with the sunwise ones on the lamp's left.
pub fn draw_count(pen: Pen, game: Game) {
  if game.stage != :playing { return }
  label_print(pen, game)
  if game.part() != :verses { return }
  for way in Way.all {
    count = game.circle().passes.count(pass => pass == way)
    if count == 0 and way != game.rhythm.waulking.last_way() { continue }
    placed(pen, centre - at(135.0 * F64(way.step), 0), () => {
      write(pen, "{count}", at(0, -10), 42, colour: black)
      write(pen, way.name, at(0, 28), 12, colour: brown)
    })
  }
}
