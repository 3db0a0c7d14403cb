// What the child adds to help with the reckoning: rings round suspects, and ticks on the cleared.
import ../rules/game { Game }
import ../rules/ring { Player }
import ./colours { green, paper }
import ./crayon { dashed_line, line, oval, placed, shape }
import ./lettering { write }
import ./looks { colour_of }
import ./motion { layout_of }
import ./point { at }
import ./surface { Pen }

// The ring is dashed while the player is only pointing, and whole once they've whispered.
pub fn draw_finger(pen: Pen, game: Game, player: Player) {
  if not game.can_whisper() { return }
  finger = game.whispers.finger(player)
  colour = colour_of(player)
  (side, reach) = if player == :left { (-1.0, 57.0) } else { (1.0, 66.0) }

  // It fits between a name that's written above and one that's written below.
  ring = oval(0, -10, reach, 70)
  placed(pen, layout_of(game).chair(finger.seat), () => {
    if not finger.has_whispered { return dashed_line(pen, ring, colour, 5.5) }
    line(pen, ring, colour: colour, width: 7.0)
    shape(pen, oval(side * 76.0, -56, 35, 18), paper, outline: colour)
    write(pen, "psst", at(side * 76.0, -56), 15, colour: colour)
  })
}

pub fn draw_ticks(pen: Pen, game: Game) {
  for seat, sitter in game.circle().sitters {
    if not game.cleared.has(sitter) { continue }
    place = motion.walker(game, seat) else layout_of(game).chair(seat)
    placed(pen, place + at(0, 22), () => {
      shape(pen, oval(0, 0, 17, 17), paper, outline: green)
      line(pen, "M-9 0l6 8l12 -16", colour: green, width: 5.0)
    })
  }
}
