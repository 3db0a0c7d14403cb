// What the child adds to help with the reckoning: rings round suspects, ticks, and her count.
import ../rules/game { Game }
import ../rules/ring { Player, Way }
import ./colours { black, brown, green, paper }
import ./crayon { dashed_line, line, loop_through, oval, placed, shape, solid }
import ./layout { centre }
import ./lettering { Label, width_of, write }
import ./looks { colour_of }
import ./motion { layout_of }
import ./point { at }
import ./surface { Pen }

// The ring is dashed while the player is only pointing, and whole once they've whispered.
pub fn draw_finger(pen: Pen, game: Game, player: Player) {
  if not game.can_whisper() { return }
  finger = game.whispers.finger(player)
  colour = colour_of(player)
  (side, reach) = if player == :left { (-1.0, 57.0) } else { (1.0, 66.0) }

  // It fits between a name that's written above and one that's written below.
  ring = oval(0, -10, reach, 70)
  placed(pen, layout_of(game).chair(finger.seat), () => {
    if not finger.has_whispered { return dashed_line(pen, ring, colour, 5.5) }
    line(pen, ring, colour: colour, width: 7.0)
    shape(pen, oval(side * 76.0, -56, 35, 18), paper, outline: colour)
    write(pen, "psst", at(side * 76.0, -56), 15, colour: colour)
  })
}

pub fn draw_ticks(pen: Pen, game: Game) {
  for seat, sitter in game.circle().sitters {
    if not game.cleared.has(sitter) { continue }
    place = motion.walker(game, seat) else layout_of(game).chair(seat)
    placed(pen, place + at(0, 22), () => {
      shape(pen, oval(0, 0, 17, 17), paper, outline: green)
      line(pen, "M-9 0l6 8l12 -16", colour: green, width: 5.0)
    })
  }
}

// The running count goes on, so the print that came up is labelled with its own.
fn print_label(game: Game) -> Label? {
  sighting = try game.rhythm.fresh_sighting()
  if sighting.has_gone_both_ways() { return none }
  place = layout_of(game).cloth(F64(sighting.seat), outward: -84) + at(0, 31)
  Label { text: "{sighting.passes.size} back", place, height: 14.0, colour: black }
}

// The passes since the lamp guttered, with the sunwise ones on the lamp's left.
fn running_counts(game: Game) -> List<Label> {
  var labels = List<Label>()
  if game.part() != :verses { return labels }
  for way in Way.all {
    count = game.circle().passes.count(pass => pass == way)
    if count == 0 and way != game.rhythm.waulking.last_way() { continue }
    place = centre - at(135.0 * F64(way.step), 0)
    labels.push(Label { text: "{count}", place: place + at(0, -10), height: 42.0, colour: black })
    labels.push(Label { text: way.name, place: place + at(0, 28), height: 12.0, colour: brown })
  }

  labels
}

// Clean paper keeps a label readable, whoever sits or walks behind it.
fn rub_clean(pen: Pen, label: Label) {
  (x, y) = (width_of(label.text, label.height) / 2.0 + 6.0, label.height / 2.0 + 5.0)
  edge = [at(-x, -y), at(0, -y), at(x, -y), at(x, 0), at(x, y), at(0, y), at(-x, y), at(-x, 0)]
  solid(pen, loop_through(edge.map(point => label.place + point)), paper)
}

// All the clean paper goes down first, so that one label's can't cover another's words.
pub fn draw_count(pen: Pen, game: Game) {
  var labels = running_counts(game)
  if print_label(game) is some(label) { labels.push(label) }
  for it in labels { rub_clean(pen, it) }
  for it in labels { write(pen, it.text, it.place, it.height, colour: it.colour) }
}
