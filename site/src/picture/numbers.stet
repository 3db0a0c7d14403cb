// The numbers that Eilidh writes on the table when she's counting aloud.
import ../rules/game { Game }
import ../rules/ring { Way }
import ./colours { black, brown }
import ./crayon { loop_through }
import ./layout { centre }
import ./lettering { Label, width_of, write_on_clean_paper }
import ./motion { layout_of }
import ./point { at }
import ./surface { Pen }

// The running count goes on, so the print that came up is labelled with its own.
fn print_label(game: Game) -> Label? {
  sighting = try game.rhythm.fresh_sighting()
  if sighting.has_gone_both_ways() { return none }
  place = layout_of(game).cloth(F64(sighting.seat), outward: -84) + at(0, 31)
  Label { text: "{sighting.passes.size} back", place, height: 14.0, colour: black }
}

// The passes since the lamp guttered, with the sunwise ones on the lamp's left.
fn running_counts(game: Game) -> List<Label> {
  var labels = List<Label>()
  if game.part() != :verses { return labels }
  for way in Way.all {
    count = game.circle().passes.count(pass => pass == way)
    if count == 0 and way != game.rhythm.waulking.last_way() { continue }
    place = centre - at(135.0 * F64(way.step), 0)
    labels.push(Label { text: "{count}", place: place + at(0, -10), height: 42.0, colour: black })
    labels.push(Label { text: way.name, place: place + at(0, 28), height: 12.0, colour: brown })
  }

  labels
}

fn rounded_box(label: Label) -> Text {
  (x, y) = (width_of(label.text, label.height) / 2.0 + 6.0, label.height / 2.0 + 5.0)
  edge = [at(-x, -y), at(0, -y), at(x, -y), at(x, 0), at(x, y), at(0, y), at(-x, y), at(-x, 0)]
  loop_through(edge.map(point => label.place + point))
}

pub fn draw(pen: Pen, game: Game) {
  var labels = running_counts(game)
  if print_label(game) is some(label) { labels.push(label) }
  write_on_clean_paper(pen, labels, rounded_box)
}
