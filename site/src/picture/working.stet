// A lost night's working: the path that the print took, pass by pass.
import ../rules/circle { Sighting }
import ../rules/game { Game }
import ../rules/ring { Way }
import ./colours { green, maroon, navy, paper, red }
import ./crayon { bordered, curve_through, dashed_line, line, oval, placed }
import ./layout { Layout, centre }
import ./lettering { Label, width_of, write_on_clean_paper }
import ./motion { layout_of }
import ./point { Point, at }
import ./signs
import ./surface { Pen }

const lane_width = 42.0

table colour_of(way: Way) -> Str {
  :sunwise     => navy
  :widdershins => maroon
}

// One pass, from a place that's counted in seats. The path moves in a lane as it turns, and as it
// comes right round, so that it never runs over itself.
data Leg { from: F64, way: Way, is_turn: Bool, first_lane: F64, last_lane: F64 }

fn legs_of(sighting: Sighting) -> List<Leg> {
  var legs = List<Leg>(), lane = 0.0, run = 0
  var place = sighting.seat - sighting.passes.sum(way => way.step)
  for way in sighting.passes {
    is_turn = legs.last() is some(last) and last.way != way
    if is_turn { lane += 1.0 }
    run = if is_turn { 1 } else { run + 1 }
    first_lane = lane
    if run % sighting.seats == 0 { lane += 1.0 }
    legs.push(Leg { from: F64(place), way, is_turn, first_lane, last_lane: lane })
    place += way.step
  }

  legs
}

// The lanes keep as far in as they can, away from the visitors' heads.
data Track { layout: Layout, last_lane: F64 }

// `share` runs from 0 to 1 along the leg, and `shift` is in lanes.
fn Track.at(self, leg: Leg, share: F64, shift: F64 = 0.0) -> Point {
  lane = leg.first_lane + (leg.last_lane - leg.first_lane) * max(share, 0.0) + shift
  @layout.cloth(
    leg.from + share * F64(leg.way.step),
    outward: lane_width * (0.74 * @last_lane - lane) - 40.0,
  )
}

// Where a line from this point meets the ring round a chair, so that it stays off the sitter's
// face.
fn beside_chair(layout: Layout, seat: Int, from: Point) -> Point {
  middle = layout.chair(seat) - at(0, 10)
  reach = at((from.x - middle.x) / 60.0, (from.y - middle.y) / 70.0).length()
  middle.toward(from, 1.0 / max(reach, 1.0))
}

fn draw_arrowhead(pen: Pen, from: Point, tip: Point, colour: Str) {
  heading = tip - from
  placed(
    pen,
    tip,
    tilt: heading.y.atan2(heading.x),
    () => bordered(pen, "M-12 -10L0 0L-12 10", colour, 5.2),
  )
}

fn Track.path_of(self, leg: Leg) -> Text {
  curve_through(List.filled_by(5, step => @at(leg, F64(step) / 4.0)))
}

fn Track.hairpin_into(self, leg: Leg) -> Text {
  curve_through([
    @at(leg, 0.0, shift: -1.0),
    @at(leg, -0.25, shift: -1.0),
    @at(leg, -0.25),
    @at(leg, 0.0),
  ])
}

// A ring round the chair where the print was left, and the print itself beside its finder.
fn draw_ends(pen: Pen, track: Track, legs: [Leg], origin: Int, finder: Int) {
  (first, last) = (legs[0], legs[legs.size - 1])
  (start, end) = (track.at(first, 0.0), track.at(last, 1.0))
  placed(pen, track.layout.chair(origin), () => bordered(pen, oval(0, -10, 60, 70), navy, 6.0))
  bordered(pen, "M{beside_chair(track.layout, origin, start).xy()}L{start.xy()}", navy, 6.0)
  lap = track.layout.chair(finder) + at(0, 18)
  bordered(pen, "M{end.xy()}L{lap.xy()}", colour_of(last.way), 6.0)
  placed(pen, lap, scale: 0.5, () => signs.draw_handprint(pen))
}

// Joins the chair where the print was left to the one that its maker has now.
fn draw_move(pen: Pen, layout: Layout, from: Int, to: Int) {
  (start, end) = (beside_chair(layout, from, centre), beside_chair(layout, to, centre))
  path = curve_through([start, centre, end])
  line(pen, path, colour: paper, width: 12.0)
  dashed_line(pen, path, green, 6.0)
  draw_arrowhead(pen, centre, end, green)
}

// The lanes crowd together at the table's ends, so a label takes the first of its places that's
// free.
fn add_label(edit labels: List<Label>, choices: [Label]) {
  labels.push(choices.first_where(it => labels.all(other => it.is_clear_of(other))) else choices[0])
}

fn labels_of(track: Track, legs: [Leg]) -> List<Label> {
  var labels = List<Label>()
  for index, leg in legs {
    places = [0.45, 0.35, 0.55, 0.25, 0.65, 0.15, 0.75].map(share => track.at(leg, share))
    add_label(edit labels, places.map(place => Label {
      text: "{index + 1}",
      place,
      height: 19.0,
      colour: colour_of(leg.way),
    }))
  }

  for leg in legs.filter(leg => leg.is_turn) {
    places = [-0.55, -0.7, -0.85].flat_map(
      share => [-1.2, -1.5, -1.8].map(shift => track.at(leg, share, shift: shift))
    )
    add_label(edit labels, places.map(place => Label {
      text: "turn",
      place,
      height: 14.0,
      colour: red,
    }))
  }

  labels
}

fn oval_round(label: Label) -> Text {
  across = max(width_of(label.text, label.height) / 2.0 + 6.0, 16.0)
  oval(label.place.x, label.place.y, across, label.height - 2.0)
}

pub fn draw(pen: Pen, game: Game) {
  maker = game.known_maker() else return
  sighting = game.rhythm.sightings.last() else return
  legs = legs_of(sighting)
  track = Track { layout: layout_of(game), last_lane: legs[legs.size - 1].last_lane }

  // A strip is rubbed clean first, since the paint and the long fingers would hide the path.
  line(pen, legs.map(leg => track.path_of(leg)).join(""), colour: paper, width: 38.0)
  origin = legs[0].from.to_int_clamped().floor_mod(sighting.seats)
  draw_ends(pen, track, legs, origin, sighting.seat)
  seat = game.circle().seat_of(maker)
  if seat != origin { draw_move(pen, track.layout, origin, seat) }
  for leg in legs {
    if leg.is_turn { bordered(pen, track.hairpin_into(leg), red, 7.0) }
    bordered(pen, track.path_of(leg), colour_of(leg.way), 6.5)
  }

  for leg in legs {
    draw_arrowhead(pen, track.at(leg, 0.85), track.at(leg, 1.0), colour_of(leg.way))
  }

  write_on_clean_paper(pen, labels_of(track, legs), oval_round)
}
