// The trails of guests who change seats. The middle of the table belongs to the lamp, Eilidh's
// count and the print, so each trail has its own lane beside the cloth, and its own gap to cross
// by.
import ../rules/game { Game }
import ./colours { black, green, purple, rust }
import ./crayon { bordered, curve_through }
import ./layout { Layout, centre }
import ./motion { layout_of }
import ./point { Point, at, ease }
import ./surface { Pen }

// `depth` is how far a lane is from the cloth, as a share of the room that there is. `gap` is how
// far from the lamp it crosses the table.
pub table Lane | colour: Str | depth: F64 | gap: F64 {
  first        | purple      | 1.0        | 47.0
  second       | green       | 0.5        | 65.0
  third        | black       | 0.75       | 56.0
  fourth       | rust        | 0.25       | 74.0
}

// Points along a lane, between two distances across the table. `side` is -1 for the far side.
fn stretch(layout: Layout, lane: Lane, side: F64, from: F64, to: F64) -> List<Point> {
  edge = layout.inside_cloth(25)
  List.filled_by(9, step => {
    x = from + (to - from) * F64(step) / 8.0
    by_cloth = edge.y * (1.0 - (x / edge.x) * (x / edge.x)).sqrt()
    by_middle = 60.0 - 15.0 * ease(x.abs(), 40.0, 120.0)
    centre + at(x, side * (by_cloth + (by_middle - by_cloth) * lane.depth))
  })
}

// A trail slants into its lane.
fn slanted(from: F64, to: F64) -> F64 { from + ((to - from) / 3.0).clamp(-24.0, 24.0) }

// The way between two neighbours' seats, from the cloth in front of one to the cloth in front of
// the other.
pub fn route(layout: Layout, lane: Lane, first: Int, second: Int) -> List<Point> {
  (start, end) = (layout.cloth(F64(first), outward: -17), layout.cloth(F64(second), outward: -17))
  (from, to) = (start - centre, end - centre)
  side = from.y.sign()
  if side == to.y.sign() {
    return [start]
      + stretch(layout, lane, side, slanted(from.x, to.x), slanted(to.x, from.x))
      + [end]
  }

  gap = if from.x + to.x < 0.0 { -lane.gap } else { lane.gap }
  [start]
    + stretch(layout, lane, side, slanted(from.x, gap), gap)
    + stretch(layout, lane, -side, gap, slanted(to.x, gap))
    + [end]
}

// A trail joins each pair of seats whose sitters have changed places since the lamp guttered.
pub fn draw(pen: Pen, game: Game) {
  waulking = game.rhythm.waulking
  var trails = List<(Lane, List<Point>)>()
  for index, swap in waulking.verse.swaps {
    if swap.beat > waulking.beat { continue }
    lane = Lane.all[index % Lane.all.size]
    trails.push((lane, route(layout_of(game), lane, swap.first, swap.second)))
  }

  // A pale border shows which trail goes over which, and none goes over another's ends.
  for (lane, points) in trails { bordered(pen, curve_through(points), lane.colour, 4.8) }
  for (lane, points) in trails {
    bordered(pen, "M{points[0].xy()}h.1M{points[points.size - 1].xy()}h.1", lane.colour, 18.0)
  }
}
