// Watery paint that runs down the paper. Wax won't take it, so the white crayon shows through.
import ./crayon { blot, faded, solid }
import ./layout { centre }
import ./point { Point, at, ease, sheet_height, whole_sheet, wobble }
import ./surface { Paper, Pen }

// Everything above a wet edge that has run this far down, with drips running ahead of it.
fn wet_above(depth: F64) -> Text {
  var path = "M0 -400V{depth}"
  for drip in 0..50 {
    x = 28.0 * F64(drip)
    tip = depth + 44.0 + 40.0 * wobble(x + 1.0)
    path.add(
      "C{x + 12.0} {depth} {x + 2.0} {tip} {x + 14.0} {tip}S{x + 16.0} {depth} {x + 28.0} {depth}"
    )
  }

  path + "V-400Z"
}

fn lay_paint(pen: Pen) {
  Paper.tint(pen)
  solid(pen, whole_sheet, "#2f8fe638")
}

// Draws just where a brushful over this place has run to. `age` is in seconds.
pub fn where_wet(pen: Pen, place: Point, age: F64, draw: fn()) {
  if age <= 0.0 { return }
  Paper.save(pen)
  if age < 2.8 {
    Paper.clip(pen, wet_above(place.y - 300.0 + 560.0 * ease(age, 0.0, 2.8)))
  }

  draw()
  Paper.restore(pen)
}

// The paint gathers over a sitter, which dims their colours so that the white stands out. As
// `spread` goes from 1 to 0, it draws in until it's on nobody else.
pub fn puddle(pen: Pen, place: Point, spread: F64) {
  for layer in 0..9 {
    middle = (place - at(0, 8)).toward(place.toward(centre, 0.11 - 0.012 * F64(layer)), spread)
    reach = 78.0 - 2.5 * F64(layer) + spread * (90.0 - 7.5 * F64(layer))
    pool = blot(middle, reach, F64(layer))
    solid(pen, pool, if layer % 3 == 0 { "#1f86b836" } else { "#12348020" })
    Paper.rim(pen, pool, "#17407a30", 2.0)
  }
}

pub fn over_sheet(pen: Pen, age: F64, draw_wax: fn()) {
  if age <= 0.0 { return }
  Paper.save(pen)
  if age < 3.0 {
    Paper.clip(pen, wet_above((sheet_height + 90.0) * ease(age, 0.0, 3.0) - 90.0))
  }

  faded(pen, 0.75, () => lay_paint(pen))
  draw_wax()
  Paper.restore(pen)
}
