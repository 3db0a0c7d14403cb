// Watery paint that runs down the paper. Wax won't take it, so the white crayon shows through.
import browser
import math { tau }
import random
import ./crayon { faded, loop_through, solid }
import ./layout { centre }
import ./point { Point, at, ease, sheet_height, sheet_width, whole_sheet, wobble }
import ./surface { Paper, Pen }
import ./wax

var paint: HTMLCanvasElement? = none

pub fn forget() { @paint = none }

fn blot(middle: Point, reach: F64, seed: F64) -> Text {
  loop_through(List.filled_by(17, index => {
    angle = F64(index) * tau / 17.0 + seed
    middle + at(angle.cos(), angle.sin()) * reach * (1.0 + 0.16 * wobble(angle))
  }))
}

fn draw_rim(pen: Pen, path: Str, colour: Str, width: F64) {
  context = pen.context else return
  context.stroke_style = colour
  context.line_width = width
  context.stroke(Path2D(path))
}

// Watercolour dries in overlapping blooms, each a little darker at its rim.
fn mix_paint() -> HTMLCanvasElement {
  var rng = random.new(3)
  context = wax.blank_sheet(700, 350)
  context.scale(0.5, 0.5)
  pen = Pen { context }
  solid(pen, whole_sheet, "#5aa5d6")
  for index in 0..150 {
    middle = at(rng.float() * sheet_width, rng.float() * sheet_height)
    bloom = blot(middle, 40.0 + 130.0 * rng.float(), F64(index))
    solid(pen, bloom, ["#2b62c01c", "#35b9b81c", "#b4e4f81c"][index % 3])
    draw_rim(pen, bloom, "#1c4f9418", 3.0)
  }

  context.canvas
}

// Everything above a wet edge that has run this far down, with drips running ahead of it.
fn wet_above(depth: F64) -> Text {
  var path = "M0 -400V{depth}"
  for drip in 0..50 {
    x = 28.0 * F64(drip)
    tip = depth + 44.0 + 40.0 * wobble(x + 1.0)
    path.add(
      "C{x + 12.0} {depth} {x + 2.0} {tip} {x + 14.0} {tip}S{x + 16.0} {depth} {x + 28.0} {depth}"
    )
  }

  path + "V-400Z"
}

fn lay_paint(pen: Pen) {
  context = pen.context else return
  mixed = @paint else mix_paint()
  if @paint is none { @paint = mixed }
  context.global_composite_operation = :multiply
  context.draw_image(mixed, 0, 0, sheet_width, sheet_height)
  context.global_composite_operation = :source_over
  solid(pen, whole_sheet, "#2f8fe638")
}

// Draws just where a brushful over this place has run to. `age` is in seconds.
pub fn where_wet(pen: Pen, place: Point, age: F64, draw: fn()) {
  if age <= 0.0 { return }
  Paper.save(pen)
  if age < 2.8 {
    Paper.clip(pen, wet_above(place.y - 300.0 + 560.0 * ease(age, 0.0, 2.8)))
  }

  draw()
  Paper.restore(pen)
}

// The paint gathers over a sitter, which dims their colours so that the white stands out. As
// `spread` goes from 1 to 0, it draws in until it's on nobody else.
pub fn puddle(pen: Pen, place: Point, spread: F64) {
  for layer in 0..9 {
    middle = (place - at(0, 8)).toward(place.toward(centre, 0.11 - 0.012 * F64(layer)), spread)
    reach = 78.0 - 2.5 * F64(layer) + spread * (90.0 - 7.5 * F64(layer))
    pool = blot(middle, reach, F64(layer))
    solid(pen, pool, if layer % 3 == 0 { "#1f86b836" } else { "#12348020" })
    draw_rim(pen, pool, "#17407a30", 2.0)
  }
}

pub fn over_sheet(pen: Pen, age: F64, draw_wax: fn()) {
  if age <= 0.0 { return }
  Paper.save(pen)
  if age < 3.0 {
    Paper.clip(pen, wet_above((sheet_height + 90.0) * ease(age, 0.0, 3.0) - 90.0))
  }

  faded(pen, 0.75, () => lay_paint(pen))
  draw_wax()
  Paper.restore(pen)
}
