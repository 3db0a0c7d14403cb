// On a canvas, a wash is drawn with a sheet of paint that's mixed once and kept.
import browser
import random
import ./crayon { blot }
import ./point { at, sheet_height, sheet_width, whole_sheet }
import ./wax { Context }

var paint: HTMLCanvasElement? = none

pub fn forget() { @paint = none }

pub fn flood(context: Context, path: Str, colour: Str) {
  context.fill_style = colour
  context.fill(Path2D(path))
}

pub fn draw_rim(context: Context, path: Str, colour: Str, width: F64) {
  context.stroke_style = colour
  context.line_width = width
  context.stroke(Path2D(path))
}

// Watercolour dries in overlapping blooms, each a little darker at its rim.
fn mix_paint() -> HTMLCanvasElement {
  var rng = random.new(3)
  context = wax.blank_sheet(700, 350)
  context.scale(0.5, 0.5)
  flood(context, whole_sheet, "#5aa5d6")
  for index in 0..150 {
    middle = at(rng.float() * sheet_width, rng.float() * sheet_height)
    bloom = blot(middle, 40.0 + 130.0 * rng.float(), F64(index))
    flood(context, bloom, ["#2b62c01c", "#35b9b81c", "#b4e4f81c"][index % 3])
    draw_rim(context, bloom, "#1c4f9418", 3.0)
  }

  context.canvas
}

pub fn tint(context: Context) {
  mixed = @paint else mix_paint()
  if @paint is none { @paint = mixed }
  context.global_composite_operation = :multiply
  context.draw_image(mixed, 0, 0, sheet_width, sheet_height)
  context.global_composite_operation = :source_over
}
