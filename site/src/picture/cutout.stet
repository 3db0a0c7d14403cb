// Crayon is slow to paint, so a small drawing that only moves about is made once and cut out.
import browser
import ./crayon { Pen }
import ./point { Point, sheet_width }

// Each is kept by its name, and by how many pixels it has to a unit of the sheet.
var cutouts = Map<(Text, Int), HTMLCanvasElement>()

// `draw` has to make the same drawing for the same name, and stay within `reach` of the origin.
pub fn paste(pen: Pen, name: Str, reach: Point, draw: fn(Pen)) {
  transform = pen.get_transform()
  density = (transform.a.hypot(transform.b) + 0.2).ceil().to_int_clamped(1, 4)
  cutout = @cutouts.get((name, density)) else {
    half = reach * F64(density)
    sheet = crayon.blank_sheet(2 * half.x.to_int_clamped(), 2 * half.y.to_int_clamped())
    crayon.placed(sheet, half, scale: F64(density), () => draw(sheet))
    @cutouts[(name, density)] = sheet.canvas
    sheet.canvas
  }

  pen.draw_image(cutout, -reach.x, -reach.y, 2.0 * reach.x, 2.0 * reach.y)
}

var last_backdrop: (Text, HTMLCanvasElement)? = none

// A drawing that fills the sheet. These are large, so only the latest is kept.
pub fn backdrop(pen: Pen, name: Str, draw: fn(Pen)) {
  scale = F64(pen.canvas.width) / sheet_width
  label = "{name} at {scale}"
  if @last_backdrop?.0 != label {
    sheet = crayon.blank_sheet(pen.canvas.width, pen.canvas.height)
    crayon.placed(sheet, Point {}, scale: scale, () => draw(sheet))
    @last_backdrop = (label, sheet.canvas)
  }

  (_, canvas) = @last_backdrop else return
  crayon.placed(pen, Point {}, scale: 1.0 / scale, () => pen.draw_image(canvas, 0, 0))
}
