// Crayon is slow to paint, so a small drawing that only moves about is made once and cut out.
import ./surface { Paper, Pen }
import ./point { Point }

// `draw` has to make the same drawing for the same name, and stay within `reach` of the origin.
pub fn paste(pen: Pen, name: Str, reach: Point, draw: fn(Pen)) {
  if Paper.paste(pen, name, reach) { return }
  draw(Paper.start_cutout(pen, name, reach))
  _ = Paper.paste(pen, name, reach)
}

// A drawing that fills the sheet.
pub fn backdrop(pen: Pen, name: Str, draw: fn(Pen)) {
  if Paper.paste_backdrop(pen, name) { return }
  draw(Paper.start_backdrop(pen, name))
  _ = Paper.paste_backdrop(pen, name)
}
