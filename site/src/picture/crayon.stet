// Wax crayon on rough paper. Shapes are written as SVG paths.
import math { tau }
import ./colours
import ./point { Point, at, wobble }
import ./surface { Paper, Pen }

pub fn line(pen: Pen, path: Str, colour: Str = colours.black, width: F64 = 2.6) {
  Paper.line(pen, path, colour, width)
}

pub fn dashed_line(pen: Pen, path: Str, colour: Str, width: F64) {
  Paper.save(pen)
  Paper.dash(pen, 2.0 * width, 2.4 * width)
  line(pen, path, colour: colour, width: width)
  Paper.restore(pen)
}

// A line with a pale border, which stands out from whatever it crosses.
pub fn bordered(pen: Pen, path: Str, colour: Str, width: F64) {
  line(pen, path, colour: colours.paper, width: width + 4.4)
  line(pen, path, colour: colour, width: width)
}

// Colours in lightly, so that what's underneath shows through.
pub fn shade(pen: Pen, path: Str, colour: Str) { Paper.shade(pen, path, colour) }

pub fn solid(pen: Pen, path: Str, colour: Str) { Paper.solid(pen, path, colour) }

// An outlined shape that hides what's behind it. The colouring doesn't quite keep inside the line.
pub fn shape(pen: Pen, path: Str, colour: Str, outline: Str = colours.black) {
  solid(pen, path, colours.paper)
  placed(pen, at(1.8, -1.2), () => shade(pen, path, colour))
  line(pen, path, colour: outline)
}

// Draws with the origin moved to a place.
pub fn placed(pen: Pen, place: Point, scale: F64 = 1.0, tilt: F64 = 0.0, draw: fn()) {
  Paper.save(pen)
  Paper.move(pen, place, scale, tilt)
  draw()
  Paper.restore(pen)
}

pub fn faded(pen: Pen, opacity: F64, draw: fn()) {
  if opacity <= 0.0 { return }
  Paper.save(pen)
  Paper.fade(pen, min(opacity, 1.0))
  draw()
  Paper.restore(pen)
}

// A closed path that rounds off these corners.
pub fn loop_through(corners: [Point]) -> Text {
  var path = "M{corners[corners.size - 1].toward(corners[0], 0.5).xy()}"
  for index, corner in corners {
    path.add("Q{corner.xy()} {corner.toward(corners[(index + 1) % corners.size], 0.5).xy()}")
  }

  path + "Z"
}

// A path from the first point to the last, which rounds off the corners between.
pub fn curve_through(points: [Point]) -> Text {
  var path = "M{points[0].xy()}"
  for index in 1..points.size - 1 {
    share = if index == points.size - 2 { 1.0 } else { 0.5 }
    path.add("Q{points[index].xy()} {points[index].toward(points[index + 1], share).xy()}")
  }

  path
}

// An oval as a seven-year-old would draw it.
pub fn oval(x: F64, y: F64, across: F64, down: F64) -> Text {
  loop_through(List.filled_by(8, index => {
    angle = F64(index) * tau / 8.0 + 0.3
    reach = 1.08 + 0.06 * wobble(F64(index) + across)
    at(x + across * reach * angle.cos(), y + down * reach * angle.sin())
  }))
}

// A ragged round patch, such as paint makes.
pub fn blot(middle: Point, reach: F64, seed: F64) -> Text {
  loop_through(List.filled_by(17, index => {
    angle = F64(index) * tau / 17.0 + seed
    middle + at(angle.cos(), angle.sin()) * reach * (1.0 + 0.16 * wobble(angle))
  }))
}

// A line that goes to and fro across a box, to fill it in a hurry.
pub fn scribble(corner: Point, size: Point, gap: F64) -> Text {
  strokes = (size.x / gap).to_int_clamped(1, 1000)
  ends = List.filled_by(strokes + 1, index => {
    seed = F64(index) + corner.x + corner.y
    end = if index % 2 == 0 { at(size.y * 0.2, 0.0) } else { at(-size.y * 0.2, size.y) }
    (corner + end + at(gap * (F64(index) + wobble(seed)), size.y * 0.16 * wobble(seed + 0.5))).xy()
  })

  "M" + ends.join("L")
}
