// Wax crayon on rough paper. Shapes are written as SVG paths, and are drawn with tiles of colour
// that have the paper's grain knocked out of them.
import browser
import math { tau }
import random
import ./colours
import ./point { Point, at, wobble }

pub type Pen = CanvasRenderingContext2D

const tile_size = 256

// An outline is pressed hard, and colouring-in is lighter and streaky.
type Pressure = hard | light

var grains = Map<Pressure, HTMLCanvasElement>()
var waxes = Map<(Text, Pressure), CanvasPattern>()

pub fn blank_sheet(width: Int, height: Int) -> Pen {
  canvas = document.create_element("canvas")
  canvas.width = width
  canvas.height = height
  canvas.get_context("2d") else panic("a new canvas has a 2D context")
}

fn make_grain(pressure: Pressure) -> HTMLCanvasElement {
  var rng = random.new(7)
  size = F64(tile_size)
  pen = blank_sheet(tile_size, tile_size)
  pen.global_alpha = if pressure == :hard { 1.0 } else { 0.6 }
  pen.fill_rect(0, 0, size, size)

  // Each streak is drawn three times, a tile apart, so that the tiles join up.
  for _ in 0..70 {
    x = rng.float() * size
    pen.global_alpha = 0.25 + 0.5 * rng.float()
    pen.line_width = 1.5 + 4.0 * rng.float()
    for start in [x - size, x, x + size] {
      pen.stroke(Path2D("M{start + 9.0} -9 l{-size - 18.0} {size + 18.0}"))
    }
  }

  pen.global_composite_operation = :destination_out
  for _ in 0..3600 {
    pen.global_alpha = 0.2 + 0.7 * rng.float()
    pen.fill_rect(
      rng.float() * size,
      rng.float() * size,
      1.0 + 2.5 * rng.float(),
      1.0 + 2.0 * rng.float(),
    )
  }

  pen.canvas
}

fn wax(colour: Str, pressure: Pressure) -> CanvasPattern {
  if @waxes.get((colour, pressure)) is some(pattern) { return pattern }
  grain = @grains.get(pressure) else make_grain(pressure)
  pen = blank_sheet(tile_size, tile_size)
  pen.draw_image(grain, 0, 0)
  pen.global_composite_operation = :source_in
  pen.fill_style = colour
  pen.fill_rect(0, 0, tile_size, tile_size)
  pattern = pen.create_pattern(pen.canvas, "repeat") else panic("a tile makes a pattern")
  pattern.set_transform(a: 0.62, d: 0.62)
  @grains[pressure] = grain
  @waxes[(colour, pressure)] = pattern
  pattern
}

// Chooses the crayon for the strokes that follow.
pub fn pick_up(pen: Pen, colour: Str, width: F64) {
  pen.stroke_style = wax(colour, :hard)
  pen.line_width = width
  pen.line_cap = :round
  pen.line_join = :round
}

pub fn line(pen: Pen, path: Str, colour: Str = colours.black, width: F64 = 2.6) {
  pick_up(pen, colour, width)
  pen.stroke(Path2D(path))
}

// Colours in lightly, so that what's underneath shows through.
pub fn shade(pen: Pen, path: Str, colour: Str) {
  pen.fill_style = wax(colour, :light)
  pen.fill(Path2D(path))
}

pub fn solid(pen: Pen, path: Str, colour: Str) {
  pen.fill_style = colour
  pen.fill(Path2D(path))
}

// An outlined shape that hides what's behind it. The colouring doesn't quite keep inside the line.
pub fn shape(pen: Pen, path: Str, colour: Str, outline: Str = colours.black) {
  solid(pen, path, colours.paper)
  placed(pen, at(1.8, -1.2), () => shade(pen, path, colour))
  line(pen, path, colour: outline)
}

// Draws with the origin moved to a place.
pub fn placed(pen: Pen, place: Point, scale: F64 = 1.0, tilt: F64 = 0.0, draw: fn()) {
  pen.save()
  pen.translate(place.x, place.y)
  pen.rotate(tilt)
  pen.scale(scale, scale)
  draw()
  pen.restore()
}

pub fn faded(pen: Pen, opacity: F64, draw: fn()) {
  if opacity <= 0.0 { return }
  pen.save()
  pen.global_alpha = pen.global_alpha * min(opacity, 1.0)
  draw()
  pen.restore()
}

// A closed path that rounds off these corners.
pub fn loop_through(corners: [Point]) -> Text {
  var path = "M{corners[corners.size - 1].toward(corners[0], 0.5).xy()}"
  for index, corner in corners {
    path.add("Q{corner.xy()} {corner.toward(corners[(index + 1) % corners.size], 0.5).xy()}")
  }

  path + "Z"
}

// An oval as a seven-year-old would draw it.
pub fn oval(x: F64, y: F64, across: F64, down: F64) -> Text {
  loop_through(List.filled_by(8, index => {
    angle = F64(index) * tau / 8.0 + 0.3
    reach = 1.08 + 0.06 * wobble(F64(index) + across)
    at(x + across * reach * angle.cos(), y + down * reach * angle.sin())
  }))
}

// A line that goes to and fro across a box, to fill it in a hurry.
pub fn scribble(corner: Point, size: Point, gap: F64) -> Text {
  strokes = (size.x / gap).to_int_clamped(1, 1000)
  ends = List.filled_by(strokes + 1, index => {
    seed = F64(index) + corner.x + corner.y
    end = if index % 2 == 0 { at(size.y * 0.2, 0.0) } else { at(-size.y * 0.2, size.y) }
    (corner + end + at(gap * (F64(index) + wobble(seed)), size.y * 0.16 * wobble(seed + 0.5))).xy()
  })

  "M" + ends.join("L")
}
