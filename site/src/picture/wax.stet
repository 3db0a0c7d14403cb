// On a canvas, crayon is drawn with tiles of colour that have the paper's grain knocked out of
// them.
import browser
import random

pub type Context = CanvasRenderingContext2D

const tile_size = 256

// An outline is pressed hard, and colouring-in is lighter and streaky.
pub type Pressure = hard | light

var grains = Map<Pressure, HTMLCanvasElement>()
var waxes = Map<(Text, Pressure), CanvasPattern>()

pub fn forget() {
  @grains = Map()
  @waxes = Map()
}

// The browser may wipe it, so whatever keeps one has to let it go in `easel.start_afresh`.
pub fn blank_sheet(width: Int, height: Int) -> Context {
  canvas = document.create_element("canvas")
  canvas.width = width
  canvas.height = height
  canvas.get_context("2d") else panic("a new canvas has a 2D context")
}

fn make_grain(pressure: Pressure) -> HTMLCanvasElement {
  var rng = random.new(7)
  size = F64(tile_size)
  pen = blank_sheet(tile_size, tile_size)
  pen.global_alpha = if pressure == :hard { 1.0 } else { 0.6 }
  pen.fill_rect(0, 0, size, size)

  // Each streak is drawn three times, a tile apart, so that the tiles join up.
  for _ in 0..70 {
    x = rng.float() * size
    pen.global_alpha = 0.25 + 0.5 * rng.float()
    pen.line_width = 1.5 + 4.0 * rng.float()
    for start in [x - size, x, x + size] {
      pen.stroke(Path2D("M{start + 9.0} -9 l{-size - 18.0} {size + 18.0}"))
    }
  }

  pen.global_composite_operation = :destination_out
  for _ in 0..3600 {
    pen.global_alpha = 0.2 + 0.7 * rng.float()
    pen.fill_rect(
      rng.float() * size,
      rng.float() * size,
      1.0 + 2.5 * rng.float(),
      1.0 + 2.0 * rng.float(),
    )
  }

  pen.canvas
}

pub fn tiles_of(colour: Str, pressure: Pressure) -> CanvasPattern {
  if @waxes.get((colour, pressure)) is some(pattern) { return pattern }
  grain = @grains.get(pressure) else make_grain(pressure)
  pen = blank_sheet(tile_size, tile_size)
  pen.draw_image(grain, 0, 0)
  pen.global_composite_operation = :source_in
  pen.fill_style = colour
  pen.fill_rect(0, 0, tile_size, tile_size)
  pattern = pen.create_pattern(pen.canvas, "repeat") else panic("a tile makes a pattern")
  pattern.set_transform(a: 0.62, d: 0.62)
  @grains[pressure] = grain
  @waxes[(colour, pressure)] = pattern
  pattern
}

// Chooses the crayon for the strokes that follow.
pub fn pick_up(pen: Context, colour: Str, width: F64) {
  pen.stroke_style = tiles_of(colour, :hard)
  pen.line_width = width
  pen.line_cap = :round
  pen.line_join = :round
}
