// The few things that are ever done to the paper. They're behind a port, so that a test can trace
// the whole picture, and read it as a player would.
import browser
import ./point { Point }

// A pen that's only tracing has no canvas.
pub data Pen { context: CanvasRenderingContext2D? = none }

pub port Paper {
  line(pen: Pen, path: Str, colour: Str, width: F64)
  shade(pen: Pen, path: Str, colour: Str)
  solid(pen: Pen, path: Str, colour: Str)
  write(pen: Pen, text: Str, place: Point, height: F64, colour: Str)

  // `restore` undoes each move, fade, dash and clip since the matching `save`.
  save(pen: Pen)
  restore(pen: Pen)
  move(pen: Pen, place: Point, scale: F64, tilt: F64)
  fade(pen: Pen, opacity: F64)
  dash(pen: Pen, length: F64, gap: F64)
  clip(pen: Pen, path: Str)

  // A paste returns false, and draws nothing, until that cutout or backdrop has been started.
  paste(pen: Pen, name: Str, reach: Point) -> Bool
  start_cutout(pen: Pen, name: Str, reach: Point) -> Pen
  paste_backdrop(pen: Pen, name: Str) -> Bool
  start_backdrop(pen: Pen, name: Str) -> Pen
}
