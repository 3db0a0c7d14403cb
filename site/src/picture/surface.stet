// The few things that are ever done to the paper. They're behind a port, so that a test can trace
// the whole picture, and read it as a player would.
import browser
import ./point { Point }

// Only the page's own Paper uses the canvas. A pen that's tracing has none.
pub data Pen { context: CanvasRenderingContext2D? = none }

pub port Paper {
  line(pen: Pen, path: Str, colour: Str, width: F64)
  shade(pen: Pen, path: Str, colour: Str)
  solid(pen: Pen, path: Str, colour: Str)
  write(pen: Pen, text: Str, place: Point, height: F64, colour: Str)

  // These aren't crayon. A rim is a smooth line where paint has dried, and `tint` lays watercolour
  // over the whole sheet. A glow is an oval of colour that fades out from `inner` to `outer`
  // across, and is `squash` times as high as it's wide.
  rim(pen: Pen, path: Str, colour: Str, width: F64)
  tint(pen: Pen)
  glow(pen: Pen, middle: Point, inner: F64, outer: F64, squash: F64, colour: Str)

  // `restore` undoes each move, fade, dash and clip since the matching `save`.
  save(pen: Pen)
  restore(pen: Pen)
  move(pen: Pen, place: Point, scale: F64, tilt: F64)
  fade(pen: Pen, opacity: F64)
  dash(pen: Pen, length: F64, gap: F64)
  clip(pen: Pen, path: Str)

  // A paste returns false, and draws nothing, until that cutout or backdrop has been started.
  paste(pen: Pen, name: Str, reach: Point) -> Bool
  start_cutout(pen: Pen, name: Str, reach: Point) -> Pen
  paste_backdrop(pen: Pen, name: Str) -> Bool
  start_backdrop(pen: Pen, name: Str) -> Pen
}
