// The paper that the players see.
import browser
import ./lettering
import ./point { Point, at, sheet_width }
import ./surface { Paper, Pen }
import ./watercolour
import ./wax { Context }

// Each is kept by its name, and by how many pixels it has to a unit of the sheet.
var cutouts = Map<(Text, Int), HTMLCanvasElement>()

// These are large, so only the latest is kept.
var last_backdrop: (Text, HTMLCanvasElement)? = none

pub fn forget() {
  @cutouts = Map()
  @last_backdrop = none
}

fn context_of(pen: Pen) -> Context { pen.context else panic("the page's pens have a canvas") }

fn move_origin(context: Context, place: Point, scale: F64, tilt: F64) {
  context.translate(place.x, place.y)
  context.rotate(tilt)
  context.scale(scale, scale)
}

fn density_of(context: Context) -> Int {
  transform = context.get_transform()
  (transform.a.hypot(transform.b) + 0.2).ceil().to_int_clamped(1, 4)
}

fn paste_cutout(context: Context, name: Str, reach: Point) -> Bool {
  cutout = @cutouts.get((name, density_of(context))) else return false
  context.draw_image(cutout, -reach.x, -reach.y, 2.0 * reach.x, 2.0 * reach.y)
  true
}

fn new_cutout(context: Context, name: Str, reach: Point) -> Pen {
  density = density_of(context)
  half = reach * F64(density)
  sheet = wax.blank_sheet(2 * half.x.to_int_clamped(), 2 * half.y.to_int_clamped())
  move_origin(sheet, half, F64(density), 0.0)
  @cutouts[(name, density)] = sheet.canvas
  Pen { context: sheet }
}

fn lay_backdrop(context: Context, name: Str) -> Bool {
  (kept, canvas) = @last_backdrop else return false
  if kept != name or canvas.width != context.canvas.width { return false }
  context.save()
  move_origin(context, Point {}, sheet_width / F64(canvas.width), 0.0)
  context.draw_image(canvas, 0, 0)
  context.restore()
  true
}

fn new_backdrop(context: Context, name: Str) -> Pen {
  sheet = wax.blank_sheet(context.canvas.width, context.canvas.height)
  move_origin(sheet, Point {}, F64(context.canvas.width) / sheet_width, 0.0)
  @last_backdrop = (name, sheet.canvas)
  Pen { context: sheet }
}

pub data CanvasPaper {}

pub CanvasPaper is Paper {
  fn line(self, pen: Pen, path: Str, colour: Str, width: F64) {
    wax.pick_up(context_of(pen), colour, width)
    context_of(pen).stroke(Path2D(path))
  }

  fn shade(self, pen: Pen, path: Str, colour: Str) {
    context = context_of(pen)
    context.fill_style = wax.tiles_of(colour, :light)
    context.fill(Path2D(path))
  }

  fn solid(self, pen: Pen, path: Str, colour: Str) {
    watercolour.flood(context_of(pen), path, colour)
  }

  fn write(self, pen: Pen, text: Str, place: Point, height: F64, colour: Str) {
    context = context_of(pen)
    (strokes, width) = (lettering.strokes_of(text, height), lettering.width_of(text, height))
    context.save()
    move_origin(context, place - at(width, height) / 2.0, 1.0, 0.0)
    wax.pick_up(context, colour, 1.0 + height * 0.11)
    context.stroke(strokes)
    context.restore()
  }

  fn rim(self, pen: Pen, path: Str, colour: Str, width: F64) {
    watercolour.draw_rim(context_of(pen), path, colour, width)
  }

  fn tint(self, pen: Pen) { watercolour.tint(context_of(pen)) }

  fn glow(self, pen: Pen, middle: Point, inner: F64, outer: F64, squash: F64, colour: Str) {
    context = context_of(pen)
    context.save()
    context.translate(middle.x, middle.y)
    context.scale(1.0, squash)
    light = context.create_radial_gradient(0, 0, inner, 0, 0, outer)
    light.add_color_stop(0, colour)
    light.add_color_stop(1, "{colour}00")
    context.fill_style = light
    context.fill_rect(-outer, -outer, 2.0 * outer, 2.0 * outer)
    context.restore()
  }

  fn save(self, pen: Pen) { context_of(pen).save() }
  fn restore(self, pen: Pen) { context_of(pen).restore() }

  fn move(self, pen: Pen, place: Point, scale: F64, tilt: F64) {
    move_origin(context_of(pen), place, scale, tilt)
  }

  fn fade(self, pen: Pen, opacity: F64) {
    context = context_of(pen)
    context.global_alpha = context.global_alpha * opacity
  }

  fn dash(self, pen: Pen, length: F64, gap: F64) { context_of(pen).set_line_dash([length, gap]) }
  fn clip(self, pen: Pen, path: Str) { context_of(pen).clip(Path2D(path)) }

  fn paste(self, pen: Pen, name: Str, reach: Point) -> Bool {
    paste_cutout(context_of(pen), name, reach)
  }

  fn start_cutout(self, pen: Pen, name: Str, reach: Point) -> Pen {
    new_cutout(context_of(pen), name, reach)
  }

  fn paste_backdrop(self, pen: Pen, name: Str) -> Bool { lay_backdrop(context_of(pen), name) }
  fn start_backdrop(self, pen: Pen, name: Str) -> Pen { new_backdrop(context_of(pen), name) }
}
