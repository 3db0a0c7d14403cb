// Tracing paper, which runs the real drawing code and keeps each mark that it makes.
import ./frame { Frame }
import ./point { Point, at, whole_sheet }
import ./scene
import ./surface { Paper, Pen }

// How the pen was held when a mark was made.
pub data Grip {
  origin: Point = Point {},
  scale: F64 = 1.0,
  tilt: F64 = 0.0,
  opacity: F64 = 1.0,
  is_dashed: Bool = false,
  clip: Text = "",
}

fn Grip.on_sheet(self, point: Point) -> Point {
  (sin, cos) = (@tilt.sin(), @tilt.cos())
  @origin + at(point.x * cos - point.y * sin, point.x * sin + point.y * cos) * @scale
}

pub type Kind = line | shade | solid | words | rim | tint | glow | cutout

// `text` is a path, the words that were written, or a cutout's name.
pub data Mark { kind: Kind, text: Text, grip: Grip, colour: Text = "", width: F64 = 0.0 }

// Where each point of the path is on the sheet. It has to be made of M, L, Q and Z alone.
pub fn Mark.points(self) -> List<Point> {
  spaced = @text.replace("M", " ").replace("L", " ").replace("Q", " ").replace("Z", " ")
  numbers = spaced.words().list().map(word => word.to_float() else panic("it's a plain path"))
  List.filled_by(
    numbers.size / 2,
    index => @grip.on_sheet(at(numbers[2 * index], numbers[2 * index + 1])),
  )
}

shared type Tracing {
  is_detailed: Bool,
  marks: List<Mark> = [],
  grip: Grip = Grip {},
  saved: List<Grip> = [],
  started: List<Text> = [],
}

Tracing is Paper {
  fn line(edit self, _pen: Pen, path: Str, colour: Str, width: F64) {
    @marks.push(Mark { kind: :line, text: path, grip: @grip, colour, width })
  }

  fn shade(edit self, _pen: Pen, path: Str, colour: Str) {
    @marks.push(Mark { kind: :shade, text: path, grip: @grip, colour })
  }

  fn solid(edit self, _pen: Pen, path: Str, colour: Str) {
    @marks.push(Mark { kind: :solid, text: path, grip: @grip, colour })
  }

  fn write(edit self, _pen: Pen, text: Str, place: Point, height: F64, colour: Str) {
    grip = Grip { ..@grip, origin: @grip.on_sheet(place) }
    @marks.push(Mark { kind: :words, text, grip, colour, width: height })
  }

  fn rim(edit self, _pen: Pen, path: Str, colour: Str, width: F64) {
    @marks.push(Mark { kind: :rim, text: path, grip: @grip, colour, width })
  }

  fn tint(edit self, _pen: Pen) {
    @marks.push(Mark { kind: :tint, text: whole_sheet, grip: @grip })
  }

  fn glow(edit self, _pen: Pen, middle: Point, _inner: F64, outer: F64, _squash: F64, colour: Str) {
    grip = Grip { ..@grip, origin: @grip.on_sheet(middle) }
    @marks.push(Mark { kind: :glow, text: "", grip, colour, width: 2.0 * outer })
  }

  fn save(edit self, _pen: Pen) { @saved.push(@grip) }
  fn restore(edit self, _pen: Pen) { @grip = @saved.pop() else panic("nothing was saved") }

  fn move(edit self, _pen: Pen, place: Point, scale: F64, tilt: F64) {
    @grip.origin = @grip.on_sheet(place)
    @grip.scale *= scale
    @grip.tilt += tilt
  }

  fn fade(edit self, _pen: Pen, opacity: F64) { @grip.opacity *= opacity }
  fn dash(edit self, _pen: Pen, _length: F64, gap: F64) { @grip.is_dashed = gap > 0.0 }
  fn clip(edit self, _pen: Pen, path: Str) { @grip.clip = path }

  fn paste(edit self, _pen: Pen, name: Str, _reach: Point) -> Bool { @note_cutout(name) }
  fn paste_backdrop(edit self, _pen: Pen, name: Str) -> Bool { @note_cutout(name) }

  fn start_cutout(edit self, pen: Pen, name: Str, _reach: Point) -> Pen {
    @started.push(name)
    pen
  }

  fn start_backdrop(edit self, pen: Pen, name: Str) -> Pen {
    @started.push(name)
    pen
  }
}

fn Tracing.note_cutout(edit self, name: Str) -> Bool {
  if @is_detailed and @started.last() != name { return false }
  _ = @started.pop()
  @marks.push(Mark { kind: :cutout, text: name, grip: @grip })
  true
}

// The marks from the back to the front. A cutout is only named, unless the tracing is detailed.
pub fn marks_of(frame: Frame, is_detailed: Bool = false) -> List<Mark> {
  var tracing = Tracing { is_detailed }
  with Paper = edit tracing { scene.draw(Pen {}, frame) }
  expect tracing.saved.is_empty()
  tracing.marks
}
