// The child's capital letters, which are drawn stroke by stroke and so need no font.
import browser
import ./colours
import ./crayon { solid }
import ./point { Point, wobble }
import ./surface { Paper, Pen }

const letter_height = 10.0
const letter_gap = 2.8

// Each letter's width, and its strokes in a box that's ten high.
table glyph(letter: Char) -> (F64, Str) {
  'A'        => (7.0, "M0 10L3.6 0L7 10M1.2 6.8L6 6.3")
  'B'        => (6.0, "M0 10V0C7 0 7 4.5 1 4.7C8 4.5 8 10 0 10")
  'C'        => (6.5, "M6.3 1C-2 -3 -2 13 6.5 9")
  'D'        => (6.5, "M0 0V10C9 10 9 0 0 0")
  'E'        => (5.5, "M5.5 0L0 .3V10L5.7 9.7M0 5H4.5")
  'F'        => (5.5, "M5.7 0L0 .3V10M0 5H4.5")
  'G'        => (7.0, "M6.3 .8C-2 -3 -2 12 5 9.8Q7 9 7 5.7H3.8")
  'H'        => (6.0, "M0 0V10M6 0V10M0 5.3L6 4.8")
  'I'        => (1.0, "M.6 0L.4 10")
  'J'        => (5.0, "M5 0V7C5 11 0 11 0 7.5")
  'K'        => (6.0, "M0 0V10M5.7 0L.3 5.3L6 10")
  'L'        => (5.2, "M0 0V10L5.4 9.7")
  'M'        => (8.5, "M0 10L.7 0L4.2 7L7.8 0L8.5 10")
  'N'        => (6.5, "M0 10V0L6.4 10V0")
  'O' or '0' => (7.4, "M4 0C-1.3 0 -1.3 10 3.7 10C8.7 10 8.7 0 3 .2")
  'P'        => (6.0, "M0 10V0C8 -.5 8 6 0 5.8")
  'Q'        => (7.4, "M4 0C-1.3 0 -1.3 10 3.7 10C8.7 10 8.7 0 3 .2M4.5 7L7.6 11")
  'R'        => (6.0, "M0 10V0C7.5 -.5 7.5 5.5 .6 5.3L6 10")
  'S'        => (6.0, "M5.6 1C0 -2 -2.5 4 3 5C8.5 6 6 12 0 9")
  'T'        => (7.0, "M0 .3L7 0M3.5 .2V10")
  'U'        => (6.4, "M0 0V6C0 11.3 6.4 11.3 6.4 6V0")
  'V'        => (7.0, "M0 0L3.5 10L7 0")
  'W'        => (10.0, "M0 0L2.4 10L5 3L7.6 10L10 0")
  'X'        => (6.4, "M0 0L6.4 10M6.4 0L0 10")
  'Y'        => (6.6, "M0 0L3.3 5L6.6 0M3.3 5V10")
  'Z'        => (6.0, "M0 0H6L0 10H6")
  '1'        => (3.0, "M0 2L2.6 0V10")
  '2'        => (6.0, "M0 2C2 -2 11 1 0 10H6.2")
  '3'        => (6.0, "M.3 1C6 -2 8 4 2.3 4.7C9 5 6 12.5 0 9")
  '4'        => (7.0, "M5 10V0L0 7H7")
  '5'        => (6.0, "M5.7 0H1L.4 4.5C8 2 8 12.5 0 9.3")
  '6'        => (6.0, "M5 0C-1 1 -1.5 10 3 10C7.5 10 7 2.5 .3 6")
  '7'        => (6.0, "M0 0H6L2 10")
  '8'        => (6.0, "M3 4.6C-2 2 1 0 3 0C5 0 8 2 3 4.6C-3 8 1 10 3 10C5 10 9 8 3 4.6")
  '9'        => (6.0, "M5.8 4C-1 8 -1.5 0 3 0C7 0 6 5 5 10")
  '!'        => (1.0, "M.6 0V6.4M.5 9.7V10")
  '?'        => (5.5, "M0 2C1 -2 10 1 2.8 5V6.6M2.8 9.7V10")
  else       => (3.0, "")
}

// Writes a line of text, centred on a place. `height` is that of a letter.
pub fn write(pen: Pen, text: Str, place: Point, height: F64, colour: Str = colours.black) {
  Paper.write(pen, text, place, height, colour)
}

pub fn width_of(text: Str, height: F64) -> F64 {
  var width = -letter_gap
  for letter in text.upper_ascii().chars { width += glyph(letter).0 + letter_gap }
  width * height / letter_height
}

pub data Label { text: Text, place: Point, height: F64, colour: Text }

pub fn Label.is_clear_of(self, other: Label) -> Bool {
  gap = @place - other.place
  gap.x.abs() > (width_of(@text, @height) + width_of(other.text, other.height)) / 2.0 + 9.0
    or gap.y.abs() > (@height + other.height) / 2.0 + 5.0
}

// `patch` gives the shape that's rubbed clean behind a label. All the clean paper goes down first,
// so that one label's can't cover another's words.
pub fn write_on_clean_paper(pen: Pen, labels: [Label], patch: fn(Label) -> Text) {
  for it in labels { solid(pen, patch(it), colours.paper) }
  for it in labels { write(pen, it.text, it.place, it.height, colour: it.colour) }
}

// The strokes of a line of text, from its top left corner.
pub fn strokes_of(text: Str, height: F64) -> Path2D {
  scale = height / letter_height
  strokes = Path2D()
  var x = 0.0
  for letter in text.upper_ascii().chars {
    (width, path) = glyph(letter)
    lean = 0.07 * wobble(x + 1.0) * scale
    drop = 0.6 * wobble(x + 2.0) * scale
    strokes.add_path(Path2D(path), a: scale, b: lean, c: -lean, d: scale, e: x * scale, f: drop)
    x += width + letter_gap
  }

  strokes
}

expect "ABCDEFGHIJKLMNOPQRSTUVWXYZ0123456789".bytes.all(letter => glyph(Char(letter)).1 != "")
