// The kitchen behind the table. It never moves, so it's drawn once and kept.
import ../rules/night { Kind }
import ./colours {
  black, brown, green, grey, navy, orange, paper, pink, red, rust, sky, tan, teal, white, yellow,
}
import ./crayon { faded, line, oval, placed, scribble, shade, shape, solid }
import ./cutout { backdrop }
import ./point { at, sheet_height, sheet_width, whole_sheet }
import ./surface { Paper, Pen }

// It's kept by its name, so each moon needs its own.
pub fn draw(pen: Pen, kind: Kind) {
  backdrop(pen, "{kind.name} kitchen", sheet => draw_afresh(sheet, kind))
}

fn draw_afresh(pen: Pen, kind: Kind) {
  solid(pen, whole_sheet, paper)
  draw_shadows(pen)
  placed(pen, at(44, 34), tilt: -0.04, () => draw_window(pen, kind))
  placed(pen, at(1302, 150), () => draw_hearth(pen))
  placed(pen, at(130, 630), () => draw_cat(pen))
}

// The dark is scribbled over the whole sheet, and then the lamplight is cleared in the middle.
fn draw_shadows(pen: Pen) {
  for row in 0..8 {
    corner = at(-40.0, F64(row) * 96.0 - 40.0)
    faded(
      pen,
      0.75,
      () => line(pen, scribble(corner, at(1480, 130), 6.0), colour: navy, width: 6.0),
    )
    faded(pen, 0.45, () => {
      line(
        pen,
        scribble(corner + at(3, 40), at(1480, 110), 9.0),
        colour: colours.purple,
        width: 5.0,
      )
    })
  }

  Paper.glow(pen, at(sheet_width, sheet_height) / 2.0, 560.0, 900.0, 0.6, paper)
  for reach in [500.0, 570.0, 630.0] {
    faded(pen, 0.13, () => shade(pen, oval(700, 350, reach, reach * 0.54), yellow))
  }
}

fn moon(kind: Kind) -> Text {
  match kind {
    :ordinary => "M52 14C18 14 18 58 54 54C36 46 36 22 52 14Z"
    :tide => oval(42, 34, 21, 21)
  }
}

fn draw_window(pen: Pen, kind: Kind) {
  frame = "M0 2L172 0L175 128L2 131Z"
  shape(pen, frame, navy)
  shade(pen, frame, navy)
  shape(pen, moon(kind), yellow, outline: yellow)
  line(pen, "M112 22h8M116 18v8M146 44h8M150 40v8M102 50h.5M140 16h.5M70 34h.5", colour: white)
  shape(
    pen,
    "M2 92q14 8 28 -6q14 14 29 0q14 14 29 0q14 14 29 0q14 14 29 0q14 14 28 4V128L2 131Z",
    teal,
    outline: sky,
  )
  line(pen, "M22 112q8 5 16 -2M54 118q8 5 16 -2M122 112q8 5 16 -2", colour: white)
  line(pen, "{frame}M87 1L89 129M1 67L173 64", colour: brown, width: 7.0)
  shape(pen, "M-12 130L186 127L187 139L-11 143Z", tan)
}

fn draw_hearth(pen: Pen) {
  shape(pen, "M-66 22L-63 -92L68 -95L71 22Z", grey)
  line(pen, "M-63 -62h28M-64 -22h20M40 -66h28M48 -20h21M-20 -93v18M22 -94v18")
  shape(pen, "M-42 22V-40C-42 -84 46 -84 46 -40V22Z", black)
  shape(
    pen,
    "M-28 12C-40 -14 -22 -20 -20 -38C-10 -30 -10 -24 -8 -20C-8 -38 2 -44 4 -56C18 -40 16 -28 16 -20L26 -34C40 -10 36 4 30 12Z",
    orange,
    outline: red,
  )
  shape(pen, "M-10 12C-16 -4 0 -10 3 -24C14 -10 20 2 14 12Z", yellow, outline: yellow)
  shape(pen, "M-34 22l2 -13l32 1v12ZM4 22V9l32 -1l2 14Z", brown)
  shape(pen, "M-76 -92L79 -96V-107L-76 -103Z", brown)
  shape(pen, "M-30 -105c-14 -30 40 -30 28 0ZM-33 -114l-11 -10M0 -122c14 -2 12 14 0 12", green)
  shape(pen, "M30 -107l-2 -16h18l-2 16Z", sky)
}

fn draw_cat(pen: Pen) {
  shape(pen, oval(0, 20, 88, 26), pink, outline: red)
  line(pen, oval(0, 20, 72, 18), colour: red)
  shape(pen, "M-44 22C-58 -34 52 -38 44 22Z", orange)
  line(pen, "M-24 -12q6 8 3 16M-8 -18q6 10 3 18M8 -17q5 8 3 14", colour: rust, width: 4.0)
  shape(pen, "M-44 10C-62 34 -20 38 4 30C8 22 -2 20 -10 22C-24 24 -40 24 -44 10Z", orange)
  shape(pen, "M20 0L21 -24L34 -12H46L59 -24L61 0C66 32 16 32 20 0Z", orange)
  line(
    pen,
    "M27 3q4 5 8 0M45 3q4 5 8 0M38 12h4M24 12l-14 -2M24 16l-13 4M57 12l14 -2M57 16l13 4",
    width: 2.0,
  )
}
