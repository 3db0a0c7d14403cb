// The artist has put herself in the corner, with her jar of water.
import ../rules/game { Game, washes_a_night }
import ./colours { black, brown, paper, teal }
import ./crayon { line, oval, placed, shade, shape }
import ./cutout { paste }
import ./figure { Pose }
import ./lettering { write }
import ./point { at }
import ./surface { Pen }

pub fn draw(pen: Pen, game: Game) {
  washes = game.washes_left()
  placed(pen, at(1290, 620), () => {
    paste(pen, "Eilidh with {washes}", at(108, 78), sheet => draw_corner(sheet, washes))
  })
}

fn draw_corner(pen: Pen, washes: Int) {
  shape(pen, oval(0, 36, 100, 34), paper, outline: teal)
  placed(pen, at(48, 2), scale: 0.72, () => {
    line(pen, "M-50 -2L-72 -58", colour: brown, width: 6.0)
    shape(pen, "M-72 -56c-16 -2 -10 -20 -12 -28c10 6 24 18 12 28Z", teal)
    figure.draw(pen, :eilidh, Pose {
      place: at(0, 0),
      hands: [at(-56, -14), at(46, 30)],
      tilt: -0.15,
    })
  })

  jar = "M-62 -30h46l-4 9l3 6v36q-22 8 -44 0v-36l3 -6Z"
  depth = 36.0 * F64(washes) / F64(washes_a_night)
  shape(pen, jar, paper)
  if washes > 0 { shade(pen, "M-60 21q21 7 42 0v{-depth}h-42Z", teal) }
  write(pen, washes.with_noun("wash", "washes"), at(-36, 42), 13, colour: black)
}
