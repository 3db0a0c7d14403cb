// What the players watch for: the beat, the dark when the lamp gutters, and the print coming up.
import ../rules/game { Game }
import ../rules/rhythm { Thump }
import ../rules/ring { Player }
import ./colours { black, ice, navy, paper, red, teal, white }
import ./crayon { faded, line, oval, placed, shade, shape, solid }
import ./figure { Pose }
import ./layout { centre }
import ./lettering { write }
import ./looks { colour_of }
import ./motion { layout_of, phase }
import ./point { Point, at, ease, whole_sheet }
import ./surface { Pen }

fn hands_of(game: Game, player: Player) -> Point {
  layout_of(game).cloth(F64(player.seat(game.night().seats)), outward: 8)
}

// A ring closes on the player's hands, and meets the inner one when the thump is due.
pub fn draw_beat(pen: Pen, game: Game, player: Player) {
  if not game.is_singing() { return }
  closing = max(-phase(game), 0.0)
  placed(pen, hands_of(game, player), () => {
    line(pen, oval(0, 0, 38, 38), colour: white, width: 6.0)
    faded(pen, ease(phase(game), -0.5, -0.35) - ease(phase(game), 0.08, 0.2), () => {
      placed(pen, at(0, 0), scale: 1.0 + 2.8 * closing, () => {
        line(pen, oval(0, 0, 38, 38), colour: colour_of(player), width: 8.0 - 11.0 * closing)
      })
    })
  })
}

table word_for(thump: Thump) -> Str {
  :early        => "early"
  :late         => "late"
  :in_time      => "thump!"
  :raised_print => "cold!"
  :ignored      => ""
}

// `age` is the time since the thump, in seconds.
pub fn draw_verdict(pen: Pen, game: Game, player: Player, thump: Thump, age: F64) {
  side = if player == :left { -1.0 } else { 1.0 }
  place =
    layout_of(game).chair(player.seat(game.night().seats)) + at(side * 62.0, -112.0 - 24.0 * age)
  colour = if thump is :early | :late { black } else { colour_of(player) }
  faded(pen, 1.0 - ease(age, 0.35, 0.6), () => {
    placed(
      pen,
      place,
      tilt: side * 0.2,
      () => write(pen, word_for(thump), at(0, 0), 24, colour: colour),
    )
  })
}

// The print rises out of the cloth, and then stays beside whoever found it until the next gutter.
pub fn draw_print(pen: Pen, game: Game, age: F64) {
  sighting = game.rhythm.fresh_sighting() else return
  settled = ease(age, 0.6, 1.1)
  place = layout_of(game).cloth(F64(sighting.seat), outward: -98.0 * settled) - at(0, 9.0 * settled)
  placed(
    pen,
    place,
    scale: 0.9 + 0.7 * ease(age, 0.0, 0.12) - 1.02 * settled,
    () => draw_handprint(pen),
  )
}

pub fn draw_handprint(pen: Pen) {
  shape(pen, oval(0, 0, 48, 50), navy, outline: teal)
  line(
    pen,
    "M-9 20Q-24 16 -32 2M-8 10Q-18 -8 -20 -30M-1 8Q-5 -16 -3 -39M5 9Q11 -12 14 -34M10 14Q22 2 28 -18",
    colour: ice,
    width: 7.0,
  )
  solid(pen, oval(0, 20, 15, 16), ice)
}

// How far the lamp has sunk, from 0 to 1. It's darkest just at the first thump of a verse.
pub fn gloom(game: Game) -> F64 {
  if not game.is_singing() or not game.rhythm.waulking.is_guttering() { return 0.0 }
  ease(phase(game), -0.42, -0.18) - ease(phase(game), 0.12, 0.38)
}

// Only the eyes show in the dark, and they all look alike.
pub fn draw_dark(pen: Pen, game: Game, poses: [Pose]) {
  faded(pen, gloom(game), () => {
    solid(pen, whole_sheet, "#0b0d30d8")
    faded(pen, 0.6, () => shade(pen, whole_sheet, navy))
    for pose in poses {
      placed(pen, pose.face(), scale: figure.size, tilt: pose.tilt, () => {
        solid(pen, oval(-9, -2, 7, 6) + oval(9, -2, 7, 6), white)
        glance = 9.0 * phase(game)
        solid(pen, oval(glance - 9.0, -2, 3, 3) + oval(glance + 9.0, -2, 3, 3), black)
      })
    }
  })
}

// A turn is called on the thump before the cloth goes back.
pub fn draw_call(pen: Pen, game: Game) {
  if not game.is_singing() or motion.heading(game) == game.rhythm.waulking.last_way() { return }
  placed(pen, centre, tilt: -0.08, () => {
    shape(pen, oval(0, 0, 92, 46), paper, outline: red)
    write(pen, "turn!", at(0, 0), 36, colour: red)
  })
}
