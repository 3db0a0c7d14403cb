// Everyone round the table, thumping and passing in time.
import math { pi }
import ../rules/game { Game }
import ../rules/ring { is_neighbour_seat }
import ../story/islanders { islander_at }
import ../story/visitors { visitor_behind }
import ./colours
import ./crayon { placed, solid }
import ./cutout { paste }
import ./figure { Pose }
import ./layout { Layout }
import ./lettering { width_of, write }
import ./looks { colour_of }
import ./motion { layout_of }
import ./point { Point, at, wobble }
import ./surface { Pen }
import ./white_crayon { has_eye_stalks }

// `lift` is how high this sitter's hands are, from 0 to 1.
pub fn pose_at(game: Game, seat: Int, lift: F64, seconds: F64) -> Pose {
  if motion.walker(game, seat) is some(place) {
    hands = [place + at(-54, -30), place + at(54, -30)]
    return Pose { place, hands, tilt: 0.2 * (seconds * 12.0).sin(), voice: 0.6 }
  }

  beats = F64(game.rhythm.beats_sung) + motion.phase(game)
  sway = if game.is_singing() {
    0.11 * (beats * pi).cos()
  } else {
    0.05 * (seconds + F64(seat)).sin()
  }

  Pose {
    place: layout_of(game).chair(seat) - at(0, 5.0 * lift),
    hands: grip(game, seat).map(hand => hand - at(0, 24.0 * lift)),
    tilt: sway + 0.07 * wobble(F64(seat)),
    voice: if game.is_singing() { 0.6 + 0.4 * (beats * 4.0 * pi).sin() } else { 0.0 },
  }
}

// Hands go part of the way with the cloth, and then come back for the next stretch.
fn grip(game: Game, seat: Int) -> List<Point> {
  layout = layout_of(game)
  carried = if motion.cloth_phase(game) < 0.0 { -motion.slide(game) } else { motion.slide(game) }
  middle = F64(seat) + 0.035 * F64(layout.seats) * carried
  spread = 0.011 * F64(layout.seats)
  hands = [middle - spread, middle + spread].map(place => layout.cloth(place, outward: 12))
  is_at_end = not is_neighbour_seat(seat, game.night().seats)
  hands.sorted_by(hand => if is_at_end { hand.y } else { hand.x })
}

pub fn draw(pen: Pen, game: Game, poses: [Pose]) {
  for seat in 0..poses.size { figure.draw_chair(pen, layout_of(game).chair(seat)) }
  for seat, pose in poses { figure.draw(pen, islander_at(game, seat), pose) }
}

// `loss_shown` goes from 0 to 1 as the paint shows a lost night's strangers.
pub fn draw_names(pen: Pen, game: Game, loss_shown: F64) {
  for seat in 0..game.night().seats {
    if motion.walker(game, seat) is none { draw_name(pen, game, seat, loss_shown) }
  }
}

pub fn name_place(layout: Layout, seat: Int) -> Point {
  // The players' names are set outward, to stay clear of the next head as the chairs close in.
  if not is_neighbour_seat(seat, layout.seats) {
    return layout.chair(seat) + at(if seat == 0 { -22.0 } else { 22.0 }, 82)
  }

  layout.chair(seat) + at(0, if layout.is_far_side(seat) { -101.0 } else { 82.0 })
}

// Eyes on stalks are just where a name is written on the far side.
fn has_eyes_behind_name(game: Game, seat: Int) -> Bool {
  visitor = visitor_behind(game, game.circle().sitters[seat]) else return false
  has_eye_stalks(visitor) and layout_of(game).is_far_side(seat)
}

fn draw_name(pen: Pen, game: Game, seat: Int, loss_shown: F64) {
  sitter = islander_at(game, seat)
  colour = match sitter {
    :ishbel => colour_of(:left)
    :calum => colour_of(:right)
    else => colours.black
  }

  name = sitter.called
  drop = if loss_shown > 0.0 and has_eyes_behind_name(game, seat) { 43.0 * loss_shown } else { 0.0 }
  placed(pen, name_place(layout_of(game), seat) + at(0, drop), () => {
    paste(pen, name, at(52, 14), sheet => {
      // A strip of clean paper keeps it readable, whatever passes behind.
      reach = width_of(name, 15) / 2.0 - 5.0
      solid(
        sheet,
        "M{-reach} -12H{reach}a12 12 0 0 1 0 24H{-reach}a12 12 0 0 1 0 -24Z",
        colours.paper,
      )
      write(sheet, name, at(0, 0), 15, colour: colour)
    })
  })
}
