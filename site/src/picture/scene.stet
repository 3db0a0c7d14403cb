// Puts the whole picture together, from the back to the front.
import browser
import ../rules/game { Game }
import ../rules/ring { Player }
import ../session
import ./company
import ./crayon { Pen }
import ./eilidh
import ./marks
import ./motion
import ./point { ease, sheet_height, sheet_width }
import ./room
import ./signs
import ./tabletop

// More pixels than this would cost time, and crayon gains nothing from them.
const most_pixels_across = 2400

// Gives the canvas a pixel for each one on the screen, and scales the pen to the sheet.
fn fit(pen: Pen) {
  canvas = pen.canvas
  width =
    (F64(canvas.client_width) * window.device_pixel_ratio).to_int_clamped(2, most_pixels_across)
  scale = F64(width) / sheet_width
  if canvas.width != width {
    canvas.width = width
    canvas.height = (sheet_height * scale).round()
  }

  pen.set_transform(scale, 0, 0, scale, 0, 0)
}

pub fn draw(pen: Pen) {
  game = session.game
  poses = List.filled_by(
    game.night().seats,
    seat => company.pose_at(game, seat, lift_at(game, seat), seconds_since(0.0)),
  )
  fit(pen)
  room.draw(pen)
  eilidh.draw(pen, game)
  tabletop.draw(pen, game)
  marks.draw_trails(pen, game)
  if session.counts_aloud { marks.draw_count(pen, game) }
  tabletop.draw_lamp(pen, 1.0 - signs.gloom(game), seconds_since(0.0))
  company.draw(pen, game, poses)
  marks.draw_ticks(pen, game)
  for player in Player.all { marks.draw_finger(pen, game, player) }
  signs.draw_dark(pen, game, poses)
  signs.draw_call(pen, game)
  for player in Player.all { signs.draw_beat(pen, game, player) }
  for player, blow in session.last_blows {
    signs.draw_verdict(pen, game, player, blow.thump, seconds_since(blow.time))
  }

  signs.draw_print(pen, game, seconds_since(session.sighted_at))
}

fn seconds_since(time: F64) -> F64 { (session.now - time) / 1000.0 }

// The neighbours never miss a beat, but a player's hands stay up until their key is pressed.
fn lift_at(game: Game, seat: Int) -> F64 {
  player = Player.all.first_where(player => player.seat(game.night().seats) == seat)
    else return motion.lift(game)
  blow = session.last_blows.get(player) else return 1.0
  ease(seconds_since(blow.time), 0.15, 0.45)
}
