// Puts the whole picture together, from the back to the front.
import browser
import ../rules/game { Game }
import ./company
import ./crayon { Pen }
import ./motion
import ./point { sheet_height, sheet_width }
import ./room
import ./tabletop

// More pixels than this would cost time, and crayon gains nothing from them.
const most_pixels_across = 2400

// Gives the canvas a pixel for each one on the screen, and scales the pen to the sheet.
fn fit(pen: Pen) {
  canvas = pen.canvas
  width =
    (F64(canvas.client_width) * window.device_pixel_ratio).to_int_clamped(2, most_pixels_across)
  scale = F64(width) / sheet_width
  if canvas.width != width {
    canvas.width = width
    canvas.height = (sheet_height * scale).round()
  }

  pen.set_transform(scale, 0, 0, scale, 0, 0)
}

pub fn draw(pen: Pen, game: Game, seconds: F64) {
  poses = List.filled_by(
    game.night().seats,
    seat => company.pose_at(game, seat, motion.lift(game), seconds),
  )
  fit(pen)
  room.draw(pen)
  tabletop.draw(pen, game)
  tabletop.draw_lamp(pen, 1.0, seconds)
  company.draw(pen, game, poses)
}
