// Puts the whole picture together, from the back to the front.
import browser
import ./crayon { Pen }
import ./point { sheet_height, sheet_width }
import ./room

// More pixels than this would cost time, and crayon gains nothing from them.
const most_pixels_across = 2400

// Gives the canvas a pixel for each one on the screen, and scales the pen to the sheet.
fn fit(pen: Pen) {
  canvas = pen.canvas
  width =
    (F64(canvas.client_width) * window.device_pixel_ratio).to_int_clamped(2, most_pixels_across)
  scale = F64(width) / sheet_width
  if canvas.width != width {
    canvas.width = width
    canvas.height = (sheet_height * scale).round()
  }

  pen.set_transform(scale, 0, 0, scale, 0, 0)
}

pub fn draw(pen: Pen) {
  fit(pen)
  room.draw(pen)
}
