// The drawing is behind a port, so that a test can play a whole week without painting each frame.
import browser
import ../session
import ./canvas_paper
import ./point { sheet_height, sheet_width }
import ./scene
import ./surface { Pen }
import ./watercolour
import ./wax { Context }

pub port Easel {
  draw(canvas: HTMLCanvasElement)
}

// More pixels than this would cost time, and crayon gains nothing from them.
const most_pixels_across = 2400

// Gives the canvas a pixel for each one on the screen, and scales the pen to the sheet.
fn fit(pen: Context) {
  canvas = pen.canvas
  width =
    (F64(canvas.client_width) * window.device_pixel_ratio).to_int_clamped(2, most_pixels_across)
  scale = F64(width) / sheet_width
  if canvas.width != width {
    canvas.width = width
    canvas.height = (sheet_height * scale).round()
  }

  pen.set_transform(scale, 0, 0, scale, 0, 0)
}

// A restart of the browser's graphics wipes all that was drawn and kept. Once it's forgotten, the
// next frame draws it again.
pub fn start_afresh() {
  canvas_paper.forget()
  watercolour.forget()
  wax.forget()
}

// A tab may never be told of a restart that came while it was hidden.
task start_afresh_when_shown {
  loop {
    await Window.wait_for(["visibilitychange"])
    start_afresh()
  }
}

pub data CanvasEasel {}

pub CanvasEasel is Easel {
  fn draw(self, canvas: HTMLCanvasElement) {
    context = canvas.get_context("2d") else return
    fit(context)
    scene.draw(Pen { context }, session.this_frame())
  }
}
