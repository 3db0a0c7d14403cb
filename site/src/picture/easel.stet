// The drawing is behind a port, so that a test can play a whole week without painting each frame.
import browser
import ../session
import ./scene

pub port Easel {
  draw(canvas: HTMLCanvasElement)
}

pub data CanvasEasel {}

pub CanvasEasel is Easel {
  fn draw(self, canvas: HTMLCanvasElement) {
    if canvas.get_context("2d") is some(pen) { scene.draw(pen, session.this_frame()) }
  }
}
