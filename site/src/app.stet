// One Too Many Singing: a ghost story for two players at one keyboard.
import browser
import ./picture/scene
import ./rules/game { Game }

var game = Game(:saturday, 1)

fn animate(canvas: HTMLCanvasElement) {
  pen = canvas.get_context("2d") else return
  loop {
    now = await Window.next_frame()
    scene.draw(pen, @game, now / 1000.0)
  }
}

view Page() {
  <main>
    <header><h1>"One Too Many Singing"</h1></header>
    <div class="sheet">
      <canvas
        role="img"
        aria-label="A child's crayon drawing of a kitchen"
        on.mount={await animate(element)}
      ></canvas>
    </div>
  </main>
}
