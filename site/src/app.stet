// One Too Many Singing: a ghost story for two players at one keyboard.
import browser
import ./controls { Pad }
import ./picture/easel { CanvasEasel, Easel }
import ./session
import ./story/caption { describe_table }
import ./storybook { Story }
import ./week { Week }

with Easel = CanvasEasel {}

fn animate(canvas: HTMLCanvasElement) {
  loop {
    session.catch_up(await Window.next_frame())
    Easel.draw(canvas)
  }
}

view Page() {
  <main on.keydown={controls.press(event)}>
    <header><h1>"One Too Many Singing"</h1><Week/></header>
    <div class="sheet">
      <canvas
        role="img"
        aria-label={describe_table(session.game)}
        on.mount={await animate(element)}
      ></canvas>
    </div>
    <footer>
      <Pad player={:left}/>
      <Story/>
      <Pad player={:right}/>
    </footer>
  </main>
}
