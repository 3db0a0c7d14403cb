// One Too Many Singing: a ghost story for two players at one keyboard.
import browser
import ./controls { Pad }
import ./picture/easel { CanvasEasel, Easel }
import ./session
import ./sound/band { Band, BrowserBand }
import ./story/caption { describe_table }
import ./storybook { Story }
import ./toolbar { Toolbar }
import ./week { Week }

with Easel = CanvasEasel {}, Band = BrowserBand {}

live picture_words = match session.leaf {
  :cover => "A crayon drawing of a house at night. Wet footprints lead up to it from the sea."
  :kitchen => describe_table(session.game)
  :sunday => "A crayon drawing of Dad sailing home under a tweed sail, with six visitors alongside."
}

fn animate(canvas: HTMLCanvasElement) {
  loop {
    session.catch_up(await Window.next_frame())
    Easel.draw(canvas)
  }
}

view Page() {
  <main on.keydown={controls.press(event)}>
    <header><h1>"One Too Many Singing"</h1><Week/><Toolbar/></header>
    <div class="sheet">
      <canvas role="img" aria-label={@picture_words} on.mount={await animate(element)}></canvas>
    </div>
    <footer>
      <Pad player={:left}/>
      <Story/>
      <Pad player={:right}/>
    </footer>
  </main>
}
