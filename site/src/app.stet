// One Too Many Singing: a ghost story for two players at one keyboard.
import browser
import ./controls { Pad }
import ./picture/easel { CanvasEasel, Easel }
import ./session
import ./story/caption { Caption, caption_for, describe_table }

with Easel = CanvasEasel {}

live words = if session.is_paused {
  Caption {
    heading: "A sip of tea",
    words: "The song will go on from just where it stopped. Hold on to your count.",
  }
} else {
  caption_for(session.game, session.counts_aloud)
}

fn animate(canvas: HTMLCanvasElement) {
  loop {
    session.catch_up(await Window.next_frame())
    Easel.draw(canvas)
  }
}

view Page() {
  <main on.keydown={controls.press(event)}>
    <header><h1>"One Too Many Singing"</h1></header>
    <div class="sheet">
      <canvas
        role="img"
        aria-label={describe_table(session.game)}
        on.mount={await animate(element)}
      ></canvas>
    </div>
    <footer>
      <Pad player={:left}/>
      <Story/>
      <Pad player={:right}/>
    </footer>
  </main>
}

view Story() {
  <section class="story">
    <div role="status"><h2>{@words.heading}</h2><p>{@words.words}</p></div>
    <div class="choices">
      if session.game.stage == :waiting {
        <button class="primary" autofocus on.click={session.sing()}>"Start the song"</button>
      } else if session.is_paused {
        <button class="primary" autofocus on.click={session.sing()}>"Carry on"</button>
      } else if session.game.is_singing() {
        <button on.click={session.pause()}>"Pause"</button>
      }
    </div>
  </section>
}
