// One Too Many Singing: a ghost story for two players at one keyboard.
import browser
import ./controls { Pad }
import ./picture/canvas_paper { CanvasPaper }
import ./picture/easel { CanvasEasel, Easel }
import ./picture/surface { Paper }
import ./rules/circle { Circle }
import ./rules/game { Game }
import ./rules/rhythm { Rhythm }
import ./rules/ring { count_back }
import ./rules/timekeeper { Timekeeper }
import ./rules/waulking { Waulking }
import ./session
import ./sound/band { Band, BrowserBand }
import ./story/description { describe_table }
import ./storybook { Story, focus_onward }
import ./toolbar { Toolbar }
import ./week { Week }

with Paper = CanvasPaper {}, Easel = CanvasEasel {}, Band = BrowserBand {}

// The picture, the words and the sound can't ask who a stranger is or where the print lies, even
// by trying a move on a copy of the game.
claim never uses Circle.is_stranger except [session.whisper, Game.known_strangers]
claim never uses Circle.has_print_at except [session.thump, Waulking.pass]

// And the session can ask only by making a player's move.
claim never uses Circle.is_stranger except [Game.whisper, Game.known_strangers]
claim never uses Circle.has_print_at except [Game.thump, Waulking.pass]

// The offer of the next verse looks where the print lies, but only once it has come up.
claim never uses Circle.print_seat except [Rhythm.can_cut_verse]

// Counting back is the players' job, so a print that has come up can't single anyone out either.
// The rules do it only to forget a named visitor's prints, and for a lost night's working.
claim never uses count_back except [session.whisper, Game.known_maker]
claim never uses count_back except [Game.whisper, Game.known_maker]

// Only the players' own choice cuts a verse short.
claim never uses Waulking.cut_verse except [session.go_to_next_verse]

// Only drawing a picture lets the song go further on.
claim never uses Timekeeper.step_to_frame except [animate]

live picture_words = match session.leaf {
  :cover => description.of_the_cover
  :kitchen => describe_table(session.game)
  :sunday => description.of_sunday
}

fn animate(canvas: HTMLCanvasElement) {
  canvas.on_contextlost(_ => session.lose_picture())
  canvas.on_contextrestored(_ => {
    easel.start_afresh()
    session.regain_picture()
  })

  loop {
    session.catch_up_to_frame(await Window.next_frame())
    if session.has_picture { Easel.draw(canvas) }
  }
}

// The page has to hold the focus when no control does, since a key that's pressed with nothing
// focused loses its time stamp.
view Page() {
  <main tabindex="-1" on.pointerup={focus_onward()} on.keydown={controls.press(event)}>
    <header><h1>"One Too Many Singing"</h1><Week/><Toolbar/></header>
    <div class="sheet">
      <canvas role="img" aria-label={@picture_words} on.mount={await animate(element)}></canvas>
    </div>
    <footer>
      <Pad player={:left}/>
      <Story/>
      <Pad player={:right}/>
    </footer>
  </main>
}
