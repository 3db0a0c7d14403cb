// The words under the picture, and the button that turns the page.
import ./session
import ./story/caption { caption_for }

live words = if session.is_paused {
  caption.while_paused
} else if session.is_washing {
  caption.while_washing
} else {
  caption_for(session.game, session.counts_aloud)
}

pub view Story() {
  <section class="story">
    <div role="status"><h2>{@words.heading}</h2><p>{@words.words}</p></div>
    <div class="choices">
      if not session.is_washing { <Choices/> }
    </div>
  </section>
}

view Choices() {
  match session.game.stage {
    :waiting => <Onward label="Start the song" on.press={session.sing()}/>
    :playing if session.is_paused => <Onward label="Carry on" on.press={session.sing()}/>
    :playing => if session.game.is_singing() { <button on.click={session.pause()}>"Pause"</button> }
    :mistaken => <Onward label="Say sorry and carry on" on.press={session.sing()}/>
    :unmasked => <Onward label="Finish the cloth together" on.press={session.sing()}/>
    :won | :lost => <Onward
      label="Try this night again"
      on.press={session.begin(session.game.night())}
    />
  }
}

// It takes the focus, so that Space or Enter always moves the story on.
view Onward(label: Str, on.press) {
  <button class="primary" autofocus on.click={on.press()}>{label}</button>
}
