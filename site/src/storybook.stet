// The words under the picture, and the button that turns the page.
import icons { Icon }
import ./progress
import ./rules/game { Game, Shell }
import ./rules/night { Night }
import ./session
import ./story/caption { caption_for }

live words = match session.leaf {
  :cover => caption.on_the_cover
  :sunday => caption.on_sunday
  :kitchen if session.is_paused => caption.while_paused
  :kitchen if session.is_washing => caption.while_washing
  :kitchen => caption_for(session.game, session.counts_aloud)
}

pub view Story() {
  <section class="story">
    <div role="status"><h2>{@words.heading}</h2><p>{@words.words}</p></div>
    if session.leaf == :kitchen and session.game.stage == :won { <Shells game={session.game}/> }
    // This keeps the focus when its button goes, so that Tab leads to Pause.
    <div class="choices" tabindex="-1">
      match session.leaf {
        :cover => <Onward
          label="Pull up two chairs"
          on.press={session.turn_to(progress.next_night else :monday)}
        />
        :kitchen => if not session.is_washing { <Choices night={session.game.night()}/> }
        :sunday => <Onward label="Tell it again" on.press={session.begin(:monday)}/>
      }
    </div>
  </section>
}

view Choices(night: Night) {
  match session.game.stage {
    :waiting => {
      <Onward label="Start the song" on.press={session.sing()}/>
      if night != :monday {
        <label>
          <input
            type="checkbox"
            checked={progress.wants_count}
            on.click={if event.click_count > 0 { focus_onward() }}
            on.change={progress.set_wants_count(checked)}
          />
          "Ask Eilidh to count"
        </label>
      }
    }
    :playing if session.is_paused => <Onward label="Carry on" on.press={session.sing()}/>
    :playing => {
      <span class="measure">"The tweed is {session.game.rhythm.tweed.inches()} inches round"</span>
      if session.game.is_singing() { <button on.click={session.pause()}>"Pause"</button> }
    }
    :mistaken => <Onward label="Say sorry and carry on" on.press={session.sing()}/>
    :met => <Onward label="Make room and carry on" on.press={session.sing()}/>
    :unmasked => <Onward label="Finish the cloth together" on.press={session.sing()}/>
    :won => <Onward
      label="On to {night.next()?.title else "Sunday"}"
      on.press={session.turn_to(night.next())}
    />
    :lost => <Onward label="Try this night again" on.press={session.begin(night)}/>
  }
}

// It takes the focus, so that Space or Enter always moves the story on.
view Onward(label: Str, on.press) {
  <button id="onward" class="primary" autofocus on.click={on.press()}>{label}</button>
}

// Gives it the focus back after a click elsewhere. Doing so any sooner would stop a drag from
// selecting the words.
pub fn focus_onward() { Window.focus("onward") }

view Shells(game: Game) {
  <ul class="shells" aria-label="Shells left on the doorstep">
    for shell in Shell.all {
      <li class.earned={game.has_earned(shell)}>
        <Icon name={icons.shell}/>
        {caption.shell_words(game, shell)}
      </li>
    }
  </ul>
}
