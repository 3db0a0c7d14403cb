// The words under the picture, and the button that turns the page.
import icons { Icon }
import ./progress
import ./rules/game { Game, Shell }
import ./rules/night { Night }
import ./session
import ./story/caption { caption_for }

live words = match session.leaf {
  :cover => caption.on_the_cover
  :sunday => caption.on_sunday
  :kitchen if session.is_paused => caption.while_paused(session.game)
  :kitchen if session.is_washing => caption.while_washing
  :kitchen => caption_for(session.game, session.counts_aloud)
}

pub view Story() {
  task start_at_top {
    restart on @words

    Window.scroll("words", 0, 0)
  }

  <section class="story">
    <div id="words" role="status"><h2>{@words.heading}</h2><p>{@words.words}</p></div>
    if session.leaf == :kitchen and session.game.stage == :won { <Shells game={session.game}/> }
    // This keeps the focus when its button goes, so that Tab leads to Pause.
    <div class="choices" tabindex="-1">
      match session.leaf {
        :cover => <Onward
          label="Pull up two chairs"
          on.press={session.turn_to(progress.next_night else :monday)}
        />
        :kitchen => if not session.is_washing { <Choices night={session.game.night()}/> }
        :sunday => <Onward label="Tell it again" on.press={session.begin(:monday)}/>
      }
    </div>
  </section>
}

view Choices(night: Night) {
  is_tide = session.game.kind() == :tide

  match session.game.stage {
    :waiting => {
      <Onward label="Start the song" on.press={session.sing()}/>
      if night != :monday { <AskToCount/> }
      if is_tide {
        <span class="measure" role="img" aria-label="Best so far, {pearls_in_words(night)}">
          "Best so far "<Pearls night={night}/>
        </span>
      } else if progress.next_night is none {
        <button
          aria-label="Spring tide, {pearls_in_words(night)}"
          on.click={session.begin(night, kind: :tide)}
        >
          "Spring tide"<Pearls night={night}/>
        </button>
      }
    }
    :playing if session.is_paused => <Onward label="Carry on" on.press={session.sing()}/>
    :playing => {
      <span class="measure">"The tweed is {session.game.rhythm.tweed.inches()} inches round"</span>
      if session.game.is_singing() { <button on.click={session.pause()}>"Pause"</button> }
    }
    :mistaken => <Onward label="Say sorry and carry on" on.press={session.sing()}/>
    :met => {
      <Onward label="Make room and carry on" on.press={session.sing()}/>
      if session.offers_next_verse {
        <button aria-keyshortcuts="N" on.click={session.go_to_next_verse()}>
          "On to the next verse"<kbd aria-hidden="true">"N"</kbd>
        </button>
      }
    }
    :met_all => <Onward label="Finish the cloth together" on.press={session.sing()}/>
    :won if is_tide and night.next() is some(next) => <OnToTide
      label="On to {next.title}’s tide"
      night={next}
    />
    :won => <Onward
      label="On to {night.next()?.title else "Sunday"}"
      on.press={session.turn_to(night.next())}
    />
    :lost if is_tide => <OnToTide label="Try this tide again" night={night}/>
    :lost => <Onward label="Try this night again" on.press={session.begin(night)}/>
  }
}

// A click gives the focus back, but not until the change is heard. A box that loses the focus any
// sooner is put back as it was.
view AskToCount() {
  var is_by_pointer = false

  <label>
    <input
      type="checkbox"
      checked={progress.wants_count}
      on.click={@is_by_pointer = event.click_count > 0}
      on.change={
        progress.set_wants_count(checked)
        if @is_by_pointer { focus_onward() }
      }
    />
    "Ask Eilidh to count"
  </label>
}

// It takes the focus, so that Space or Enter always moves the story on.
view Onward(label: Str, on.press) {
  <button id="onward" class="primary" autofocus on.click={on.press()}>{label}</button>
}

view OnToTide(label: Str, night: Night) {
  <button
    id="onward"
    class="primary"
    autofocus
    aria-label="{label}, {pearls_in_words(night)}"
    on.click={session.begin(night, kind: :tide)}
  >
    {label}<Pearls night={night}/>
  </button>
}

fn pearls_in_words(night: Night) -> Text { progress.pearls(night).with_noun("pearl", "pearls") }

// The best that this day's tide has earned.
view Pearls(night: Night) {
  <span class="pearls">
    for index in 0..Shell.all.size {
      <span class="pearl" class.earned={index < progress.pearls(night)}></span>
    }
  </span>
}

// Gives it the focus back after a click elsewhere. Doing so any sooner would stop a drag from
// selecting the words.
pub fn focus_onward() { Window.focus("onward") }

view Shells(game: Game) {
  is_tide = game.kind() == :tide

  <ul class="shells" aria-label="{if is_tide { "Pearls" } else { "Shells" }} left on the doorstep">
    for shell in Shell.all {
      <li class.earned={game.has_earned(shell)}>
        if is_tide {
          <span class="pearl" class.earned={game.has_earned(shell)}></span>
          {caption.prize_words(game, shell)}
        } else {
          <Icon name={icons.shell}/>
          {caption.prize_words(game, shell)}
        }
      </li>
    }
  </ul>
}
