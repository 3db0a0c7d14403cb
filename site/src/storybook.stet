// The words under the picture, and the button that turns the page.
import icons { Icon }
import ./progress
import ./rules/game { Game, Shell }
import ./rules/night { Kind, Night }
import ./session
import ./story/caption { caption_for }
import ./story/telling { telling_of }

live words = match session.leaf {
  :cover => caption.on_the_cover
  :sunday => caption.on_sunday
  :kitchen if session.is_paused => caption.while_paused(session.game)
  :kitchen if session.is_washing => caption.while_washing
  :kitchen => caption_for(session.game, session.counts_aloud)
}

pub view Story() {
  task start_at_top {
    restart on @words

    Window.scroll("words", 0, 0)
  }

  <section class="story">
    <div id="words" role="status"><h2>{@words.heading}</h2><p>{@words.words}</p></div>
    if session.leaf == :kitchen and session.game.stage == :won { <Prizes game={session.game}/> }
    // This keeps the focus when its button goes, so that Tab leads to Pause.
    <div class="choices" tabindex="-1">
      match session.leaf {
        :cover => <Onward
          label="Pull up two chairs"
          on.press={session.turn_to(progress.next_night else :monday)}
        />
        :kitchen => if not session.is_washing {
          <Choices night={session.game.night()} kind={session.game.kind()}/>
        }
        :sunday => <Onward label="Tell it again" on.press={session.begin(:monday)}/>
      }
    </div>
  </section>
}

view Choices(night: Night, kind: Kind) {
  telling = telling_of(kind)

  match session.game.stage {
    :waiting => {
      <Onward label="Start the song" on.press={session.sing()}/>
      if night != :monday { <AskToCount/> }
      <TideOffer night={night} kind={kind}/>
    }
    :playing if session.is_paused => <Onward label="Carry on" on.press={session.sing()}/>
    :playing => {
      <span class="measure">"The tweed is {session.game.rhythm.tweed.inches()} inches round"</span>
      if session.game.is_singing() { <button on.click={session.pause()}>"Pause"</button> }
    }
    :mistaken => <Onward label="Say sorry and carry on" on.press={session.sing()}/>
    :met => {
      <Onward label="Make room and carry on" on.press={session.sing()}/>
      if session.offers_next_verse {
        <button aria-keyshortcuts="N" on.click={session.go_to_next_verse()}>
          "On to the next verse"<kbd aria-hidden="true">"N"</kbd>
        </button>
      }
    }
    :met_all => <Onward label="Finish the cloth together" on.press={session.sing()}/>
    :won if night.next() is some(next) => <Onward
      label="On to {telling.occasion(next)}"
      pearls={best_pearls(next, kind)}
      on.press={session.begin(next, kind: kind)}
    />
    :won => <Onward label="On to Sunday" on.press={session.turn_to(none)}/>
    :lost => <Onward
      label="Try this {telling.noun} again"
      pearls={best_pearls(night, kind)}
      on.press={session.begin(night, kind: kind)}
    />
  }
}

// Whatever leads to a tide shows its best. An ordinary night's shells are along the top instead.
fn best_pearls(night: Night, kind: Kind) -> Int? {
  if kind == :tide { progress.pearls(night) } else { none }
}

// Once the week is won, a day's opening page offers its tide. The tide's own page shows its best.
view TideOffer(night: Night, kind: Kind) {
  pearls = progress.pearls(night)

  if kind == :tide {
    <span class="measure" role="img" aria-label={with_pearls("Best so far", pearls)}>
      "Best so far "<Pearls count={pearls}/>
    </span>
  } else if progress.next_night is none {
    <button
      aria-label={with_pearls("Spring tide", pearls)}
      on.click={session.begin(night, kind: :tide)}
    >
      "Spring tide"<Pearls count={pearls}/>
    </button>
  }
}

// A click gives the focus back, but not until the change is heard. A box that loses the focus any
// sooner is put back as it was.
view AskToCount() {
  var is_by_pointer = false

  <label>
    <input
      type="checkbox"
      checked={progress.wants_count}
      on.click={@is_by_pointer = event.click_count > 0}
      on.change={
        progress.set_wants_count(checked)
        if @is_by_pointer { focus_onward() }
      }
    />
    "Ask Eilidh to count"
  </label>
}

// It takes the focus, so that Space or Enter always moves the story on.
view Onward(label: Str, pearls: Int? = none, on.press) {
  <button
    id="onward"
    class="primary"
    autofocus
    aria-label={pearls.map(count => with_pearls(label, count))}
    on.click={on.press()}
  >
    {label}
    if pearls is some(count) { <Pearls count={count}/> }
  </button>
}

// Gives it the focus back after a click elsewhere. Doing so any sooner would stop a drag from
// selecting the words.
pub fn focus_onward() { Window.focus("onward") }

fn with_pearls(label: Str, count: Int) -> Text { "{label}, {count.with_noun("pearl", "pearls")}" }

view Pearls(count: Int) {
  <span class="pearls">
    for index in 0..Shell.all.size { <Pearl is_earned={index < count}/> }
  </span>
}

view Pearl(is_earned: Bool) { <span class="pearl" class.earned={is_earned}></span> }

view Prizes(game: Game) {
  <ul class="prizes" aria-label="{telling_of(game.kind()).prizes.called} left on the doorstep">
    for prize in Shell.all {
      <li class.earned={game.has_earned(prize)}>
        match game.kind() {
          :ordinary => <Icon name={icons.shell}/>
          :tide => <Pearl is_earned={game.has_earned(prize)}/>
        }
        {caption.prize_words(game, prize)}
      </li>
    }
  </ul>
}
