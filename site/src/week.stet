// The days along the top of the page, with the shells that each has earned.
import icons { Icon }
import ./rules/game { Shell }
import ./rules/night { Night }
import ./session

fn are_won(nights: [Night]) -> Bool { nights.all(night => session.shells_shown(night) > 0) }

pub view Week() {
  <nav class="week" aria-label="The week">
    for night in Night.all {
      shells = session.shells_shown(night)
      <button
        class="plain"
        aria-label="{night.title}, {shells.with_noun("shell", "shells")}"
        aria-pressed={session.leaf == :kitchen and session.game.night() == night}
        disabled={not are_won(Night.all[..Int(night)])}
        on.click={session.begin(night)}
      >
        {night.title.first_bytes(3)}
        <span class="day-shells">
          for index in 0..Shell.all.size {
            <span class.earned={index < shells}><Icon name={icons.shell}/></span>
          }
        </span>
      </button>
    }
    <button
      class="plain"
      aria-label="Sunday"
      aria-pressed={session.leaf == :sunday}
      disabled={not are_won(Night.all)}
      on.click={session.turn_to(none)}
    >
      "Sun"<span class="day-shells"><Icon name={icons.sunrise}/></span>
    </button>
  </nav>
}
