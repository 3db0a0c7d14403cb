// Each player's keys, and the buttons on the screen that do the same.
import ./rules/ring { Player }
import ./session
import ./story/islanders { played_by }

type Move = thump

// Keys go by where they are on the keyboard, so they stay together in any layout.
table Key | code: Str   | cap: Str | player: Player | move: Move {
  s       | "KeyS"      | "S"      | :left          | :thump
  down    | "ArrowDown" | "↓"      | :right         | :thump
}

fn strike(key: Key, time: F64) {
  match key.move {
    :thump => session.thump(key.player, time)
  }
}

pub fn press(event: KeyEvent) {
  if event.ctrl or event.alt or event.meta { return }
  if event.key == "Escape" { session.pause() }
  key = Key.all.first_where(key => key.code == event.code) else return
  event.prevent_default()
  if not event.repeat { strike(key, event.time_stamp) }
}

pub view Pad(player: Player) {
  <section class="pad pad-{player.name}" aria-label="{played_by(player).called}'s keys">
    <h2>{played_by(player).called}</h2>
    for key in Key.all.filter(key => key.player == player) { <KeyButton which={key}/> }
  </section>
}

// A thump can't wait for the finger to lift, so only a click that has no pointer is listened to.
view KeyButton(which: Key) {
  <button
    class="plain move-{which.move.name}"
    class.due={which.move == :thump and session.is_moving and session.game.rhythm.is_thump_due()}
    aria-label="{played_by(which.player).called}: thump"
    tabindex="-1"
    on.mousedown={event.prevent_default()}
    on.pointerdown={strike(which, event.time_stamp)}
    on.click={if event.click_count == 0 { strike(which, event.time_stamp) }}
  >
    <kbd>{which.cap}</kbd>
    <span>"thump"</span>
  </button>
}
