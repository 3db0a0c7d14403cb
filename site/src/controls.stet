// Each player's keys, and the buttons on the screen that do the same.
import icons { Icon }
import ./rules/ring { Player }
import ./session
import ./story/islanders { played_by }
import ./story/pointing { finger_words }

table Move | label: Str {
  whisper  | "whisper"
  back     | "point back"
  thump    | "thump"
  on       | "point on"
}

// Keys go by where they are on the keyboard, so they stay together in any layout.
table Key | code: Str    | cap: Str | player: Player | move: Move {
  w       | "KeyW"       | "W"      | :left          | :whisper
  a       | "KeyA"       | "A"      | :left          | :back
  s       | "KeyS"       | "S"      | :left          | :thump
  d       | "KeyD"       | "D"      | :left          | :on
  up      | "ArrowUp"    | "↑"      | :right         | :whisper
  left    | "ArrowLeft"  | "←"      | :right         | :back
  down    | "ArrowDown"  | "↓"      | :right         | :thump
  right   | "ArrowRight" | "→"      | :right         | :on
}

fn strike(key: Key, time: F64) {
  session.catch_up_to_press(time)
  match key.move {
    :whisper => session.whisper(key.player)
    :back => session.point(key.player, :widdershins)
    :thump => session.thump(key.player, time)
    :on => session.point(key.player, :sunwise)
  }
}

pub fn press(event: KeyEvent) {
  if event.ctrl or event.alt or event.meta { return }
  if event.key == "Escape" { session.pause() }

  // This one goes by its letter, which is on its button.
  if event.key is "n" | "N" and not event.repeat { session.go_to_next_verse() }
  key = Key.all.first_where(key => key.code == event.code) else return
  event.prevent_default()
  if not event.repeat { strike(key, event.time_stamp) }
}

pub view Pad(player: Player) {
  <section class="pad pad-{player.name}" aria-label="{played_by(player).called}'s keys">
    <h2 aria-live="polite">{finger_words(session.game, player)}</h2>
    for key in Key.all.filter(key => key.player == player) { <KeyButton which={key}/> }
  </section>
}

// A thump can't wait for the finger to lift, so only a click that has no pointer is listened to.
view KeyButton(which: Key) {
  <button
    class="plain move-{which.move.name}"
    class.due={which.move == :thump and session.is_moving and session.game.rhythm.is_thump_due()}
    class.idle={which.move != :thump and not session.game.can_whisper()}
    aria-label="{played_by(which.player).called}: {which.move.label}"
    tabindex="-1"
    on.mousedown={event.prevent_default()}
    on.pointerdown={strike(which, event.time_stamp)}
    on.click={if event.click_count == 0 { strike(which, event.time_stamp) }}
  >
    <kbd>{which.cap}</kbd>
    <span>
      match which.move {
        :back => { <Icon name={icons.rotate_ccw}/>" point" }
        :on => { "point "<Icon name={icons.rotate_cw}/> }
        else => "{which.move.label}"
      }
    </span>
  </button>
}
