// The buttons in the top corner.
import icons { Icon }
import ./progress
import ./sound/conductor

fn toggle_sound() {
  progress.set_muted(not progress.is_muted)
  conductor.stop()
}

// A click here leaves the focus where it was, so that Space still moves the story on.
pub view Toolbar() {
  <div class="toolbar" on.mousedown={event.prevent_default()}>
    <button class="ghost" on.click={toggle_sound()}>
      if progress.is_muted {
        <Icon name={icons.volume_x}/>"Sound is off"
      } else {
        <Icon name={icons.volume_2}/>"Sound is on"
      }
    </button>
  </div>
}
