// The buttons in the top corner.
import icons { Icon }
import ./help { Help }
import ./progress
import ./session
import ./sound/conductor

fn toggle_sound() {
  progress.set_muted(not progress.is_muted)
  conductor.stop()
}

// A click here leaves the focus where it was, so that Space still moves the story on.
pub view Toolbar() {
  var shows_help = false

  fn open_help() {
    session.pause()
    @shows_help = true
  }

  fn close_help() {
    @shows_help = false
    Window.focus("onward")
  }

  <div class="toolbar" on.mousedown={event.prevent_default()}>
    <button class="ghost" on.click={open_help()}>
      <Icon name={icons.book_open}/>"How to play"
    </button>
    <button class="ghost" on.click={toggle_sound()}>
      if progress.is_muted {
        <Icon name={icons.volume_x}/>"Sound is off"
      } else {
        <Icon name={icons.volume_2}/>"Sound is on"
      }
    </button>
  </div>
  if @shows_help { <Help on.close={close_help()}/> }
}
