// Turns the times of frames and key presses into time for the song. Both are in milliseconds.
must only panic explicitly

// If the browser stalls, the song waits, so that no pass goes by uncounted.
pub const longest_step = 250

pub type Timekeeper { pub readonly now: F64 = 0.0 }

pub fn Timekeeper.new() -> Timekeeper { Timekeeper {} }

// How far the song goes on before a key that's pressed at this time is judged.
pub fn Timekeeper.step_to_press(edit self, time: F64) -> Size {
  step = (time.floor() - @now.floor()).to_int_clamped(0, longest_step)
  @now = max(@now, time)
  step
}

// How far it goes on before the picture for this time is drawn.
pub fn Timekeeper.step_to_frame(edit self, time: F64) -> Size { @step_to_press(time) }
