// Turns the times of frames and key presses into time for the song. Both are in milliseconds.
must only panic explicitly

// If the browser stalls, the song waits, so that no pass goes by uncounted.
pub const longest_step = 250

// `unseen` is how much has been sung since the last picture was drawn.
pub type Timekeeper { pub readonly now: F64 = 0.0, unseen: Size = 0 }
  claim @unseen <= 250

pub fn Timekeeper.new() -> Timekeeper { Timekeeper {} }

// How far the song goes on before a key that's pressed at this time is judged.
pub fn Timekeeper.step_to_press(edit self, time: F64) -> Size {
  claim @unseen == old @unseen + result

  step = (time.floor() - @now.floor()).to_int_clamped(0, longest_step - @unseen)
  @now = max(@now, time)
  @unseen += step
  step
}

// How far it goes on before the picture for this time is drawn.
pub fn Timekeeper.step_to_frame(edit self, time: F64) -> Size {
  // However many keys are pressed, less than a beat goes by between one picture and the next.
  claim old @unseen + result <= 250 and @unseen == 0

  step = @step_to_press(time)
  @unseen = 0
  step
}
