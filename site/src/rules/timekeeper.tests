test "frames and presses share one clock, which never goes back" {
  var timekeeper = Timekeeper()
  expect timekeeper.step_to_frame(16.7) == 16
  expect timekeeper.step_to_press(20.0) == 4
  expect timekeeper.step_to_press(12.0) == 0
  expect timekeeper.step_to_frame(33.4) == 13
  expect timekeeper.step_to_frame(5000.0) == 250
  expect timekeeper.step_to_frame(5016.0) == 16
}

test "the song waits for a browser that stalls, even if the players go on thumping" {
  var timekeeper = Timekeeper(), sung = 0
  for press in 1..24 { sung += timekeeper.step_to_press(250.0 * F64(press)) }
  sung += timekeeper.step_to_frame(6000.0)
  expect sung == 250
  expect timekeeper.step_to_frame(6016.0) == 16
}
