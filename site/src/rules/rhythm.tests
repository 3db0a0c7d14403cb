import random
import ./song { compose }

// The stranger sits two seats before the right player, so the first print gets there on beat 6.
fn monday() -> Rhythm {
  var rng = random.new(1)
  Rhythm(:monday, compose(:monday, edit rng), [2])
}

fn at_thump(beat: Int, error: Int = 0) -> Rhythm {
  var rhythm = monday()
  for _ in 0..beat { rhythm.advance(rhythm.beat_length()) }
  rhythm.advance(rhythm.beat_length() / 2 + error)
  rhythm
}

test "a thump is judged by how far it is from the middle of the beat" {
  (time, expected) = each((479, Thump.early), (480, :in_time), (820, :in_time), (821, :late))
  var rhythm = monday()
  rhythm.advance(time)
  expect rhythm.thump(:left) == expected
}

test "a key press that was slow to arrive is judged by when it was made" {
  var rhythm = at_thump(0, error: 300)
  expect rhythm.thump(:left, ago: 200) == :in_time
}

test "a key press that was made in the last beat doesn't use up this one" {
  var rhythm = at_thump(5)
  rhythm.advance(rhythm.beat_length().ceil_div(2) + 5)
  _ = rhythm.thump(:right, ago: 6)
  rhythm.advance(-rhythm.since_thump())
  expect rhythm.thump(:right) == :raised_print
}

test "a print comes up only for the player it lies before, and only once" {
  var rhythm = at_thump(6)
  expect rhythm.thump(:left) == :in_time
  expect rhythm.thump(:right) == :raised_print
  expect rhythm.thump(:right) == :ignored
  expect rhythm.sightings.map(sighting => (sighting.seat, sighting.passes.size)) == [(4, 2)]
  expect rhythm.thumps_in_time.total() == 2
}

test "an early thump uses up the beat, and the print goes on to the other player" {
  var rhythm = at_thump(6, error: -300)
  expect rhythm.thump(:right) == :early
  rhythm.advance(300)
  expect rhythm.thump(:right) == :ignored
  for _ in 0..4 { rhythm.advance(rhythm.beat_length()) }
  expect rhythm.thump(:left) == :raised_print
}

test "the song gets to the same place however the time is cut into frames" (frames: List<u16>) {
  var choppy = monday(), smooth = monday()
  for frame in frames { choppy.advance(frame) }
  smooth.advance(frames.sum(frame => Int(frame)))
  expect choppy == smooth
}
