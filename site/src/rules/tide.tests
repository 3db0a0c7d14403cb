// The spring tide's rules, with no page.
import ./night { Night }
import ./playing { begin, next_thump }

test "a tide has six verses, and its tweed and its beat stop changing as the fourth ends" (
  night: Night,
  seed: u32,
) {
  var game = begin(night, seed: seed, kind: :tide)
  expect game.rhythm.tweed.inches() == 360 and game.rhythm.beat_length() == night.slowest
  while game.is_singing() {
    next_thump(edit game)
    is_done = game.rhythm.waulking.verse_number > 4
    expect (game.rhythm.tweed.inches() == 280) == is_done
    expect (game.rhythm.beat_length() == night.quickest) == is_done
  }

  expect game.rhythm.waulking.verse_number == 6
}
