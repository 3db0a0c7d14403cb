// Moves that tests make in a Frame, which keep its times as the session would.
import ../rules/playing { name_together }
import ./frame { Frame, Wash }

// In milliseconds. After a wash, the words have come by the first, and all the paint has run by
// the second.
pub const until_words = 3000
pub const until_dry = 6000

pub fn play_on(edit moment: Frame, time: Size) {
  moment.game.advance(time)
  moment.now += F64(time)
}

// Both name this seat, and then watch the wash for a while.
pub fn wash_over(edit moment: Frame, seat: Int, watch: Size = until_dry) {
  moment.last_wash = Wash { sitter: moment.game.circle().sitters[seat], time: moment.now }
  name_together(edit moment.game, seat)
  moment.now += F64(watch)
}

// Takes the song up, and waits out the breath in which it hasn't yet moved.
pub fn carry_on(edit moment: Frame, breath: Size = 1000) {
  moment.game.sing()
  moment.sung_at = moment.now
  moment.now += F64(breath)
}
