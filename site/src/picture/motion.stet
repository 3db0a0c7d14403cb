// The rules move things a whole seat at a time. This works out how far along each move is.
import math { pi }
import ../rules/game { Game }
import ../rules/ring { Way }
import ./layout { Layout }
import ./point { Point, at, ease }

// The cloth lies still for this share of a beat on each side of the thump.
const stillness = 0.22

pub fn layout_of(game: Game) -> Layout {
  Layout { seats: game.night().seats, share: game.rhythm.tweed.share() }
}

// This runs from -0.5 to 0.5 in each beat, and is 0 at the thump. Between songs, everyone rests
// there.
pub fn phase(game: Game) -> F64 {
  if game.is_singing() { share_of_beat(game) } else { 0.0 }
}

fn share_of_beat(game: Game) -> F64 {
  F64(game.rhythm.since_thump()) / F64(game.rhythm.beat_length())
}

// The song goes on after any wash but the last, so that leaves the cloth where it was, even in
// mid-pass.
pub fn cloth_phase(game: Game) -> F64 {
  is_held = game.stage is :mistaken | :met and game.part() == :verses
  if is_held { share_of_beat(game) } else { phase(game) }
}

// How far sunwise the cloth is from where it lies at this beat's thump, in seats.
pub fn slide(game: Game) -> F64 {
  waulking = game.rhythm.waulking
  if cloth_phase(game) >= 0.0 {
    return F64(waulking.way().step) * ease(cloth_phase(game), stillness, 1.0 - stillness)
  }

  // No pass leads into the count-in or the chorus.
  if waulking.beat == 0 and waulking.part is :count_in | :chorus { return 0.0 }
  F64(waulking.last_way().step) * (ease(cloth_phase(game), stillness - 1.0, -stillness) - 1.0)
}

// The way the cloth is moving, or is about to if it's lying still.
pub fn heading(game: Game) -> Way {
  waulking = game.rhythm.waulking
  if cloth_phase(game) < -stillness { waulking.last_way() } else { waulking.way() }
}

// How high the neighbours' hands are, from 0 to 1. They go up slowly and come down hard.
pub fn lift(game: Game) -> F64 { ease(phase(game), -0.5, -0.2) - ease(phase(game), -0.1, 0.0) }

// Where the sitter who now has this seat has got to, if they're still on their way to it.
pub fn walker(game: Game, seat: Int) -> Point? {
  waulking = game.rhythm.waulking
  swap = try waulking.verse.swaps.first_where(swap => seat == swap.first or seat == swap.second)
  beats = F64(waulking.beat - swap.beat) + phase(game) + 0.5
  if not game.is_singing() or not (0.0 <= beats < 1.8) { return none }

  share = ease(beats, 0.0, 1.8)
  from = layout_of(game).chair(swap.first + swap.second - seat)
  path = layout_of(game).chair(seat) - from

  // Each keeps to their own side, so that the two don't collide.
  from + path * share + at(path.y, -path.x) * (44.0 * (share * pi).sin() / path.length())
}

test "the cloth follows the arrows, never jumps, and lies square at each thump" (seed: u32) {
  var game = Game(:saturday, seed), last = 0.0
  game.sing()
  while game.rhythm.waulking.verse_number < 3 {
    place = F64(game.circle().travel) + slide(game)
    expect (place - last).abs() < 0.2
    if phase(game).abs() < 0.2 { expect slide(game) == 0.0 }
    if slide(game) != 0.0 { expect (place - last).sign() == F64(heading(game).step) }
    last = place
    game.advance(50)
  }
}
