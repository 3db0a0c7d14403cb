// Keeps the band in step with the game.
import ../progress
import ../rules/game { Game }
import ./band { Band, Effect }
import ./tunes { phrase_for }

var last_cued_beat: Int? = none

// A beat begins well before its thump, which leaves time to set the sound going exactly.
pub fn cue(game: Game) {
  rhythm = game.rhythm
  if @last_cued_beat == rhythm.beats_sung or rhythm.since_thump() > 0 { return }
  @last_cued_beat = rhythm.beats_sung
  if progress.is_muted { return }
  Band.sing(phrase_for(game.night(), rhythm.waulking), -rhythm.since_thump(), rhythm.beat_length())
}

// A beat is cued again if it was held, but its calls are made only as it begins.
pub fn begin_beat(game: Game) {
  if game.rhythm.waulking.is_turning() { play(:turn) }
  if game.rhythm.waulking.swap() is not none { play(:chairs) }
}

pub fn play(effect: Effect) {
  if not progress.is_muted { Band.play(effect) }
}

pub fn stop() {
  @last_cued_beat = none
  Band.hush()
}
