// Everything that's heard. It's behind a port, so that tests can listen.
import browser
import ../rules/ring { Player }
import ./synth { Swell, Synth, Vowel }
import ./tunes { Phrase, Singers }

pub type Effect = thump(Player) | fumble(Player) | print | point | whisper | wash | turn | chairs

pub port Band {
  // Plays one beat, whose thump is `delay` from now. Both times are in milliseconds.
  sing(phrase: Phrase, delay: Int, beat_length: Int)
  play(effect: Effect)
  hush()
}

// A browser allows sound only after a click or a key press, so this is made for the first sound.
var instrument: Synth? = none

fn ready_synth() -> Synth? {
  if @instrument is none and window.supports("AudioContext") { @instrument = Synth() }
  synth = try @instrument
  if synth.is_asleep() { wake(synth) }
  synth
}

action wake(synth: Synth) {
  restart if running

  await synth.wake()
}

pub data BrowserBand {}

pub BrowserBand is Band {
  fn sing(self, phrase: Phrase, delay: Int, beat_length: Int) {
    synth = ready_synth() else return
    start = synth.time_after(F64(delay) / 1000.0)
    beat = F64(beat_length) / 1000.0
    thud(synth, start, 0.5, 0.0)
    synth.rush(start + 0.3 * beat, 900, 2400, Swell {
      level: 0.09,
      attack: 0.2 * beat,
      length: 0.5 * beat,
    })

    for note in phrase.notes {
      sing_note(synth, phrase.singers, note.pitch, start + note.start * beat, note.length * beat)
    }
  }

  fn play(self, effect: Effect) {
    if ready_synth() is some(synth) { play_effect(synth, effect, synth.time_after(0.0)) }
  }

  fn hush(self) {
    if edit band.instrument is some(synth) { synth.hush() }
  }
}

fn sing_note(synth: Synth, singers: Singers, pitch: Int, start: F64, length: F64) {
  frequency = 440.0 * (F64(pitch - 69) / 12.0).exp2()
  vowel = Vowel.all[pitch % Vowel.all.size]
  swell = Swell { level: 0.15, attack: 0.045, hold: 0.8 * length, length: length + 0.16 }

  // The voice too many is always there: high, a little late, and sinking flat.
  level = if singers == :stranger { 0.13 } else { 0.018 }
  synth.tone(start + 0.04, frequency * 2.01, frequency * 1.97, Swell { ..swell, level })
  if singers == :stranger { return }

  synth.voice(start, frequency, vowel, swell)
  if singers == :everyone {
    synth.voice(start + 0.015, frequency * 1.004, vowel, Swell { ..swell, level: 0.08, pan: 0.5 })
    synth.voice(start + 0.025, frequency / 2.0, vowel, Swell { ..swell, level: 0.11, pan: -0.5 })
  }
}

// Wet wool on a wooden table.
fn thud(synth: Synth, start: F64, level: F64, pan: F64) {
  synth.tone(start, 150, 45, Swell { level, length: 0.24, pan })
  synth.rush(start, 700, 220, Swell { level: 1.4 * level, length: 0.12, pan })
}

fn side_of(player: Player) -> F64 {
  if player == :left { -0.6 } else { 0.6 }
}

fn play_effect(synth: Synth, effect: Effect, now: F64) {
  match effect {
    :thump(player) => thud(synth, now, 0.35, side_of(player))
    :fumble(player) =>
      synth.rush(now, 1800, 900, Swell { level: 0.25, length: 0.08, pan: side_of(player) })
    :print => {
      for index, frequency in [2349.0, 1760.0, 1568.0, 1175.0] {
        synth.tone(now + 0.05 * F64(index), frequency, frequency, Swell { level: 0.1, length: 1.1 })
      }
    }
    :point => synth.rush(now, 2600, 2000, Swell { level: 0.12, length: 0.05 })
    :whisper =>
      synth.rush(now, 5000, 6800, Swell { level: 0.13, attack: 0.06, hold: 0.16, length: 0.32 })
    :wash => synth.rush(now, 250, 1900, Swell { level: 0.35, attack: 1.3, hold: 1.8, length: 5.0 })
    // A call is made only once, so holding the song mustn't cut it off.
    :turn => synth.unhushed()
      .voice(now, 587, :ee, Swell { level: 0.2, attack: 0.02, hold: 0.14, length: 0.3 })
    :chairs => synth.unhushed()
      .rush(now, 260, 520, Swell { level: 0.5, attack: 0.05, hold: 0.18, length: 0.3 })
  }
}
