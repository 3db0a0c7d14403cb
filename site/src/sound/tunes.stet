// Six wordless tunes, made up for this page.
import ../rules/night { Night }
import ../rules/waulking { Waulking }

// Each is a bar of four beats, and each word is one beat. A digit is a step of the scale, with 3 as
// the home note, and a dash holds the note before it.
data Tune { home: Int, scale: List<Int>, call: Str, answer: Str, refrain: Str }

// These are five-note scales, in semitones from the home note.
const bright: List<Int> = [-8, -5, -3, 0, 2, 4, 7, 9, 12, 14]
const open: List<Int> = [-7, -5, -2, 0, 2, 5, 7, 10, 12, 14]
const dark: List<Int> = [-7, -5, -2, 0, 3, 5, 7, 10, 12, 15]

table tune_for(night: Night) -> Tune {
  :monday    => Tune { home: 62, scale: dark, call: "6--- 6-54 5-67 6---", answer: "8-76 7-65 6-54 5---", refrain: "3-45 6-5- 4-32 3---" }
  :tuesday   => Tune { home: 62, scale: bright, call: "7--- 6567 8-76 5-6-", answer: "8878 6-56 7653 4---", refrain: "3356 7-6- 5342 3-3-" }
  :wednesday => Tune { home: 64, scale: open, call: "6----- 5-67-6 5-43-4 6--5--", answer: "5----6 4-34-5 6-76-5 6-----", refrain: "8-76-5 6--3-4 5-42-2 3-----" }
  :thursday  => Tune { home: 60, scale: bright, call: "8--- 76-- 56-7 65--", answer: "67-- 89-8 76-5 6---", refrain: "35-- 65-3 24-2 3---" }
  :friday    => Tune { home: 59, scale: dark, call: "8----- 7--6-7 8--9-8 6-----", answer: "7--8-7 6--4-5 6--7-6 5-----", refrain: "4--5-6 8--7-6 5--4-2 3-----" }
  :saturday  => Tune { home: 62, scale: open, call: "8--- 8-76 7-89 8-6-", answer: "9-87 8-76 7-65 6---", refrain: "3-45 6-8- 7-65 3-3-" }
}

// `start` and `length` are shares of a beat, and `pitch` is a MIDI note number.
pub data Note { start: F64, length: F64, pitch: Int }

// When the lamp gutters the islanders catch their breath, and the voice too many is heard alone.
pub type Singers = leader | everyone | stranger

// What's sung from one thump to the next.
pub data Phrase { singers: Singers, notes: List<Note> }

pub fn phrase_for(night: Night, waulking: Waulking) -> Phrase {
  tune = tune_for(night)
  bars_left = (waulking.verse.beats - 1 - waulking.beat) / 4
  is_call = waulking.beat < 4 and waulking.part != :count_in
  is_refrain = not is_call and bars_left % 2 == 0
  bar = if is_call { tune.call } else if is_refrain { tune.refrain } else { tune.answer }
  singers: Singers = match waulking.part {
    :verses if waulking.is_guttering() => :stranger
    :verses if is_refrain => :everyone
    :chorus => :everyone
    else => :leader
  }

  Phrase { singers, notes: read_beat(tune, bar.words().list()[waulking.beat % 4]) }
}

fn read_beat(tune: Tune, word: Str) -> List<Note> {
  slot = 1.0 / F64(word.size)
  var notes = List<Note>()
  for index, mark in word.bytes {
    if mark.to_digit(10) is some(step) {
      notes.push(Note {
        start: F64(index) * slot,
        length: slot,
        pitch: tune.home + tune.scale[step],
      })
    } else {
      notes[notes.size - 1].length += slot
    }
  }

  notes
}

expect read_beat(tune_for(:monday), "3-46").map(note => (note.start, note.length, note.pitch))
  == [(0.0, 0.5, 62), (0.5, 0.25, 65), (0.75, 0.25, 69)]

test "every bar has four beats, and a note on each thump" {
  for tune in Night.all.map(tune_for) {
    for bar in [tune.call, tune.answer, tune.refrain] {
      expect bar.words().list().map(word => read_beat(tune, word)[0].start) == [0.0; 4]
    }
  }
}
