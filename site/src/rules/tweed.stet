// How far the work has come, which sets both the length of the tweed and the speed of the song.
must only panic explicitly

import ./night { BeatLength, Night }

const fully_worked = 10_000
const raw_inches = 360
const finished_inches = 280

pub type Tweed { worked: Int = 0, passes_left: Int }
  claim 0 <= @worked <= fully_worked

pub fn Tweed.new(passes: Int) -> Tweed { Tweed { passes_left: passes } }

// Its length, to the nearest inch.
pub fn Tweed.inches(self) -> Int {
  raw_inches - ((raw_inches - finished_inches) * @worked + fully_worked / 2) / fully_worked
}

// Its length as a share of what it was at first.
pub fn Tweed.share(self) -> F64 {
  1.0 - F64((raw_inches - finished_inches) * @worked) / F64(raw_inches * fully_worked)
}

pub fn Tweed.beat_length(self, night: Night) -> BeatLength {
  night.slowest - (night.slowest - night.quickest) * @worked / fully_worked
}

// It'll be done after just this many passes, or is already if that's none.
pub spec fn Tweed.is_done_in(self, passes: Int) -> Bool {
  if passes > 0 { @passes_left == passes } else { @worked == fully_worked }
}

// Each pass does an equal share of the work that's left.
pub fn Tweed.pass(edit self) {
  claim @inches() <= old @inches()
  claim every night: Night { @beat_length(night) <= (old self).beat_length(night) }
  claim if old @passes_left == 1 { @inches() == finished_inches }
  claim every passes: Int {
    if (old self).is_done_in(passes) { @is_done_in(passes - 1) }
  }

  if @passes_left <= 0 { return }
  @worked += (fully_worked - @worked) / @passes_left
  @passes_left -= 1
}

pub fn Tweed.finish_in(edit self, passes: Int) { @passes_left = passes }

test "the tweed shrinks and the song quickens in even steps" {
  var tweed = Tweed(4), steps = List<(Int, Int)>()
  for _ in 0..=5 {
    steps.push((tweed.inches(), tweed.beat_length(:tuesday)))
    tweed.pass()
  }

  expect steps == [(360, 1100), (340, 1000), (320, 900), (300, 800), (280, 700), (280, 700)]
}
