// A night's song, as the rules see it: which way each pass goes, and who changes seats. It's made
// up without knowing who the stranger is, so nothing in it can give them away.
must only panic explicitly

import random { Rng }
import ./night { Kind, Night }
import ./ring { SeatCount, Way, is_neighbour_seat, neighbour_seats }

pub const beats_in_bar = 4
const first_swap_beat = 2
const beats_between_swaps = 4

// The sitters in these two seats change places just before this beat's thump.
pub data Swap { beat: Int, first: Int, second: Int }

// Each beat is a thump and then a pass. A verse opens with any passes that go to and fro, and the
// rest of them all go one way, to carry the cloth on a lap of the table.
pub data Verse { beats: Size, lap: Way, opening: List<Way> = [], swaps: List<Swap> = [] }

pub fn Verse.way_after(self, beat: Int) -> Way { @opening.get(beat) else @lap }

pub fn Verse.swap_on(self, beat: Int) -> Swap? { @swaps.first_where(swap => swap.beat == beat) }

pub fn Verse.goes_right_round(self, seats: SeatCount) -> Bool { @beats >= @opening.size + seats }

// The verse as it was composed, or else with every pass going the other way.
pub fn Verse.setting_off(self, way: Way) -> Verse {
  claim result.way_after(0) == way
  claim result.beats == @beats and result.swaps == @swaps and result.opening.size == @opening.size

  if @way_after(0) == way { return self }
  Verse { ..self, lap: @lap.opposite(), opening: @opening.map(it => it.opposite()) }
}

// Only neighbours change seats, and never in the dark.
pub spec fn Swap.is_fair(self, seats: SeatCount) -> Bool {
  @beat > 0 and is_neighbour_seat(@first, seats) and is_neighbour_seat(@second, seats)
}

// The lamp gutters on the first beat of each verse.
pub type Song {
  pub readonly kind: Kind,
  pub readonly seats: SeatCount,
  pub readonly verses: List<Verse>,
}
  claim @verses.size == if @kind == :tide { 6 } else { 4 }
  claim every verse in @verses { verse.goes_right_round(@seats) and verse.beats % 4 == 0 }
  claim every verse in @verses {
    every swap in verse.swaps { swap.is_fair(@seats) }
  }
  // The cloth never turns in the dark, so each verse sets off the way that it was already going.
  claim every index, verse in @verses { verse.way_after(0) == way_into(@verses, index) }

pub spec fn way_into(verses: [Verse], index: Int) -> Way {
  verses.get(index - 1)?.lap else :sunwise
}

// The beats from the end of this verse to the end of the fourth. The count-in is verse 0.
pub fn Song.beats_to_fourth_end(self, verse_number: Int) -> Int {
  require 0 <= verse_number <= 4

  @verses[verse_number..4].sum(verse => verse.beats)
}

pub fn compose(night: Night, edit rng: Rng, kind: Kind = :ordinary) -> Song {
  claim result.seats == night.seats and result.kind == kind

  var verses = List<Verse>()
  for _ in 0..kind.verses {
    way = verses.last()?.lap else :sunwise
    verses.push(compose_verse(night, way, edit rng))
  }

  Song { kind, seats: night.seats, verses }
}

fn compose_verse(night: Night, first_way: Way, edit rng: Rng) -> Verse {
  claim result.goes_right_round(night.seats) and result.way_after(0) == first_way
  claim result.beats % 4 == 0
  claim every swap in result.swaps { swap.is_fair(night.seats) }

  // The turns come early, while the print is likely to be still on its way to a player.
  var opening = List<Way>(), way = first_way
  for _ in 0..night.turns {
    opening.grow_by(rng.between(2, 3), way)
    way = way.opposite()
  }

  beats = (opening.size + night.seats + 1).ceil_div(beats_in_bar) * beats_in_bar
  Verse { beats, lap: way, opening, swaps: compose_swaps(night, edit rng) }
}

// Nobody moves twice in one verse.
fn compose_swaps(night: Night, edit rng: Rng) -> List<Swap> {
  claim every swap in result { swap.is_fair(night.seats) }

  var seats = neighbour_seats(night.seats)
  rng.shuffle(edit seats)
  List.filled_by(night.swaps, index => Swap {
    beat: first_swap_beat + index * beats_between_swaps,
    first: seats[2 * index],
    second: seats[2 * index + 1],
  })
}
