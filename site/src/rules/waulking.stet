// The song being sung at the table, a beat at a time: a count-in, the verses, and a closing chorus
// once every stranger has been found. This knows nothing of clocks, keys or whispers.
must only panic explicitly

import ./circle { Circle, can_be_strangers, sure_prints_by }
import ./ring { Player, SeatCount, Way }
import ./song { Song, Swap, Verse, beats_in_bar }

pub const count_in_beats = 4
pub const chorus_beats = 12

// The hush follows the last verse, and `done` follows the chorus.
pub type Part = count_in | verses | hush | chorus | done

// This verse's print has lain under this player's hands, for a thump to bring up.
data Chance { verse_number: Int, player: Player }

pub type Waulking {
  pub readonly song: Song,
  pub readonly circle: Circle,
  pub readonly part: Part = :count_in,
  pub readonly verse: Verse,
  // This counts the verses that have begun, and so the times that the lamp has guttered.
  pub readonly verse_number: Int = 0,
  pub readonly beat: Int = 0,
  // This is the number of the latest verse that the players chose to cut short.
  pub readonly last_cut: Int? = none,
  chances: List<Chance> = [],
}
  claim @circle.seats == @song.seats and 0 <= @verse_number <= @song.verses.size
  claim if @part == :count_in { @verse_number == 0 }
  claim 0 <= @beat < @verse.beats and @verse.beats % 4 == 0
  // Only a tide's verses are cut, and never its last.
  claim if @last_cut is some(number) {
    @song.kind == :tide and 1 <= number <= @verse_number and number < 6
  }
  claim if @song.kind != :tide {
    every print in @circle.prints_so_far() { print.is_sure }
  }
  claim if @part is :verses | :hush {
    // Until a verse is cut, each is sung just as it was composed.
    @song.verses.get(@verse_number - 1) is some(composed)
      and @verse
        == if @last_cut is none { composed } else { composed.setting_off(@verse.way_after(0)) }
  } else {
    @verse.lap == :sunwise and @verse.opening.is_empty() and @verse.swaps.is_empty()
  }
  claim @circle.hidden_count() + @circle.named.size == if @song.kind == :tide { 3 } else { 1 }
  // Each verse has had its print, while there's anyone to leave one.
  claim @circle.prints_so_far().size == @verse_number or @circle.hidden_count() == 0
  claim if @part == :verses { @verse.goes_right_round(@song.seats) }
  // Each hidden stranger's sure print has reached each player, or will before its verse is over.
  claim if @part is :verses | :hush {
    every index, print in @circle.prints_so_far() {
      every player: Player {
        if print.is_sure and @circle.is_hidden(print.maker) {
          @chances.has(Chance { verse_number: index + 1, player })
            or (@part == :verses
              and index + 1 == @verse_number
              and is_coming(@circle, @verse, @beat, @verse_end(), player))
        }
      }
    }
  }
  // So the song can't run out until each stranger who's still hidden has had a print under each
  // player's hands in two different verses, or in all four of an ordinary night's.
  claim if @part == :hush {
    @verse_number == @song.verses.size and every sitter in @circle.turns() {
      sure_prints_by(sitter, @circle.prints_so_far()) >= if @song.kind == :tide { 2 } else { 4 }
    }
  }

spec fn passes_between(from: Int, to: Int, way: Way, seats: SeatCount) -> Int {
  ahead = if way == :sunwise { to - from } else { from - to }
  if ahead < 0 { ahead + seats } else { ahead }
}

// Whether the verse's lap will bring the print to this player before the beat `end`.
spec fn is_coming(circle: Circle, verse: Verse, beat: Int, end: Int, player: Player) -> Bool {
  print = circle.print_seat() else return false
  passes = passes_between(print, player.seat(circle.seats), verse.lap, circle.seats)
  lap_end = verse.opening.size + circle.seats
  passes > 0
    and if beat < verse.opening.size { lap_end <= end } else { beat + passes < min(lap_end, end) }
}

pub fn Waulking.new(take song: Song, strangers: [Int]) -> Waulking {
  proved require can_be_strangers(strangers, song.seats) and strangers.size == song.kind.strangers
  claim result.part == :count_in and result.chances.is_empty() and result.last_cut is none

  circle = Circle(song.seats, strangers)
  Waulking { song, circle, verse: Verse { beats: count_in_beats, lap: :sunwise } }
}

pub fn Waulking.is_over(self) -> Bool { @part is :hush | :done }

// Which way the cloth goes after this beat's thump.
pub fn Waulking.way(self) -> Way { @verse.way_after(@beat) }

// Which way it came.
pub fn Waulking.last_way(self) -> Way { @verse.way_after(max(@beat - 1, 0)) }

pub fn Waulking.is_turning(self) -> Bool { @way() != @last_way() }

pub fn Waulking.swap(self) -> Swap? { @verse.swap_on(@beat) }

// On the beat in which two guests change places, neither has got to their new seat yet.
pub fn Waulking.is_changing(self, seat: Int) -> Bool {
  claim if result { @part == :verses and @swap() is not none }

  not @is_over() and @swap() is some(swap) and (seat == swap.first or seat == swap.second)
}

pub fn Waulking.is_guttering(self) -> Bool { @part == :verses and @beat == 0 }

pub fn Waulking.is_cut(self) -> Bool { @part == :verses and @last_cut == @verse_number }

fn Waulking.bar_end(self) -> Int { (@beat / beats_in_bar + 1) * beats_in_bar }

// How many of this verse's beats will have been sung when it ends.
pub fn Waulking.verse_end(self) -> Int {
  if @is_cut() { @bar_end() } else { @verse.beats }
}

pub fn Waulking.passes_to_fourth_end(self) -> Int {
  require @verse_number <= 4

  @verse_end() - @beat + @song.beats_to_fourth_end(@verse_number)
}

// A print can't get to both players in the bars that have a turn, so only the lap is followed.
fn Waulking.reaches_by_bar_end(self, player: Player) -> Bool {
  if @chances.has(Chance { verse_number: @verse_number, player }) { return true }
  print = @circle.print_seat() else return false
  passes = ((player.seat(@song.seats) - print) * @verse.lap.step).floor_mod(@song.seats)
  @beat >= @verse.opening.size and 0 < passes < @bar_end() - @beat
}

fn Waulking.has_verse_to_cut(self) -> Bool {
  @song.kind == :tide and @part == :verses and @verse_number < @song.verses.size
}

// Whether a cut would leave every hidden stranger enough prints, wherever the latest one lies. It
// would if that print can be spared, or if the cloth will have gone right round.
pub fn Waulking.can_cut_without_looking(self) -> Bool {
  @has_verse_to_cut()
    and (@circle.can_spare_print() or @bar_end() >= @verse.opening.size + @song.seats)
}

// It also would if the print, from where it lies, will have reached both players.
pub fn Waulking.can_cut_verse(self) -> Bool {
  @can_cut_without_looking()
    or (@has_verse_to_cut() and Player.all.all(player => @reaches_by_bar_end(player)))
}

// The song stays just where it is, and so does all that's on the table.
pub spec fn Waulking.has_cut_verse(self, before: Waulking) -> Bool {
  @is_cut()
    and @circle.has_same_table(before.circle)
    and identical(self, Waulking { ..before, circle: @circle, last_cut: @last_cut })
}

// Has the verse end with the bar that's being sung.
pub fn Waulking.cut_verse(edit self) {
  proved require @can_cut_verse()
  claim @has_cut_verse(old self)

  if @circle.can_spare_print() { @circle.spare_print() }
  @last_cut = @verse_number
}

// Passes the cloth, and begins the next beat.
pub fn Waulking.pass(edit self) {
  require not @is_over()
  claim (@circle.travel - old @circle.travel).abs() == 1
  claim @circle.passes_made == old @circle.passes_made + 1

  // The cloth goes the way that the players were shown, and never turns without a call.
  claim @circle.travel == old @circle.travel + old @way().step
  claim if not @is_over() {
    @last_way() == old @way() and @is_turning() == (@way() != old @way())
  }

  // A verse runs to its last beat unless it's been cut, and then to the end of the bar.
  claim @last_cut == old @last_cut and @song == old @song
  claim if old @part == :verses {
    is_last = if old @is_cut() { old @beat % 4 == 3 } else { old @beat + 1 == old @verse.beats }
    if not is_last {
      @part == :verses and @beat == old @beat + 1 and @verse == old @verse
    } else if old @verse_number < @song.verses.size {
      @is_guttering() and not @is_cut() and @way() == old @way()
    } else {
      @part == :hush
    }
  }

  claim if old @part is :count_in | :verses and old @verse_number <= 4 {
    old @passes_to_fourth_end() - 1
      == if @verse_number <= 4 and @part != :hush { @passes_to_fourth_end() } else { 0 }
  }

  // A print is left as each verse begins, when the lamp gutters. Otherwise it goes with the cloth.
  claim @verse_number == old @verse_number + if @is_guttering() { 1 } else { 0 }
  claim if @is_guttering() {
    @circle.has_new_print(old @circle)
  } else {
    @circle.has_carried_print(old @circle, old @way())
  }

  // Nobody moves unless the players are told, and the strangers are the same ones all night.
  claim if not @is_over() and @swap() is some(swap) {
    @circle.has_swapped(old @circle, swap.first, swap.second)
  } else {
    @circle.sitters == old @circle.sitters
  }

  claim @circle.has_same_strangers(old @circle) and @circle.named == old @circle.named
  claim every chance: Chance {
    is_now = @part == :verses
      and chance.verse_number == @verse_number
      and @circle.has_print_at(chance.player.seat(@song.seats))
    @chances.has(chance) == ((old @chances).has(chance) or is_now)
  }

  (way, end) = (@way(), @verse_end())
  @circle.pass(way)
  if @beat + 1 < end {
    @beat += 1
    if @verse.swap_on(@beat) is some(swap) { @circle.change_seats(swap.first, swap.second) }
  } else if @part == :chorus {
    @part = :done
  } else if @song.verses.get(@verse_number) is some(verse) {
    // A cut may have taken out a turn, and the cloth mustn't make up for it in the dark.
    @verse = verse.setting_off(way)
    @part = :verses
    @verse_number += 1
    @beat = 0
    @circle.gutter()
  } else {
    @part = :hush
  }

  if @part != :verses { return }
  if @circle.has_print_at(Player.left.seat(@song.seats)) {
    @chances.push(Chance { verse_number: @verse_number, player: :left })
  }

  if @circle.has_print_at(Player.right.seat(@song.seats)) {
    @chances.push(Chance { verse_number: @verse_number, player: :right })
  }
}

pub spec fn Waulking.is_same_beat(self, other: Waulking) -> Bool {
  identical(self, Waulking { ..other, circle: @circle })
}

pub fn Waulking.unmask(edit self, sitter: Int) {
  proved require @circle.is_hidden(sitter)
  claim @is_same_beat(old self) and @circle.has_unmasked(old @circle, sitter)

  @circle.unmask(sitter)
}

// Skips any verses that are left, since there's nothing more to count.
pub fn Waulking.begin_chorus(edit self) {
  @part = :chorus
  @verse = Verse { beats: chorus_beats, lap: :sunwise }
  @beat = 0
}
