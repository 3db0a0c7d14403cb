// The waulking set to a clock, with the players' thumps judged against it. Times are in
// milliseconds. The thump falls in the middle of each beat, and the cloth is passed as one beat
// becomes the next.
must only panic explicitly

import ./circle { Sighting, can_be_strangers }
import ./night { Night }
import ./ring { Player }
import ./song { Song }
import ./tweed { Tweed }
import ./waulking { Waulking, chorus_beats, count_in_beats }

// A thump is in time if it's no further than this from the middle of the beat.
const leeway = 170

pub type Thump = early | late | in_time | raised_print | ignored

// A number of thumps for each player.
pub data Tally { left: Size = 0, right: Size = 0 }

pub fn Tally.of(self, player: Player) -> Int {
  if player == :left { @left } else { @right }
}

pub fn Tally.total(self) -> Int { @left + @right }

pub type Rhythm {
  pub readonly night: Night,
  pub readonly waulking: Waulking,
  pub readonly tweed: Tweed,
  pub readonly beats_sung: Size = 0,
  pub readonly thumps_in_time: Tally = Tally {},
  // These are the prints that have come up, and whose makers are still hidden.
  pub readonly sightings: List<Sighting> = [],
  last_sighting_verse: Int = 0,
  into_beat: Size = 0,
  have_thumped: List<Player> = [],
  // These players made or missed their thump in the beat that was left unfinished for the chorus.
  due_in_unfinished_beat: List<Player> = [],
}
  claim @waulking.song.seats == @night.seats
  claim if @waulking.part == :count_in { @sightings.is_empty() }
  // No print that comes up ever points at an innocent neighbour, or at a visitor who's been named.
  claim every sighting in @sightings { @waulking.circle.is_hidden(sighting.suspect()) }
  // The cloth is passed once for each beat that's sung to its end.
  claim @waulking.circle.passes_made == @beats_sung
  // Whichever verses are cut, a tide's cloth is done by the end of the fourth.
  claim if @waulking.song.kind == :tide and @waulking.part is :count_in | :verses | :hush {
    if @waulking.verse_number <= 4 {
      @tweed.is_done_in(@waulking.passes_to_fourth_end())
    } else {
      @tweed.is_done_in(0) and @tweed.inches() == 280 and @beat_length() == @night.quickest
    }
  }
  // A print that's still on show was left at the latest gutter, so it goes with the players' count.
  claim @last_sighting_verse <= @waulking.verse_number
  claim if @last_sighting_verse == @waulking.verse_number and @waulking.circle.dried_by() is none {
    if @sightings.last() is some(sighting) {
      @waulking.circle.is_since_gutter(sighting)
        and @waulking.circle.prints_so_far().last()?.maker == sighting.suspect()
    }
  }

pub fn Rhythm.new(night: Night, take song: Song, strangers: [Int]) -> Rhythm {
  require song.seats == night.seats
  proved require can_be_strangers(strangers, song.seats) and strangers.size == song.kind.strangers

  // A tide's cloth is done as the fourth verse ends, and an ordinary night's as the chorus does.
  last_passes = if song.kind == :tide { 0 } else { chorus_beats }
  tweed = Tweed(count_in_beats + song.beats_to_fourth_end(0) + last_passes)
  Rhythm { night, tweed, waulking: Waulking(song, strangers) }
}

pub fn Rhythm.beat_length(self) -> Int { @tweed.beat_length(@night) }

// This is negative until this beat's thump is due.
pub fn Rhythm.since_thump(self) -> Int {
  // It's due in the middle of the beat.
  claim 0 <= @beat_length() - 2 * (@into_beat - result) <= 1

  // All the time in which a thump counts lies between one pass and the next.
  claim if -170 <= result <= 170 { 0 < @into_beat < @beat_length() }

  @into_beat - @beat_length() / 2
}

pub fn Rhythm.is_thump_due(self) -> Bool {
  claim result == (-170 <= @since_thump() <= 170)

  @since_thump().abs() <= leeway
}

// Each beat calls for a thump from each player.
pub fn Rhythm.thumps_due(self, player: Player) -> Int {
  Int(@beats_sung) + if @due_in_unfinished_beat.has(player) { 1 } else { 0 }
}

// The latest print to come up, unless the lamp has guttered or its maker has been named since.
pub fn Rhythm.fresh_sighting(self) -> Sighting? {
  claim if result is some(sighting) { @waulking.circle.is_since_gutter(sighting) }

  // Going the way back, and following whoever sat there, always leads to a hidden stranger.
  claim if result is some(sighting) {
    (count, way) = sighting.way_back()
    chair = (sighting.seat + count * way.step).floor_mod(sighting.seats)
    @waulking.circle.is_hidden(sighting.sitters_at_gutter[chair])
  }

  has_come_up = @waulking.part is :verses | :hush and @last_sighting_verse == @waulking.verse_number

  // An earlier verse's print mustn't go on show in place of one that has dried.
  if has_come_up and @waulking.circle.dried_by() is none { @sightings.last() } else { none }
}

spec fn Rhythm.is_beat_after(self, before: Rhythm) -> Bool {
  if before.waulking.is_over() { return false }
  var waulking = before.waulking, tweed = before.tweed
  waulking.pass()
  tweed.pass()
  identical(@waulking, waulking)
    and identical(@tweed, tweed)
    and @beats_sung == before.beats_sung + 1
    and @have_thumped.is_empty()
}

pub fn Rhythm.advance(edit self, time: Size) {
  spec overrun = old @into_beat + time - old @beat_length()

  claim terminates

  // Nothing but the clock moves until the beat is over.
  claim if overrun < 0 or old @waulking.is_over() {
    identical(self, Rhythm { ..old self, into_beat: @into_beat })
      and @into_beat == old @into_beat + time
  }

  // Then there's one pass, and each player may thump again. No beat is shorter than 500.
  claim if 0 <= overrun < 500 and not old @waulking.is_over() {
    @is_beat_after(old self) and @into_beat == overrun
  }

  claim @into_beat < @beat_length() or @waulking.is_over()
  claim @sightings == old @sightings and @thumps_in_time == old @thumps_in_time
  claim @waulking.circle.has_same_strangers(old @waulking.circle)
  claim @waulking.circle.named == old @waulking.circle.named
  claim (@waulking.part is :chorus | :done) == (old @waulking.part is :chorus | :done)

  @into_beat = Size.of(@into_beat + time) else panic("no song lasts two million years")
  while @into_beat >= @beat_length() and not @waulking.is_over() {
    invariant if @beats_sung == old @beats_sung {
      identical(self, Rhythm { ..old self, into_beat: @into_beat })
        and @into_beat == old @into_beat + time
    } else {
      overrun >= 0
        and not old @waulking.is_over()
        and (overrun >= 500 or (@is_beat_after(old self) and @into_beat == overrun))
    }

    @into_beat -= @beat_length()
    @waulking.pass()
    @tweed.pass()
    @beats_sung += 1
    @have_thumped = []
  }
}

// Only a player's first thump in each beat counts, so hammering the key is no way to keep time.
// `ago` is how long the key press took to arrive.
pub fn Rhythm.thump(edit self, player: Player, ago: Size = 0) -> Thump {
  spec is_fair = (old @since_thump() - ago).abs() <= 170 and not old @have_thumped.has(player)
  spec is_cold = old @waulking.circle.has_print_at(player.seat(@night.seats))
  claim (result == :raised_print) == (is_fair and is_cold and old @waulking.part == :verses)
  claim @sightings.size == old @sightings.size + if result == :raised_print { 1 } else { 0 }
  claim if result == :raised_print {
    @fresh_sighting() == @waulking.circle.bring_up(player.seat(@night.seats))
  } else {
    @sightings == old @sightings and @fresh_sighting() == old @fresh_sighting()
  }

  spec counts = is_fair and not old @waulking.is_over()
  claim (result is :in_time | :raised_print) == counts
  claim @thumps_in_time.of(player) == old @thumps_in_time.of(player) + if counts { 1 } else { 0 }
  claim @thumps_in_time.of(player.partner()) == old @thumps_in_time.of(player.partner())

  // A thump uses up the beat that it was made in, for that player alone, and moves nothing.
  claim @have_thumped.has(player)
    == (old @have_thumped.has(player) or (ago <= @into_beat and not @waulking.is_over()))
  claim @have_thumped.has(player.partner()) == old @have_thumped.has(player.partner())
  claim identical(@waulking, old @waulking)
    and @tweed == old @tweed
    and @into_beat == old @into_beat

  if @waulking.is_over() or @have_thumped.has(player) { return :ignored }

  // A press that was made before the cloth was passed mustn't use up the new beat.
  if ago > @into_beat { return :ignored }
  @have_thumped.push(player)
  error = @since_thump() - ago
  if error < -leeway { return :early }
  if error > leeway { return :late }
  if player == :left { @thumps_in_time.left += 1 } else { @thumps_in_time.right += 1 }
  if @waulking.part != :verses { return :in_time }
  sighting = @waulking.circle.bring_up(player.seat(@night.seats)) else return :in_time
  @sightings.push(sighting)
  @last_sighting_verse = @waulking.verse_number
  :raised_print
}

// Only this stranger's prints are forgotten, and the song stays just where it is.
pub spec fn Rhythm.has_unmasked(self, before: Rhythm, sitter: Int) -> Bool {
  circle = @waulking.circle
  circle.has_unmasked(before.waulking.circle, sitter)
    and @sightings == before.sightings.filter(sighting => sighting.suspect() != sitter)
    and @fresh_sighting()
      == (if before.fresh_sighting()?.suspect() == sitter { none } else { before.fresh_sighting() })
    and @waulking.is_same_beat(before.waulking)
    and identical(self, Rhythm { ..before, waulking: @waulking, sightings: @sightings })
}

pub fn Rhythm.unmask(edit self, sitter: Int) {
  proved require @waulking.circle.is_hidden(sitter) and @waulking.part is :verses | :hush
  claim @has_unmasked(old self, sitter)

  spec latest = @sightings.last()
  @sightings.retain(sighting => sighting.suspect() != sitter)
  prove if latest?.suspect() != sitter { @sightings.last() == latest }
  @waulking.unmask(sitter)
}

// The players see the answer, so it mustn't give away a print that isn't on show.
pub fn Rhythm.can_cut_verse(self) -> Bool {
  if @fresh_sighting() is none {
    @waulking.can_cut_without_looking()
  } else {
    @waulking.can_cut_verse()
  }
}

// The clock, the tweed and the tally of thumps stay as they were.
pub spec fn Rhythm.has_cut_verse(self, before: Rhythm) -> Bool {
  @waulking.has_cut_verse(before.waulking)
    and identical(self, Rhythm { ..before, waulking: @waulking, tweed: @tweed })
    and @tweed.inches() == before.tweed.inches()
    and @beat_length() == before.beat_length()
}

pub fn Rhythm.cut_verse(edit self) {
  proved require @can_cut_verse()
  claim @has_cut_verse(old self)

  @waulking.cut_verse()
  if @waulking.verse_number <= 4 { @tweed.finish_in(@waulking.passes_to_fourth_end()) }
}

pub fn Rhythm.begin_chorus(edit self) {
  proved require @waulking.part is :verses | :hush
  claim @waulking.part == :chorus and identical(@waulking.circle, old @waulking.circle)

  has_gone_by = not @waulking.is_over() and @since_thump() > leeway
  @due_in_unfinished_beat = if has_gone_by { [:left, :right] } else { @have_thumped }
  @waulking.begin_chorus()
  @tweed.finish_in(chorus_beats)
  @into_beat = 0
  @have_thumped = []
}
