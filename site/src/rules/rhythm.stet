// The waulking set to a clock, with the players' thumps judged against it. Times are in
// milliseconds. The thump falls in the middle of each beat, and the cloth is passed as one beat
// becomes the next.
import ./circle { Sighting }
import ./night { Night }
import ./ring { Player }
import ./song { Song }
import ./tweed { Tweed }
import ./waulking { Waulking, chorus_beats, count_in_beats }

// A thump is in time if it's no further than this from the middle of the beat.
const leeway = 170

pub type Thump = early | late | in_time | raised_print | ignored

pub type Rhythm {
  pub readonly night: Night,
  pub readonly waulking: Waulking,
  pub readonly tweed: Tweed,
  pub readonly beats_sung: Int = 0,
  pub readonly thumps_in_time: Int = 0,
  pub readonly sightings: List<Sighting> = [],
  last_sighting_verse: Int = 0,
  into_beat: Int = 0,
  have_thumped: List<Player> = [],
}
  claim @waulking.song.seats == @night.seats
  // No print that comes up ever points at an innocent neighbour.
  claim every sighting in @sightings { @waulking.circle.is_stranger(sighting.suspect()) }

pub fn Rhythm.new(night: Night, take song: Song, stranger_seat: Int) -> Rhythm {
  require song.seats == night.seats

  tweed = Tweed(count_in_beats + song.beats() + chorus_beats)
  Rhythm { night, tweed, waulking: Waulking(song, stranger_seat) }
}

pub fn Rhythm.beat_length(self) -> Int { @tweed.beat_length(@night) }

// This is negative until this beat's thump is due.
pub fn Rhythm.since_thump(self) -> Int { @into_beat - @beat_length() / 2 }

pub fn Rhythm.is_thump_due(self) -> Bool { @since_thump().abs() <= leeway }

// The latest print to come up, unless the lamp has guttered since.
pub fn Rhythm.fresh_sighting(self) -> Sighting? {
  is_fresh = @waulking.part is :verses | :hush and @last_sighting_verse == @waulking.verse_number
  if is_fresh { @sightings.last() } else { none }
}

pub fn Rhythm.advance(edit self, time: Size) {
  @into_beat += time
  while @into_beat >= @beat_length() and not @waulking.is_over() {
    @into_beat -= @beat_length()
    @waulking.pass()
    @tweed.pass()
    @beats_sung += 1
    @have_thumped = []
  }
}

// Only a player's first thump in each beat counts, so hammering the key brings nothing up. `ago` is
// how long the key press took to arrive.
pub fn Rhythm.thump(edit self, player: Player, ago: Size = 0) -> Thump {
  spec is_fair = (old @since_thump() - ago).abs() <= leeway and not old @have_thumped.has(player)
  spec is_cold = old @waulking.circle.has_print_at(player.seat(@night.seats))
  claim (result == :raised_print) == (is_fair and is_cold and old @waulking.part == :verses)
  claim @sightings.size == old @sightings.size + if result == :raised_print { 1 } else { 0 }

  if @waulking.is_over() or @have_thumped.has(player) { return :ignored }

  // A press that was made before the cloth was passed mustn't use up the new beat.
  if ago > @into_beat { return :ignored }
  @have_thumped.push(player)
  error = @since_thump() - ago
  if error < -leeway { return :early }
  if error > leeway { return :late }
  @thumps_in_time += 1
  if @waulking.part != :verses { return :in_time }
  sighting = @waulking.circle.bring_up(player.seat(@night.seats)) else return :in_time
  @sightings.push(sighting)
  @last_sighting_verse = @waulking.verse_number
  :raised_print
}

pub fn Rhythm.begin_chorus(edit self) {
  // A beat that's cut short still counts as sung, since it may have been thumped.
  if not @waulking.is_over() { @beats_sung += 1 }
  @waulking.begin_chorus()
  @tweed.finish_in(chorus_beats)
  @into_beat = 0
  @have_thumped = []
}
