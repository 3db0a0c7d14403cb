// One night, from the first thump until the strangers are named or slip away.
must only panic explicitly

import random { Rng }
import ./circle { Circle, can_be_strangers }
import ./night { Kind, Night }
import ./rhythm { Rhythm, Thump }
import ./ring { Player, Way, is_neighbour_seat, neighbour_seats }
import ./song { compose }
import ./waulking { Part }
import ./whispers { Whispers }

// There's only so much water in the child's jar.
pub const washes_a_night = 2

// The song is held while a wash is looked at, whether it's `mistaken`, has `met` a visitor while
// others are still hidden, or has `met_all` of them.
pub type Stage = waiting | playing | mistaken | met | met_all | won | lost

// On a tide, the same three things earn pearls.
pub type Shell = named | first_wash | kept_time

pub type Game {
  pub readonly stage: Stage = :waiting,
  pub readonly rhythm: Rhythm,
  pub readonly whispers: Whispers,
  // These are the sitters who were named by mistake.
  pub readonly cleared: List<Int> = [],
}
  // A wash never clears a stranger. Circle claims that it never unmasks a neighbour.
  claim every sitter in @cleared { not @rhythm.waulking.circle.is_stranger(sitter) }
  // Finding every stranger is the only way to win.
  claim (@stage is :met_all | :won or @rhythm.waulking.part is :chorus | :done)
    == (@rhythm.waulking.circle.hidden_count() == 0)
  claim if @stage is :met | :met_all { @rhythm.waulking.part is :verses | :hush }
  // Once the chorus is over, the night is won.
  claim (@stage == :won) == (@rhythm.waulking.part == :done)
  // Wasting both of the night's washes is the only way to lose.
  claim (@stage == :lost) == (@cleared.size == 2) and @cleared.size <= 2
  claim @whispers.seats == @rhythm.night.seats
  // No seat is named while it could mean either of two guests, so no wash goes over the wrong one.
  claim every player: Player {
    if @whispers.named_by(player) is some(seat) { not @rhythm.waulking.is_changing(seat) }
  }

pub fn Game.new(night: Night, seed: Int, kind: Kind = :ordinary) -> Game {
  claim result.kind() == kind
  claim result.night() == night and result.stage == :waiting and result.washes_left() == 2
  claim every player: Player { result.whispers.named_by(player) is none }

  var rng = random.new(seed)
  song = compose(night, edit rng, kind: kind)
  strangers = choose_strangers(night, kind, edit rng)
  Game { rhythm: Rhythm(night, song, strangers), whispers: Whispers(night.seats) }
}

fn choose_strangers(night: Night, kind: Kind, edit rng: Rng) -> List<Int> {
  claim result.size == kind.strangers and can_be_strangers(result, night.seats)

  var strangers = List<Int>()
  for _ in 0..kind.strangers {
    others = neighbour_seats(night.seats).filter(seat => not strangers.has(seat))
    strangers.push(rng.choice(others) else panic("a table has neighbours"))
  }

  strangers
}

pub fn Game.night(self) -> Night { @rhythm.night }
pub fn Game.kind(self) -> Kind { @rhythm.waulking.song.kind }
pub fn Game.part(self) -> Part { @rhythm.waulking.part }
pub fn Game.circle(self) -> read Circle { @rhythm.waulking.circle }
pub fn Game.is_singing(self) -> Bool { @stage == :playing and not @rhythm.waulking.is_over() }
pub fn Game.is_changing(self, seat: Int) -> Bool { @rhythm.waulking.is_changing(seat) }

pub fn Game.has_named_all(self) -> Bool {
  claim result == every sitter: Int { not @circle().is_hidden(sitter) }

  @circle().hidden_count() == 0
}

// On a tide, finding a stranger uses no water.
pub fn Game.washes_left(self) -> Int {
  washes_a_night - @cleared.size - if @kind() == :tide { 0 } else { @circle().named.size }
}

// The strangers who've been named, and then the rest once the night is lost.
pub fn Game.known_strangers(self) -> List<Int> {
  claim if @stage != :lost { result == @circle().named }
  claim every sitter: Int {
    result.has(sitter)
      == (@circle().named.has(sitter) or (@stage == :lost and @circle().is_stranger(sitter)))
  }

  circle = @circle()
  if @stage != :lost { return circle.named }
  circle.named
    + circle.sitters.filter(sitter => circle.is_stranger(sitter) and not circle.named.has(sitter))
}

// Who left the latest print that still counts, once the night is lost.
pub fn Game.known_maker(self) -> Int? {
  claim (result is not none) == (@stage == :lost and not @rhythm.sightings.is_empty())
  claim if result is some(sitter) { @circle().is_hidden(sitter) }

  if @stage == :lost { @rhythm.sightings.last()?.suspect() } else { none }
}

spec fn Game.has_same_washes(self, other: Game) -> Bool {
  @circle().named == other.circle().named and @cleared == other.cleared
}

// Starts the song, or takes it up again after a wash.
pub fn Game.sing(edit self) {
  claim @has_same_washes(old self) and @whispers == old @whispers
  claim identical(@circle(), old @circle())
  claim @stage == if old @stage is :won | :lost { old @stage } else { :playing }
  claim if old @stage == :met_all { @part() == :chorus } else { identical(@rhythm, old @rhythm) }

  if @stage == :met_all { @rhythm.begin_chorus() }
  if @stage is :waiting | :mistaken | :met | :met_all { @stage = :playing }
}

pub fn Game.can_cut_verse(self) -> Bool {
  spec is_met_in_time =
    @kind() == :tide and @stage == :met and @part() == :verses and @rhythm.waulking.verse_number < 6
  claim if result { is_met_in_time and not @has_named_all() }

  // It's never held back once the verse's print has dried.
  claim if is_met_in_time and @circle().dried_by() is not none { result }

  @stage == :met and @rhythm.can_cut_verse()
}

// Once the song is taken up again, this verse will end with the bar that's being sung.
pub fn Game.cut_verse(edit self) {
  claim identical(self, Game { ..old self, rhythm: @rhythm })
  claim if old @can_cut_verse() {
    @rhythm.has_cut_verse(old @rhythm)
  } else {
    identical(self, old self)
  }

  // The beats that are cut count neither for nor against keeping time.
  claim every player: Player {
    @rhythm.thumps_due(player) == (old @rhythm).thumps_due(player)
      and @rhythm.thumps_in_time.of(player) == (old @rhythm).thumps_in_time.of(player)
  }

  if @can_cut_verse() { @rhythm.cut_verse() }
}

spec fn advanced(rhythm: Rhythm, time: Size) -> Rhythm {
  var after = rhythm
  after.advance(time)
  after
}

pub fn Game.advance(edit self, time: Size) {
  claim if old @is_singing() {
    identical(@rhythm, advanced(old @rhythm, time))
  } else {
    identical(self, old self)
  }

  claim @has_same_washes(old self)

  // A whisper lasts for just as long as its sitter stays in that seat.
  claim every player: Player {
    @whispers.named_by(player) == match (old @whispers).named_by(player) {
      some(seat) if @is_changing(seat) => none
      some(seat) if @circle().sitters[seat] == (old @circle().sitters)[seat] => some(seat)
      else => none
    }
  }

  if not @is_singing() { return }
  sitters_before = @circle().sitters
  @rhythm.advance(time)
  if @rhythm.waulking.part == :done { @stage = :won }

  // A whisper was meant for whoever sat there, so it mustn't pass to the next one in the chair.
  waulking = @rhythm.waulking
  for seat, sitter in sitters_before {
    invariant every player: Player {
      @whispers.named_by(player) == match (old @whispers).named_by(player) {
        some(named) if named < seat and waulking.is_changing(named) => none
        some(named) if named >= seat or waulking.circle.sitters[named] == sitters_before[named] =>
          some(named)
        else => none
      }
    }

    if waulking.circle.sitters[seat] != sitter or waulking.is_changing(seat) {
      @whispers.forget(seat)
    }
  }
}

spec fn thumped(rhythm: Rhythm, player: Player, ago: Size) -> (Rhythm, Thump) {
  var after = rhythm
  thump = after.thump(player, ago: ago)
  (after, thump)
}

pub fn Game.thump(edit self, player: Player, ago: Size = 0) -> Thump {
  claim identical(self, Game { ..old self, rhythm: @rhythm })
  claim (@rhythm, result)
    == if @stage == :playing {
      thumped(old @rhythm, player, ago)
    } else {
      (old @rhythm, Thump.ignored)
    }

  if @stage == :playing { @rhythm.thump(player, ago: ago) } else { :ignored }
}

// Nobody is named without a print to go by, unless the song has ended and there'll be no more.
pub fn Game.can_whisper(self) -> Bool {
  // The players are never left with neither a song to thump to nor a chance to whisper.
  claim if @stage == :playing and not @is_singing() { result }
  claim if @stage == :playing and not @has_named_all() and not @rhythm.sightings.is_empty() {
    result
  }

  claim if result { @stage == :playing and not @has_named_all() }
  claim if result { @part() == :hush or not @rhythm.sightings.is_empty() }

  has_evidence = @part() == :verses and not @rhythm.sightings.is_empty()
  @stage == :playing and (has_evidence or @part() == :hush)
}

pub fn Game.point(edit self, player: Player, way: Way) {
  // Pointing names nobody, and moves only that player's finger.
  claim identical(self, Game { ..old self, whispers: @whispers })
  claim if @can_whisper() {
    @whispers.named_by(player) is none
      and @whispers.finger(player).seat
        == (old @whispers.finger(player).seat + way.step).floor_mod(@night().seats)
      and @whispers.finger(player.partner()) == old @whispers.finger(player.partner())
  } else {
    @whispers == old @whispers
  }

  if @can_whisper() { @whispers.point(player, way) }
}

pub fn Game.has_washed(self, sitter: Int) -> Bool {
  @cleared.has(sitter) or @circle().named.has(sitter)
}

pub fn Game.whisper(edit self, player: Player) {
  spec seat = old @whispers.finger(player).seat

  // It takes both players to name a seat, and the wash goes over whoever is sitting in it.
  claim if not @has_same_washes(old self) {
    old @whispers.named_by(player.partner()) == seat
      and if @circle().is_stranger(@circle().sitters[seat]) {
        @circle().named == old @circle().named + [@circle().sitters[seat]]
          and @cleared == old @cleared
      } else {
        @cleared == old @cleared + [@circle().sitters[seat]]
          and @circle().named == old @circle().named
      }
  }

  // A whisper is always heard, unless it's of a player, of someone who's been washed, or of a
  // seat that's changing on this beat.
  claim if old @can_whisper()
      and is_neighbour_seat(seat, @night().seats)
      and not @is_changing(seat)
      and @has_same_washes(old self) {
    @whispers.named_by(player) == seat or @has_washed(@circle().sitters[seat])
  }

  // No guess is free, and nobody is washed twice.
  claim (not @has_same_washes(old self))
    == (old @can_whisper()
      and old @whispers.would_agree(player)
      and not (old self).has_washed(@circle().sitters[seat]))

  // When they both name a hidden stranger's seat, that stranger is found.
  claim if old @can_whisper()
      and old @whispers.would_agree(player)
      and (old @circle()).is_hidden(@circle().sitters[seat]) {
    @stage == if @has_named_all() { :met_all } else { :met }
  }

  // The song stays where it was, and only a stranger who's found has their prints forgotten.
  claim if @circle().named == old @circle().named {
    identical(@rhythm, old @rhythm)
  } else {
    @rhythm.has_unmasked(old @rhythm, @circle().sitters[seat])
  }

  // Nobody whispers for the other player, or out of turn, and a wash uses up both whispers.
  claim if not old @can_whisper() { identical(self, old self) }
  claim if @has_same_washes(old self) {
    @stage == old @stage
      and @whispers.named_by(player.partner()) == old @whispers.named_by(player.partner())
      and (@whispers.named_by(player) is none or @whispers.named_by(player) == seat)
  } else {
    is_free = @kind() == :tide and @cleared == old @cleared
    @washes_left() == old @washes_left() - (if is_free { 0 } else { 1 })
      and every either: Player { @whispers.named_by(either) is none }
  }

  if not @can_whisper() { return }
  pointed_at = @whispers.finger(player).seat
  sitter = @circle().sitters[pointed_at]
  if @has_washed(sitter) or @is_changing(pointed_at) { return }
  @whispers.whisper(player)
  if @whispers.agreed_seat() is none { return }

  @whispers = Whispers(@night().seats)
  if @circle().is_stranger(sitter) {
    @rhythm.unmask(sitter)
    @stage = if @rhythm.waulking.circle.hidden_count() == 0 { :met_all } else { :met }
  } else {
    @cleared.push(sitter)
    @stage = if @cleared.size < washes_a_night { :mistaken } else { :lost }
  }
}

pub fn Game.has_earned(self, shell: Shell) -> Bool {
  // Naming the last stranger earns its shells at once. Only keeping time waits for the chorus's
  // end.
  claim if shell == :named { result == @has_named_all() }
  claim if shell == :first_wash {
    result == (@has_named_all() and @washes_left() == if @kind() == :tide { 2 } else { 1 })
  }

  claim if shell == :kept_time and result { @part() == :done }

  // On a tide, neither player can carry the other.
  claim if shell == :kept_time and @kind() == :tide {
    result
      == (@stage == :won and every player: Player {
        3 * @rhythm.thumps_in_time.of(player) >= 2 * @rhythm.thumps_due(player)
      })
  }

  if not @has_named_all() { return false }
  match shell {
    :named => true
    :first_wash => @cleared.is_empty()
    :kept_time => @stage == :won and @has_kept_time()
  }
}

fn Game.has_kept_time(self) -> Bool {
  landed = @rhythm.thumps_in_time
  match @kind() {
    :ordinary => 3 * landed.total() >= 2 * @thumps_due()
    :tide => 3 * landed.left >= 2 * @rhythm.thumps_due(:left)
      and 3 * landed.right >= 2 * @rhythm.thumps_due(:right)
  }
}

pub fn Game.thumps_due(self) -> Int { @rhythm.thumps_due(:left) + @rhythm.thumps_due(:right) }
