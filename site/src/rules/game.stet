// One night, from the first thump until the stranger is named or slips away.
must only panic explicitly

import random
import ./circle { Circle }
import ./night { Kind, Night }
import ./rhythm { Rhythm, Thump }
import ./ring { Player, Way, is_neighbour_seat, neighbour_seats }
import ./song { compose }
import ./waulking { Part }
import ./whispers { Whispers }

// There's only so much water in the child's jar.
pub const washes_a_night = 2

// The song is held while a wash is looked at, whether it's `mistaken` or has `unmasked` the
// stranger.
pub type Stage = waiting | playing | mistaken | unmasked | won | lost

pub type Shell = named | first_wash | kept_time

pub type Game {
  pub readonly stage: Stage = :waiting,
  pub readonly rhythm: Rhythm,
  pub readonly whispers: Whispers,
  // These are the sitters who were named by mistake.
  pub readonly cleared: List<Int> = [],
  pub readonly found: Int? = none,
}
  // A wash never lies, about a neighbour or about the stranger.
  claim every sitter in @cleared { not @rhythm.waulking.circle.is_stranger(sitter) }
  claim if @found is some(sitter) { @rhythm.waulking.circle.is_stranger(sitter) }
  // Finding the stranger is the only way to win, and running out of water the only way to lose.
  claim (@stage is :unmasked | :won or @rhythm.waulking.part is :chorus | :done)
    == (@found is not none)
  claim if @stage == :unmasked { @rhythm.waulking.part is :verses | :hush }
  claim (@stage == :lost) == (@cleared.size >= washes_a_night)
  // Once the chorus is over, the night is won.
  claim (@stage == :won) == (@rhythm.waulking.part == :done)
  // There are two washes a night.
  claim (@stage == :lost) == (@cleared.size == 2) and @cleared.size <= 2
  claim @whispers.seats == @rhythm.night.seats
  // No seat is named while it could mean either of two guests, so no wash goes over the wrong one.
  claim every player: Player {
    if @whispers.named_by(player) is some(seat) { not @rhythm.waulking.is_changing(seat) }
  }

pub fn Game.new(night: Night, seed: Int, kind: Kind = :ordinary) -> Game {
  claim result.kind() == kind
  claim result.night() == night and result.stage == :waiting and result.washes_left() == 2
  claim every player: Player { result.whispers.named_by(player) is none }

  var rng = random.new(seed)
  song = compose(night, edit rng, kind: kind)
  stranger_seat = rng.choice(neighbour_seats(night.seats)) else panic("a table has neighbours")
  Game { rhythm: Rhythm(night, song, stranger_seat), whispers: Whispers(night.seats) }
}

pub fn Game.night(self) -> Night { @rhythm.night }
pub fn Game.kind(self) -> Kind { @rhythm.waulking.song.kind }
pub fn Game.part(self) -> Part { @rhythm.waulking.part }
pub fn Game.circle(self) -> read Circle { @rhythm.waulking.circle }
pub fn Game.is_singing(self) -> Bool { @stage == :playing and not @rhythm.waulking.is_over() }
pub fn Game.is_changing(self, seat: Int) -> Bool { @rhythm.waulking.is_changing(seat) }

pub fn Game.washes_left(self) -> Int {
  washes_a_night - @cleared.size - if @found is none { 0 } else { 1 }
}

// The stranger, once there's no secret left to keep.
pub fn Game.known_stranger(self) -> Int? {
  claim (result is not none) == (@found is not none or @stage == :lost)
  claim if result is some(sitter) { @circle().is_stranger(sitter) }

  if @stage != :lost { return @found }
  @circle().sitters.first_where(sitter => @circle().is_stranger(sitter))
}

spec fn Game.has_same_washes(self, other: Game) -> Bool {
  @found == other.found and @cleared == other.cleared
}

// Starts the song, or takes it up again after a wash.
pub fn Game.sing(edit self) {
  claim @has_same_washes(old self) and @whispers == old @whispers
  claim identical(@circle(), old @circle())
  claim @stage == if old @stage is :won | :lost { old @stage } else { :playing }
  claim if old @stage == :unmasked { @part() == :chorus } else { identical(@rhythm, old @rhythm) }

  if @stage == :unmasked { @rhythm.begin_chorus() }
  if @stage is :waiting | :mistaken | :unmasked { @stage = :playing }
}

spec fn advanced(rhythm: Rhythm, time: Size) -> Rhythm {
  var after = rhythm
  after.advance(time)
  after
}

pub fn Game.advance(edit self, time: Size) {
  claim if old @is_singing() {
    identical(@rhythm, advanced(old @rhythm, time))
  } else {
    identical(self, old self)
  }

  claim @has_same_washes(old self)

  // A whisper lasts for just as long as its sitter stays in that seat.
  claim every player: Player {
    @whispers.named_by(player) == match (old @whispers).named_by(player) {
      some(seat) if @is_changing(seat) => none
      some(seat) if @circle().sitters[seat] == (old @circle().sitters)[seat] => some(seat)
      else => none
    }
  }

  if not @is_singing() { return }
  sitters_before = @circle().sitters
  @rhythm.advance(time)
  if @rhythm.waulking.part == :done { @stage = :won }

  // A whisper was meant for whoever sat there, so it mustn't pass to the next one in the chair.
  waulking = @rhythm.waulking
  for seat, sitter in sitters_before {
    invariant every player: Player {
      @whispers.named_by(player) == match (old @whispers).named_by(player) {
        some(named) if named < seat and waulking.is_changing(named) => none
        some(named) if named >= seat or waulking.circle.sitters[named] == sitters_before[named] =>
          some(named)
        else => none
      }
    }

    if waulking.circle.sitters[seat] != sitter or waulking.is_changing(seat) {
      @whispers.forget(seat)
    }
  }
}

spec fn thumped(rhythm: Rhythm, player: Player, ago: Size) -> (Rhythm, Thump) {
  var after = rhythm
  thump = after.thump(player, ago: ago)
  (after, thump)
}

pub fn Game.thump(edit self, player: Player, ago: Size = 0) -> Thump {
  claim identical(self, Game { ..old self, rhythm: @rhythm })
  claim (@rhythm, result)
    == if @stage == :playing {
      thumped(old @rhythm, player, ago)
    } else {
      (old @rhythm, Thump.ignored)
    }

  if @stage == :playing { @rhythm.thump(player, ago: ago) } else { :ignored }
}

// Nobody is named without a print to go by, unless the song has ended and there'll be no more.
pub fn Game.can_whisper(self) -> Bool {
  // The players are never left with neither a song to thump to nor a chance to whisper.
  claim if @stage == :playing and not @is_singing() { result }
  claim if @stage == :playing and @found is none and not @rhythm.sightings.is_empty() { result }
  claim if result { @stage == :playing and @found is none }
  claim if result { @part() == :hush or not @rhythm.sightings.is_empty() }

  has_evidence = @part() == :verses and not @rhythm.sightings.is_empty()
  @stage == :playing and (has_evidence or @part() == :hush)
}

pub fn Game.point(edit self, player: Player, way: Way) {
  // Pointing names nobody, and moves only that player's finger.
  claim identical(self, Game { ..old self, whispers: @whispers })
  claim if @can_whisper() {
    @whispers.named_by(player) is none
      and @whispers.finger(player).seat
        == (old @whispers.finger(player).seat + way.step).floor_mod(@night().seats)
      and @whispers.finger(player.partner()) == old @whispers.finger(player.partner())
  } else {
    @whispers == old @whispers
  }

  if @can_whisper() { @whispers.point(player, way) }
}

pub fn Game.whisper(edit self, player: Player) {
  spec seat = old @whispers.finger(player).seat

  // It takes both players to name a seat, and the wash goes over whoever is sitting in it.
  claim if @found != old @found or @cleared != old @cleared {
    old @whispers.named_by(player.partner()) == seat
      and (@found == @circle().sitters[seat]
        or @cleared == old @cleared + [@circle().sitters[seat]])
  }

  // A whisper is always heard, unless it's of a player, of a neighbour who's been cleared, or of a
  // seat that's changing on this beat.
  claim if old @can_whisper()
      and is_neighbour_seat(seat, @night().seats)
      and not @is_changing(seat)
      and @has_same_washes(old self) {
    @whispers.named_by(player) == seat or @cleared.has(@circle().sitters[seat])
  }

  // No guess is free, and no neighbour costs two washes.
  claim (not @has_same_washes(old self))
    == (old @can_whisper()
      and old @whispers.would_agree(player)
      and not (old @cleared).has(@circle().sitters[seat]))

  // When they both name the stranger's seat, the stranger is found.
  claim if old @can_whisper()
      and old @whispers.would_agree(player)
      and @circle().is_stranger(@circle().sitters[seat]) {
    @stage == :unmasked
  }

  // Nobody whispers for the other player, or out of turn, and a wash uses up both whispers.
  claim identical(@rhythm, old @rhythm)
  claim if not old @can_whisper() { identical(self, old self) }
  claim if @has_same_washes(old self) {
    @stage == old @stage
      and @whispers.named_by(player.partner()) == old @whispers.named_by(player.partner())
      and (@whispers.named_by(player) is none or @whispers.named_by(player) == seat)
  } else {
    @washes_left() == old @washes_left() - 1
      and every either: Player { @whispers.named_by(either) is none }
  }

  if not @can_whisper() { return }
  pointed_at = @whispers.finger(player).seat
  sitter = @circle().sitters[pointed_at]
  if @cleared.has(sitter) or @is_changing(pointed_at) { return }
  @whispers.whisper(player)
  if @whispers.agreed_seat() is none { return }

  @whispers = Whispers(@night().seats)
  if @circle().is_stranger(sitter) {
    @found = sitter
    @stage = :unmasked
  } else {
    @cleared.push(sitter)
    @stage = if @cleared.size < washes_a_night { :mistaken } else { :lost }
  }
}

pub fn Game.has_earned(self, shell: Shell) -> Bool {
  // Naming the stranger earns its shells at once. Only keeping time waits for the chorus's end.
  claim if shell == :named { result == (@found is not none) }
  claim if shell == :first_wash { result == (@found is not none and @washes_left() == 1) }
  claim if shell == :kept_time and result { @part() == :done }

  if @found is none { return false }
  match shell {
    :named => true
    :first_wash => @cleared.is_empty()
    :kept_time => @stage == :won and 3 * @rhythm.thumps_in_time >= 2 * @thumps_due()
  }
}

pub fn Game.thumps_due(self) -> Int { @rhythm.thumps_due() }
