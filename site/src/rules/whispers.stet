// The seat that each player is pointing at, and whether they've whispered it.
must only panic explicitly

import ./ring { Player, SeatCount, Way, is_neighbour_seat, next_seat }

pub data Finger { seat: Int, has_whispered: Bool = false }

pub type Whispers { pub readonly seats: SeatCount, left: Finger, right: Finger }
  claim 0 <= @left.seat < @seats and 0 <= @right.seat < @seats
  // The players can't name themselves, or each other.
  claim if @left.has_whispered { is_neighbour_seat(@left.seat, @seats) }
  claim if @right.has_whispered { is_neighbour_seat(@right.seat, @seats) }

// A finger starts at its owner's seat, so counting back three is three presses of a key.
pub fn Whispers.new(seats: SeatCount) -> Whispers {
  claim every player: Player {
    result.named_by(player) is none and result.finger(player).seat == player.seat(seats)
  }

  Whispers {
    seats,
    left: Finger { seat: Player.left.seat(seats) },
    right: Finger { seat: Player.right.seat(seats) },
  }
}

pub fn Whispers.finger(self, player: Player) -> Finger {
  if player == :left { @left } else { @right }
}

fn Whispers.set(edit self, player: Player, finger: Finger) {
  proved require 0 <= finger.seat < @seats
  proved require if finger.has_whispered { is_neighbour_seat(finger.seat, @seats) }

  if player == :left { @left = finger } else { @right = finger }
}

// The seat that this player has whispered, if any.
pub fn Whispers.named_by(self, player: Player) -> Int? {
  finger = @finger(player)
  if finger.has_whispered { finger.seat } else { none }
}

// Moving on takes back a whisper.
pub fn Whispers.point(edit self, player: Player, way: Way) {
  claim @named_by(player) is none
  claim @finger(player).seat == (old @finger(player).seat + way.step).floor_mod(@seats)
  claim @finger(player.partner()) == old @finger(player.partner())

  @set(player, Finger { seat: next_seat(@finger(player).seat, way, @seats) })
}

pub fn Whispers.whisper(edit self, player: Player) {
  spec pointed_at = old @finger(player).seat
  claim @named_by(player)
    == if is_neighbour_seat(pointed_at, @seats) { some(pointed_at) } else { none }
  claim @finger(player).seat == pointed_at
  claim @finger(player.partner()) == old @finger(player.partner())

  seat = @finger(player).seat
  @set(player, Finger { seat, has_whispered: is_neighbour_seat(seat, @seats) })
}

// Takes back any whisper of this seat.
pub fn Whispers.forget(edit self, seat: Int) {
  claim every player: Player {
    named = (old self).named_by(player)
    @named_by(player) == if named == seat { none } else { named }
  }

  if @left.seat == seat { @left.has_whispered = false }
  if @right.seat == seat { @right.has_whispered = false }
}

pub fn Whispers.agreed_seat(self) -> Int? {
  if @named_by(:left) == @named_by(:right) { @named_by(:left) } else { none }
}

// Whether this player is pointing at a neighbour whom the other has already whispered.
pub spec fn Whispers.would_agree(self, player: Player) -> Bool {
  seat = @finger(player).seat
  is_neighbour_seat(seat, @seats) and @named_by(player.partner()) == seat
}
