// The seat that each player is pointing at, and whether they've whispered it.
import ./ring { Player, SeatCount, Way, is_neighbour_seat, next_seat }

pub data Finger { seat: Int, has_whispered: Bool = false }

pub type Whispers { seats: SeatCount, left: Finger, right: Finger }

// A finger starts at its owner's seat, so counting back three is three presses of a key.
pub fn Whispers.new(seats: SeatCount) -> Whispers {
  Whispers {
    seats,
    left: Finger { seat: Player.left.seat(seats) },
    right: Finger { seat: Player.right.seat(seats) },
  }
}

pub fn Whispers.finger(self, player: Player) -> Finger {
  if player == :left { @left } else { @right }
}

fn Whispers.set(edit self, player: Player, finger: Finger) {
  if player == :left { @left = finger } else { @right = finger }
}

// The seat that this player has whispered, if any.
pub fn Whispers.named_by(self, player: Player) -> Int? {
  finger = @finger(player)
  if finger.has_whispered { finger.seat } else { none }
}

// Moving on takes back a whisper.
pub fn Whispers.point(edit self, player: Player, way: Way) {
  @set(player, Finger { seat: next_seat(@finger(player).seat, way, @seats) })
}

pub fn Whispers.whisper(edit self, player: Player) {
  seat = @finger(player).seat
  @set(player, Finger { seat, has_whispered: is_neighbour_seat(seat, @seats) })
}

// Takes back any whisper of this seat.
pub fn Whispers.forget(edit self, seat: Int) {
  if @left.seat == seat { @left.has_whispered = false }
  if @right.seat == seat { @right.has_whispered = false }
}

pub fn Whispers.agreed_seat(self) -> Int? {
  if @named_by(:left) == @named_by(:right) { @named_by(:left) } else { none }
}

// Whether this player is pointing at a neighbour whom the other has already whispered.
pub spec fn Whispers.would_agree(self, player: Player) -> Bool {
  seat = @finger(player).seat
  is_neighbour_seat(seat, @seats) and @named_by(player.partner()) == seat
}
