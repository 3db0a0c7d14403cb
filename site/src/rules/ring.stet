// The seats round the table, and how to count along them. They're numbered sunwise, which is
// clockwise in the picture, from the left player's seat.
must only panic explicitly

pub type SeatCount = Int where 4 <= it <= 14

pub table Way | step: Int {
  sunwise     | 1
  widdershins | -1
}

pub fn Way.opposite(self) -> Way {
  if self == :sunwise { :widdershins } else { :sunwise }
}

pub type Player = left | right

pub fn Player.partner(self) -> Player {
  claim result != self

  if self == :left { :right } else { :left }
}

// The players face each other from the two ends of the table.
pub fn Player.seat(self, seats: SeatCount) -> Int {
  if self == :left { 0 } else { seats / 2 }
}

pub fn is_neighbour_seat(seat: Int, seats: SeatCount) -> Bool {
  claim result == (0 <= seat < seats and every player: Player { seat != player.seat(seats) })

  0 < seat < seats and seat != seats / 2
}

pub fn neighbour_seats(seats: SeatCount) -> List<Int> {
  List.filled_by(seats, seat => seat).filter(seat => is_neighbour_seat(seat, seats))
}

pub fn next_seat(seat: Int, way: Way, seats: SeatCount) -> Int {
  require 0 <= seat < seats
  claim result == (seat + way.step).floor_mod(seats)
  claim 0 <= result < seats and result != seat

  match way {
    :sunwise => if seat == seats - 1 { 0 } else { seat + 1 }
    :widdershins => if seat == 0 { seats - 1 } else { seat - 1 }
  }
}

// This is the sum that the players do in their heads: a seat back for each sunwise pass, and a seat
// forward for each pass that went the other way.
pub fn count_back(seat: Int, passes: [Way], seats: SeatCount) -> Int {
  require 0 <= seat < seats

  sunwise = passes.count(way => way == :sunwise)
  widdershins = passes.count(way => way == :widdershins)
  (seat - sunwise + widdershins).floor_mod(seats)
}
