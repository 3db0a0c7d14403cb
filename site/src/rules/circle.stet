// Who sits where, and the cold handprint that travels among them. The stranger's seat and the
// print's place are private, so the rest of the page has to ask for them.
must only panic explicitly

import ./ring { SeatCount, Way, count_back, is_neighbour_seat, next_seat }

// A print that has come up, with all that the players could have seen since it was left.
pub data Sighting { seat: Int, seats: SeatCount, passes: List<Way>, sitters_at_gutter: List<Int> }
  where 0 <= seat < seats and sitters_at_gutter.size == seats

// Whoever sat, when the lamp guttered, in the seat that counting back leads to.
pub fn Sighting.suspect(self) -> Int { @sitters_at_gutter[count_back(@seat, @passes, @seats)] }

pub fn Sighting.has_gone_both_ways(self) -> Bool { Way.all.all(way => @passes.has(way)) }

// What's left once opposite passes cancel: how many seats to go from the finder, and which way.
pub fn Sighting.way_back(self) -> (Int, Way) {
  claim 0 <= result.0 <= @passes.size
  claim (@seat + result.0 * result.1.step).floor_mod(@seats) == count_back(@seat, @passes, @seats)

  ahead = @passes.count(way => way == :sunwise) - @passes.count(way => way == :widdershins)
  if ahead > 0 { (ahead, :widdershins) } else { (-ahead, :sunwise) }
}

// A sitter is known by the number of the seat in which they began the night.
pub type Circle {
  pub readonly seats: SeatCount,
  pub readonly sitters: List<Int>,
  // These are the passes since the lamp last guttered.
  pub readonly passes: List<Way> = [],
  // This is how many seats sunwise the cloth has moved in all.
  pub readonly travel: Int = 0,
  // And this is how many passes that took, whichever way they went.
  pub readonly passes_made: Size = 0,
  sitters_at_gutter: List<Int>,
  stranger: Int,
  stranger_seat: Int,
  print: Int? = none,
}
  claim @sitters.size == @seats and @sitters_at_gutter.size == @seats
  claim -@passes_made <= @travel <= @passes_made
  // There's exactly one stranger, who is never in a player's seat.
  claim is_neighbour_seat(@stranger_seat, @seats)
  claim every seat in 0..@seats { (@sitters[seat] == @stranger) == (seat == @stranger_seat) }
  // Wherever the print has got to, counting back from there finds the stranger.
  claim if @print is some(seat) {
    0 <= seat < @seats and @sitters_at_gutter[count_back(seat, @passes, @seats)] == @stranger
  }

pub fn Circle.new(seats: SeatCount, stranger_seat: Int) -> Circle {
  require is_neighbour_seat(stranger_seat, seats)
  claim result.is_stranger(result.sitters[stranger_seat]) and result.print is none

  sitters = List.filled_by(seats, seat => seat)
  Circle { seats, sitters, sitters_at_gutter: sitters, stranger: stranger_seat, stranger_seat }
}

pub fn Circle.is_stranger(self, sitter: Int) -> Bool { sitter == @stranger }

pub fn Circle.seat_of(self, sitter: Int) -> Int {
  @sitters.find(sitter) else panic("every sitter has a seat")
}

pub fn Circle.has_print_at(self, seat: Int) -> Bool { @print == seat }

pub spec fn Circle.print_seat(self) -> Int? { @print }

pub spec fn Circle.has_same_stranger(self, other: Circle) -> Bool { @stranger == other.stranger }

// The print is in front of the stranger, and the count starts from here.
pub spec fn Circle.has_new_print(self) -> Bool {
  @passes.is_empty()
    and @sitters_at_gutter == @sitters
    and every seat in 0..@seats { @has_print_at(seat) == @is_stranger(@sitters[seat]) }
}

// The print has gone one seat this way, and the count has one more pass in it.
pub spec fn Circle.has_carried_print(self, before: Circle, way: Way) -> Bool {
  @passes == before.passes + [way]
    and @sitters_at_gutter == before.sitters_at_gutter
    and match before.print {
      some(seat) => @print == (seat + way.step).floor_mod(@seats)
      none => @print is none
    }
}

// The sitters in these two seats have changed places, and nobody else has moved.
pub spec fn Circle.has_swapped(self, before: Circle, first: Int, second: Int) -> Bool {
  every seat in 0..@seats {
    from = if seat == first { second } else if seat == second { first } else { seat }
    @sitters.get(seat) == before.sitters.get(from)
  }
}

// The sighting is of the print that's on the cloth now, and not of one from an earlier verse.
pub spec fn Circle.is_since_gutter(self, sighting: Sighting) -> Bool {
  sighting.sitters_at_gutter == @sitters_at_gutter
    and every index, way in sighting.passes { @passes.get(index) == way }
}

// The stranger leaves a print. The last one has dried by now, so two can never be confused.
pub fn Circle.gutter(edit self) {
  claim @has_new_print() and @passes_made == old @passes_made
  claim @travel == old @travel and @sitters == old @sitters and @stranger == old @stranger

  @passes = []
  @sitters_at_gutter = @sitters
  @print = @stranger_seat
}

pub fn Circle.pass(edit self, way: Way) {
  claim @travel == old @travel + way.step and @has_carried_print(old self, way)
  claim @passes_made == old @passes_made + 1
  claim @sitters == old @sitters and @stranger == old @stranger

  if @print is some(seat) { @print = next_seat(seat, way, @seats) }
  @passes.push(way)
  @travel += way.step
  @passes_made += 1
}

pub fn Circle.change_seats(edit self, first: Int, second: Int) {
  require is_neighbour_seat(first, @seats) and is_neighbour_seat(second, @seats)
  claim @print == old @print and @passes == old @passes and @stranger == old @stranger
  claim @travel == old @travel and @sitters_at_gutter == old @sitters_at_gutter
  claim @has_swapped(old self, first, second) and @passes_made == old @passes_made

  @sitters.swap(first, second)
  if @stranger_seat == first {
    @stranger_seat = second
  } else if @stranger_seat == second {
    @stranger_seat = first
  }
}

// What a well-timed thump at this seat brings up.
pub fn Circle.bring_up(self, seat: Int) -> Sighting? {
  claim (result is not none) == @has_print_at(seat)
  claim if result is some(sighting) {
    sighting.seat == seat and sighting.passes == @passes and @is_stranger(sighting.suspect())
  }

  if not @has_print_at(seat) { return none }
  Sighting { seat, seats: @seats, passes: @passes, sitters_at_gutter: @sitters_at_gutter }
}
