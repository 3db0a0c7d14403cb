// Who sits where, and the cold handprint that travels among them. The strangers' seats and the
// print's place are private, so the rest of the page has to ask for them.
must only panic explicitly

import ./night { Kind }
import ./ring { SeatCount, Way, count_back, is_neighbour_seat, next_seat }

// A print that has come up, with all that the players could have seen since it was left.
pub data Sighting { seat: Int, seats: SeatCount, passes: List<Way>, sitters_at_gutter: List<Int> }
  where 0 <= seat < seats and sitters_at_gutter.size == seats

// Whoever sat, when the lamp guttered, in the seat that counting back leads to.
pub fn Sighting.suspect(self) -> Int { @sitters_at_gutter[count_back(@seat, @passes, @seats)] }

pub fn Sighting.has_gone_both_ways(self) -> Bool { Way.all.all(way => @passes.has(way)) }

// What's left once opposite passes cancel: how many seats to go from the finder, and which way.
pub fn Sighting.way_back(self) -> (Int, Way) {
  claim 0 <= result.0 <= @passes.size
  claim (@seat + result.0 * result.1.step).floor_mod(@seats) == count_back(@seat, @passes, @seats)

  ahead = @passes.count(way => way == :sunwise) - @passes.count(way => way == :widdershins)
  if ahead > 0 { (ahead, :widdershins) } else { (-ahead, :sunwise) }
}

// A print is sure to reach both players, unless a cut verse may have kept it from one of them.
pub data Print { maker: Int, is_sure: Bool = true }

// A sitter is known by the number of the seat in which they began the night.
pub type Circle {
  pub readonly seats: SeatCount,
  pub readonly sitters: List<Int>,
  // These are the passes since the lamp last guttered.
  pub readonly passes: List<Way> = [],
  // This is how many seats sunwise the cloth has moved in all.
  pub readonly travel: Int = 0,
  // And this is how many passes that took, whichever way they went.
  pub readonly passes_made: Size = 0,
  // These are the strangers who've been found, in the order that they were named.
  pub readonly named: List<Int> = [],
  sitters_at_gutter: List<Int>,
  strangers: List<Int>,
  // These are the rest of the strangers, in the order that they'll leave their next prints.
  hidden: List<Int>,
  // These are all the prints so far, and this is where the latest lies until it dries.
  prints: List<Print> = [],
  print_at: Int? = none,
}
  claim @sitters.size == @seats and @sitters_at_gutter.size == @seats
  claim -@passes_made <= @travel <= @passes_made
  // Each stranger has exactly one seat, which is never a player's.
  claim are_different(@sitters) and every sitter in @strangers { @sitters.has(sitter) }
  claim every seat, sitter in @sitters {
    if @strangers.has(sitter) { is_neighbour_seat(seat, @seats) }
  }
  // Each of them is either hidden or named.
  claim are_different(@hidden) and @hidden.size + @named.size == @strangers.size
  claim every sitter: Int {
    @strangers.has(sitter) == (@hidden.has(sitter) or @named.has(sitter))
      and not (@hidden.has(sitter) and @named.has(sitter))
  }
  claim every print in @prints { @strangers.has(print.maker) }
  // The latest print stays on the cloth for just as long as its maker is hidden.
  claim (@print_at is not none) == (@prints.last() is some(print) and @hidden.has(print.maker))
  // Wherever it has got to, counting back from there finds the stranger who left it.
  claim if @print_at is some(seat) {
    0 <= seat < @seats
      and @prints.last()?.maker == @sitters_at_gutter[count_back(seat, @passes, @seats)]
  }
  // Each hidden stranger has left two sure prints, or has the turns to do so in six verses.
  claim @strangers.size <= 3
  claim every place, sitter in @hidden {
    match sure_prints_by(sitter, @prints) {
      0 => @prints.size + place + @hidden.size < 6
      1 => @prints.size + place < 6
      else => true
    }
  }

pub spec fn sure_prints_by(sitter: Int, prints: [Print]) -> Int {
  prints.count(print => print.is_sure and print.maker == sitter)
}

pub spec fn are_different(sitters: [Int]) -> Bool {
  every later in 0..sitters.size {
    every earlier in 0..later { sitters[earlier] != sitters[later] }
  }
}

pub spec fn can_be_strangers(sitters: [Int], seats: SeatCount) -> Bool {
  are_different(sitters) and every sitter in sitters { is_neighbour_seat(sitter, seats) }
}

// The strangers take turns in this order.
pub fn Circle.new(seats: SeatCount, strangers: [Int]) -> Circle {
  proved require can_be_strangers(strangers, seats) and strangers.size <= 3
  claim result.turns() == strangers and result.named.is_empty() and result.print_at is none

  sitters = List.filled_by(seats, seat => seat)
  Circle { seats, sitters, sitters_at_gutter: sitters, strangers, hidden: strangers }
}

pub fn Circle.is_stranger(self, sitter: Int) -> Bool { @strangers.has(sitter) }

pub spec fn Circle.is_hidden(self, sitter: Int) -> Bool {
  @is_stranger(sitter) and not @named.has(sitter)
}

pub fn Circle.hidden_count(self) -> Int { @hidden.size }

// The visitor whose naming dried the latest print, if it has dried.
pub fn Circle.dried_by(self) -> Int? {
  claim if result is some(sitter) { @named.has(sitter) and @print_at is none }

  maker = try @prints.last()?.maker
  if @named.has(maker) { maker } else { none }
}

pub fn Circle.seat_of(self, sitter: Int) -> Int {
  @sitters.find(sitter) else panic("every sitter has a seat")
}

pub fn Circle.has_print_at(self, seat: Int) -> Bool { @print_at == seat }

pub fn Circle.print_seat(self) -> Int? { @print_at }

pub spec fn Circle.turns(self) -> [Int] { @hidden }

pub spec fn Circle.prints_so_far(self) -> [Print] { @prints }

pub spec fn Circle.has_same_strangers(self, other: Circle) -> Bool { @strangers == other.strangers }

// The print is in front of the stranger whose turn it was, who goes to the back of the queue, and
// the count starts from here.
pub spec fn Circle.has_new_print(self, before: Circle) -> Bool {
  maker = before.hidden.first() else return @passes.is_empty() and @print_at is none
  @passes.is_empty()
    and @sitters_at_gutter == @sitters
    and @prints == before.prints + [Print { maker, is_sure: true }]
    and @hidden == before.hidden[1..] + [maker]
    and every seat in 0..@seats { @has_print_at(seat) == (@sitters[seat] == maker) }
}

// This stranger has been found. Their own print has dried, and nothing else has changed.
pub spec fn Circle.has_unmasked(self, before: Circle, sitter: Int) -> Bool {
  identical(self, Circle { ..before, named: @named, hidden: @hidden, print_at: @print_at })
    and @named == before.named + [sitter]
    and (any place, turn in before.hidden {
      turn == sitter and @hidden == before.hidden[..place] + before.hidden[place + 1..]
    })
    and @print_at == if @prints.last()?.maker == sitter { none } else { before.print_at }
}

// The print has gone one seat this way, and the count has one more pass in it.
pub spec fn Circle.has_carried_print(self, before: Circle, way: Way) -> Bool {
  @passes == before.passes + [way]
    and @prints == before.prints
    and @hidden == before.hidden
    and @sitters_at_gutter == before.sitters_at_gutter
    and match before.print_at {
      some(seat) => @print_at == (seat + way.step).floor_mod(@seats)
      none => @print_at is none
    }
}

// The sitters in these two seats have changed places, and nobody else has moved.
pub spec fn Circle.has_swapped(self, before: Circle, first: Int, second: Int) -> Bool {
  every seat in 0..@seats {
    from = if seat == first { second } else if seat == second { first } else { seat }
    @sitters.get(seat) == before.sitters.get(from)
  }
}

// Nothing differs but which prints are relied on.
pub spec fn Circle.has_same_table(self, other: Circle) -> Bool {
  identical(self, Circle { ..other, prints: @prints })
    and @prints.size == other.prints.size
    and every index, print in @prints { print.maker == other.prints[index].maker }
}

// The sighting is of the print that's on the cloth now, and not of one from an earlier verse.
pub spec fn Circle.is_since_gutter(self, sighting: Sighting) -> Bool {
  sighting.sitters_at_gutter == @sitters_at_gutter
    and every index, way in sighting.passes { @passes.get(index) == way }
}

// The next hidden stranger leaves a print. The last one has dried by now, so two can never be
// confused.
pub fn Circle.gutter(edit self) {
  claim @has_new_print(old self) and @passes_made == old @passes_made
  claim @travel == old @travel and @sitters == old @sitters
  claim @has_same_strangers(old self) and @named == old @named

  @print_at = if @hidden.first() is some(next) { @seat_of(next) } else { none }
  @passes = []
  @sitters_at_gutter = @sitters
  if @hidden.is_empty() { return }
  maker = @hidden.remove(0)
  @hidden.push(maker)
  @prints.push(Print { maker })
}

// Whether every hidden stranger would still leave two sure prints on a tide, without the latest.
// They take turns, so the answer doesn't depend on who they are.
pub fn Circle.can_spare_print(self) -> Bool {
  if @print_at is none { return true }
  latest = @prints.size - 1
  earlier = @prints[..latest].count(print => print.is_sure and print.maker == @prints[latest].maker)
  earlier + (Kind.tide.verses - @prints.size) / @hidden.size >= 2
}

// The latest print goes on round the table, but is no longer relied on to reach anyone.
pub fn Circle.spare_print(edit self) {
  proved require @can_spare_print()
  claim @has_same_table(old self)

  if @print_at is not none { @prints[@prints.size - 1].is_sure = false }
}

pub fn Circle.unmask(edit self, sitter: Int) {
  proved require @is_hidden(sitter)
  claim @has_unmasked(old self, sitter)

  _ = @hidden.remove(@hidden.find(sitter) else panic("they're hidden"))
  @named.push(sitter)
  if @prints.last()?.maker == sitter { @print_at = none }
}

pub fn Circle.pass(edit self, way: Way) {
  claim @travel == old @travel + way.step and @has_carried_print(old self, way)
  claim @passes_made == old @passes_made + 1
  claim @sitters == old @sitters and @has_same_strangers(old self) and @named == old @named

  if @print_at is some(seat) { @print_at = next_seat(seat, way, @seats) }
  @passes.push(way)
  @travel += way.step
  @passes_made += 1
}

pub fn Circle.change_seats(edit self, first: Int, second: Int) {
  require is_neighbour_seat(first, @seats) and is_neighbour_seat(second, @seats)
  claim identical(self, Circle { ..old self, sitters: @sitters })
  claim @has_swapped(old self, first, second)

  @sitters.swap(first, second)
}

// What a well-timed thump at this seat brings up.
pub fn Circle.bring_up(self, seat: Int) -> Sighting? {
  claim (result is not none) == @has_print_at(seat)
  claim if result is some(sighting) {
    sighting.seat == seat
      and sighting.passes == @passes
      and @prints.last()?.maker == sighting.suspect()
      and @is_hidden(sighting.suspect())
  }

  if not @has_print_at(seat) { return none }
  Sighting { seat, seats: @seats, passes: @passes, sitters_at_gutter: @sitters_at_gutter }
}
