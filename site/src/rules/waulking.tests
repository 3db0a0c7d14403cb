import random
import ./night { Night }
import ./ring { neighbour_seats }
import ./song { compose }

fn begin(night: Night, stranger_seat: Int, seed: Int = 1) -> Waulking {
  var rng = random.new(seed)
  Waulking(compose(night, edit rng), [stranger_seat])
}

test "on Monday the lamp gutters after a count of four, and then every twelve beats" {
  var waulking = begin(:monday, 3), gutters = List<Int>(), beats = 0
  while not waulking.is_over() {
    if waulking.is_guttering() { gutters.push(beats) }
    waulking.pass()
    beats += 1
  }

  expect gutters == [4, 16, 28, 40]
  expect beats == 52 and waulking.circle.travel == 52 and waulking.part == :hush
}

// The model is a real loop of cloth, with a stretch before each seat, which is turned as a whole.
test "prints lie where they would on a real loop" (night: Night, seed: u32, pick: u8) {
  neighbours = neighbour_seats(night.seats)
  stranger = neighbours[Int(pick) % neighbours.size]
  var waulking = begin(night, stranger, seed: seed)
  var cloth = List.filled(night.seats, false)
  while not waulking.is_over() {
    if waulking.is_guttering() {
      cloth = waulking.circle.sitters.map(sitter => sitter == stranger)
    }

    for seat, is_cold in cloth {
      expect waulking.circle.bring_up(seat)?.suspect()
        == if is_cold { some(stranger) } else { none }
    }

    cut = if waulking.way() == :sunwise { cloth.size - 1 } else { 1 }
    cloth = cloth[cut..] + cloth[..cut]
    waulking.pass()
  }
}

test "the chorus goes sunwise for twelve beats, under a steady lamp" {
  var waulking = begin(:wednesday, 3)
  for _ in 0..9 { waulking.pass() }
  expect waulking.way() == :widdershins
  waulking.begin_chorus()
  for _ in 0..12 {
    expect waulking.way() == :sunwise and not waulking.is_guttering()
    waulking.pass()
  }

  expect waulking.part == :done
}
