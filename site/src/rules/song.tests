import ./ring { is_neighbour_seat }

test "each verse has the night's turns, and none falls on a gutter" (
  night: Night,
  kind: Kind,
  seed: u32,
) {
  var rng = random.new(seed), way = Way.sunwise
  for verse in compose(night, edit rng, kind: kind).verses {
    expect verse.way_after(0) == way
    var turns = 0
    for beat in 0..verse.beats {
      if verse.way_after(beat) != way { turns += 1 }
      way = verse.way_after(beat)
    }

    expect turns == night.turns
  }
}

test "only neighbours change seats, each at most once in a verse" (
  night: Night,
  kind: Kind,
  seed: u32,
) {
  var rng = random.new(seed)
  for verse in compose(night, edit rng, kind: kind).verses {
    moved = verse.swaps.flat_map(swap => [swap.first, swap.second])
    expect Set.of(moved).size == 2 * Int(night.swaps)
    expect moved.all(seat => is_neighbour_seat(seat, night.seats))
    expect verse.swaps.all(swap => 0 < swap.beat < verse.beats - 1)
  }
}
