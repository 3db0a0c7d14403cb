// The spring tide's rules, with no page.
import random
import ./game { Game, Shell, Stage, with_strangers }
import ./night { Kind, Night }
import ./playing { begin, bring_up, go_to, hidden_seats, mondays_tide, name_together, next_thump }
import ./ring { Player, neighbour_seats }

test "a tide has six verses, and its tweed and its beat stop changing as the fourth ends" (
  night: Night,
  seed: u32,
) {
  var game = begin(night, seed: seed, kind: :tide)
  expect game.rhythm.tweed.inches() == 360 and game.rhythm.beat_length() == night.slowest
  while game.is_singing() {
    next_thump(edit game)
    is_done = game.rhythm.waulking.verse_number > 4
    expect (game.rhythm.tweed.inches() == 280) == is_done
    expect (game.rhythm.beat_length() == night.quickest) == is_done
  }

  expect game.rhythm.waulking.verse_number == 6
}

test "each print leads to a visitor, and only the third brings the chorus" {
  var game = mondays_tide()
  bring_up(edit game, :right, 1, 2)
  name_together(edit game, 2)
  expect game.stage == :met and game.circle().hidden_count() == 2 and game.washes_left() == 2
  game.sing()
  expect game.circle().passes.size == 2
    and game.rhythm.since_thump() == 0
    and not game.can_whisper()
  go_to(edit game, 1, 6)
  expect game.thump(:left) == :in_time and not game.can_whisper()

  bring_up(edit game, :left, 2, 1)
  name_together(edit game, 7)
  game.sing()
  bring_up(edit game, :left, 3, 3)
  name_together(edit game, 5)
  expect game.stage == :met_all and game.known_strangers() == [2, 7, 5] and game.washes_left() == 2
  game.sing()
  expect game.part() == :chorus
}

// Both thump every beat to the song's end. This is when each verse's print first came up for each.
fn first_sightings(edit game: Game) -> List<List<Int>> {
  var firsts = Map<(Player, Int), Int>()
  while game.is_singing() {
    next_thump(edit game)
    for player in Player.all {
      if game.thump(player) != :raised_print { continue }
      _ = firsts.get_or_insert(
        (player, game.rhythm.waulking.verse_number),
        game.circle().passes.size,
      )
    }
  }

  Player.all.map(player => [1, 2, 3, 4, 5, 6].filter_map(verse => firsts.get((player, verse))))
}

test "the strangers take turns, and can all be named once the song has ended" {
  var game = mondays_tide()
  expect first_sightings(edit game) == [[6, 1, 3, 6, 1, 3], [2, 5, 7, 2, 5, 7]]
  expect game.rhythm.tweed.inches() == 280 and game.rhythm.beat_length() == 850
  for seat in [5, 2] {
    name_together(edit game, seat)
    game.sing()
    expect game.part() == :hush and game.can_whisper() and game.rhythm.fresh_sighting() is none
  }

  name_together(edit game, 7)
  expect game.stage == :met_all
}

test "a stranger who's named on another's print is found, and loses their turns" {
  var game = mondays_tide()
  bring_up(edit game, :right, 1, 2)
  name_together(edit game, 7)
  expect game.stage == :met and game.washes_left() == 2
  game.sing()
  expect game.rhythm.fresh_sighting()?.seat == 4 and game.can_whisper()
  name_together(edit game, 7)
  expect game.stage == :playing and game.circle().named == [7] and game.washes_left() == 2
  expect Player.all.all(player => game.whispers.named_by(player) is none)

  var seats = List<Int>()
  for verse in 2..=6 {
    go_to(edit game, verse, 0)
    seats += neighbour_seats(8).filter(seat => game.circle().has_print_at(seat))
  }

  expect seats == [5, 2, 5, 2, 5]
}

test "any neighbour may have any turn, and none is much likelier than another" {
  var turns = Map<(Int, Int), Int>()
  for seed in 0..1200 {
    var game = begin(:monday, seed: seed, kind: :tide), makers = Set<Int>()
    for verse in 1..=3 {
      go_to(edit game, verse, 0)
      for seat in neighbour_seats(8).filter(seat => game.circle().has_print_at(seat)) {
        turns.get_or_insert((verse, seat), 0) += 1
        makers.add(seat)
      }
    }

    expect makers.size == 3
  }

  expect turns.size == 18 and turns.all((_, count) => 140 < count < 260)
}

// The model is a real loop of cloth, with the maker's name on its print, and a turn that goes
// round.
test "a tide agrees with a plain model, whoever is named and when" (
  night: Night,
  seed: u32,
  cuts_verses: Bool,
) {
  var rng = random.new(seed)
  order = rng.sample(neighbour_seats(night.seats), 3)
  var game = with_strangers(Game(night, seed, kind: :tide), order)
  var cloth = List<Int?>(), turn = 0, seen = List<(Int, Int)>(), chances = Set<(Int, Player, Int)>()
  var named = List<Int>(), wasted = List<Int>(), is_cut = false
  game.sing()
  go_to(edit game, 1, 0)
  while named.size < 3 and wasted.size < 2 {
    verse = game.rhythm.waulking.verse_number
    sitters = game.circle().sitters
    if game.rhythm.waulking.is_guttering() {
      while named.has(order[turn % 3]) { turn += 1 }
      cloth = sitters.map(sitter => if sitter == order[turn % 3] { some(sitter) } else { none })
      turn += 1
      is_cut = false
    }

    expect (game.rhythm.tweed.inches() == 280) == (verse > 4)
    expect (game.rhythm.beat_length() == night.quickest) == (verse > 4)

    for player in Player.all {
      if not game.is_singing() { break }
      print = cloth[player.seat(night.seats)]
      if print is some(maker) { chances.add((maker, player, verse)) }
      if rng.below(3) > 0 { continue }
      expect (game.thump(player) == :raised_print) == (print is not none)
      if print is some(maker) { seen.push((maker, verse)) }
    }

    latest = seen.last_where(((maker, _)) => not named.has(maker))
    expect game.can_whisper() == (latest is not none or not game.is_singing())
    expect game.rhythm.sightings.last()?.suspect() == latest.map(it => it.0)
    expect game.rhythm.fresh_sighting()?.suspect()
      == if latest is some((maker, left_in)) and left_in == verse { some(maker) } else { none }
    for maker in order.filter(it => not game.is_singing() and not named.has(it)) {
      for player in Player.all {
        expect [1, 2, 3, 4, 5, 6].count(it => chances.has((maker, player, it))) >= 2
      }
    }

    sitter = rng.choice(order + order + neighbour_seats(night.seats)) else panic("there are some")
    seat = game.circle().seat_of(sitter)
    if game.can_whisper() and not game.is_changing(seat) and rng.below(16) == 0 {
      name_together(edit game, seat)
      expected: Stage = if named.has(sitter) or wasted.has(sitter) {
        :playing
      } else if order.has(sitter) {
        named.push(sitter)
        if cloth.has(some(sitter)) { cloth.fill(none) }
        if named.size == 3 { :met_all } else { :met }
      } else {
        wasted.push(sitter)
        if wasted.size == 2 { :lost } else { :mistaken }
      }

      expect game.stage == expected and game.washes_left() == 2 - wasted.size
      expect game.known_strangers().sorted()
        == (if expected == :lost { order } else { named }).sorted()
      if cuts_verses and game.can_cut_verse() {
        expect expected == :met and verse < 6
        game.cut_verse()
        is_cut = true
      }

      game.sing()
    }

    cut = if game.rhythm.waulking.way() == :sunwise { cloth.size - 1 } else { 1 }
    cloth = cloth[cut..] + cloth[..cut]
    passes = game.circle().passes.size + 1
    is_last =
      passes == game.rhythm.waulking.song.verses[verse - 1].beats or (is_cut and passes % 4 == 0)
    was_singing = game.is_singing() and game.part() == :verses
    next_thump(edit game)
    if was_singing {
      expect game.rhythm.waulking.is_guttering() == (is_last and verse < 6)
    }
  }
}

fn earned(game: Game) -> List<Shell> { Shell.all.filter(shell => game.has_earned(shell)) }

// Plays Monday to its end, with each player landing the thumps that `lands` picks by their number.
fn play_out(kind: Kind, lands: fn(Player, Int) -> Bool) -> Game {
  var game = begin(:monday, kind: kind)
  while game.stage != :won {
    game.advance(-game.rhythm.since_thump())
    for player in Player.all {
      if lands(player, game.rhythm.beats_sung) { _ = game.thump(player) }
    }

    game.advance(game.rhythm.beat_length().ceil_div(2))
    while game.part() == :hush {
      name_together(edit game, hidden_seats(game)[0])
      game.sing()
    }
  }

  game
}

test "one player can carry the other on an ordinary night, but not on a tide" {
  (kind, count) = each((Kind.ordinary, 3), (:tide, 2))
  steady = each(Player.all)
  expect earned(play_out(kind, (player, beat) => player == steady or beat % 2 == 0)).size == count
  expect earned(play_out(kind, (_, _) => true)).size == 3
}

test "keeping time on a tide takes two thumps in three from each player" {
  (thumps, count) = each((58, 2), (59, 3))
  unsteady = each(Player.all)
  game = play_out(:tide, (player, beat) => player != unsteady or beat < thumps)
  expect game.rhythm.thumps_due(unsteady) == 88 and earned(game).size == count
}

test "a tide earns nothing until its third naming, whose beat counts only for whoever has thumped" {
  var game = mondays_tide()
  bring_up(edit game, :right, 1, 2)
  wastes_a_wash = each(false, true)
  for seat in if wastes_a_wash { [5, 7, 1, 2] } else { [5, 7, 7, 2] } {
    expect earned(game) == []
    name_together(edit game, seat)
    game.sing()
  }

  expect earned(game) == if wastes_a_wash { [:named] } else { [:named, :first_wash] }
  expect Player.all.map(player => game.rhythm.thumps_due(player)) == [6, 7]
}
