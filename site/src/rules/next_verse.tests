// Going on to the next verse once a visitor is named, with no page.
import random
import ../sound/tunes { phrase_for }
import ./game { Game, Shell }
import ./night { Night }
import ./playing {
  begin, bring_up, go_to, hidden_seats, mondays_tide, name_and_cut, name_together, next_thump,
  play_until_print, sing_to_the_end, stranger_seat, tide_with,
}
import ./ring { Player, Way, neighbour_seats }

// Goes on to the next gutter or the song's end, and gives the number of passes in this verse.
fn finish_verse(edit game: Game) -> Int {
  var passes = game.circle().passes.size
  loop {
    next_thump(edit game)
    passes += 1
    if game.rhythm.waulking.is_guttering() or not game.is_singing() { return passes }
  }
}

fn print_seats(game: Game) -> List<Int> {
  neighbour_seats(game.night().seats).filter(seat => game.circle().has_print_at(seat))
}

test "the verse ends with the bar in which the visitor was named" {
  (named_after, gutter) = each((2, 4), (3, 4), (4, 8), (7, 8), (8, 12), (9, 12), (11, 12))
  var game = mondays_tide()
  bring_up(edit game, :right, 1, 2)
  go_to(edit game, 1, named_after)
  name_and_cut(edit game, 2)
  expect game.circle().passes.size == named_after and game.rhythm.since_thump() == 0
  expect finish_verse(edit game) == gutter and game.rhythm.waulking.verse_number == 2
  bring_up(edit game, :left, 2, 1)
}

test "the bar keeps its own tune when it becomes the verse's last" {
  var cut = mondays_tide()
  bring_up(edit cut, :right, 1, 2)
  go_to(edit cut, 1, 4)
  var whole = copy cut
  name_and_cut(edit cut, 2)
  for _ in 0..4 {
    expect phrase_for(:monday, cut.rhythm.waulking) == phrase_for(:monday, whole.rhythm.waulking)
    next_thump(edit cut)
    next_thump(edit whole)
  }

  expect phrase_for(:monday, cut.rhythm.waulking).singers == :stranger
}

test "the verses after a cut are whole, and the cloth is still done as the fourth ends" {
  var game = mondays_tide(), prints = List<Int>()
  bring_up(edit game, :right, 1, 2)
  name_and_cut(edit game, 2)
  _ = finish_verse(edit game)
  for verse in 2..=6 {
    prints += print_seats(game)
    for passes in 0..12 {
      expect (game.rhythm.waulking.verse_number, game.circle().passes.size) == (verse, passes)
      expect (game.rhythm.tweed.inches() == 280) == (verse > 4)
      expect (game.rhythm.beat_length() == 850) == (verse > 4)
      next_thump(edit game)
    }
  }

  expect prints == [7, 5, 7, 5, 7] and game.part() == :hush
}

// Both land every thump, up to the one that opens the whispering or ends the chorus.
fn thump_along(edit game: Game) {
  while game.is_singing() and not game.can_whisper() {
    game.advance(
      if game.rhythm.since_thump() < 0 { 0 } else { game.rhythm.beat_length().ceil_div(2) }
    )
    game.advance(max(-game.rhythm.since_thump(), 0))
    for player in Player.all { _ = game.thump(player) }
  }
}

test "the beats that are cut have no thumps due" {
  (cuts, thumps) = each((true, 28), (false, 44))
  var game = mondays_tide()
  for (seat, passes) in [(2, 2), (7, 1), (5, 3)] {
    thump_along(edit game)
    expect game.circle().passes.size == passes
    name_together(edit game, seat)
    expect game.can_cut_verse() == (seat != 5)
    if cuts { game.cut_verse() }
    game.sing()
  }

  thump_along(edit game)
  expect Shell.all.all(pearl => game.has_earned(pearl))
  for player in Player.all {
    expect game.rhythm.thumps_in_time.of(player) == thumps
      and game.rhythm.thumps_due(player) == thumps
  }
}

// After how many of this verse's passes two guests change seats.
fn changes_in_verse(edit game: Game) -> List<Int> {
  var changes = List<Int>()
  loop {
    sitters = game.circle().sitters
    next_thump(edit game)
    if game.circle().sitters != sitters { changes.push(game.circle().passes.size) }
    if game.rhythm.waulking.is_guttering() { return changes }
  }
}

test "the changes of seat that are cut never happen, and the next verse has all its own" (
  seed: u32,
) {
  var game = tide_with(:thursday, [4, 7, 2], seed: seed)
  bring_up(edit game, :right, 1, 1)
  name_and_cut(edit game, 4)
  expect changes_in_verse(edit game) == [2]
  expect changes_in_verse(edit game) == [2, 6, 10]
}

test "a cut between Saturday's two turns leaves the cloth going the way that it was" (seed: u32) {
  var game = tide_with(:saturday, [6, 9, 2], seed: seed)
  bring_up(edit game, :right, 1, 1)
  name_and_cut(edit game, 6)
  go_to(edit game, 1, 3)
  expect game.rhythm.waulking.way() == :widdershins
  next_thump(edit game)
  var way = Way.widdershins, turns = 0
  while game.is_singing() {
    waulking = game.rhythm.waulking
    expect waulking.is_turning() == (waulking.way() != way)
    expect not (waulking.is_turning() and waulking.is_guttering())
    if waulking.is_turning() { turns += 1 }
    way = waulking.way()
    next_thump(edit game)
  }

  expect turns == 10
}

test "a wash before the gutter doesn't undo the choice, and choosing twice cuts one verse" {
  (seat, chooses_again) = (each(1, 5), each(false, true))
  var game = mondays_tide()
  bring_up(edit game, :right, 1, 2)
  name_and_cut(edit game, 7)
  next_thump(edit game)
  name_together(edit game, seat)
  expect game.can_cut_verse() == (seat == 5)
  if chooses_again { game.cut_verse() }
  game.sing()
  expect finish_verse(edit game) == 4 and finish_verse(edit game) == 12
}

test "the third naming brings the whole chorus, even in a verse that was cut" {
  var game = mondays_tide()
  bring_up(edit game, :right, 1, 2)
  for seat in [7, 5] { name_and_cut(edit game, seat) }
  name_together(edit game, 2)
  game.sing()
  thump_along(edit game)
  expect game.stage == :won and game.rhythm.beats_sung == 6 + 12
}

fn expect_no_offer(game: Game) {
  var tried = game
  tried.cut_verse()
  expect not game.can_cut_verse() and tried == game
}

test "it isn't offered on an ordinary night" (night: Night, seed: u32) {
  var game = begin(night, seed: seed)
  play_until_print(edit game)
  if game.rhythm.waulking.swap() is not none { next_thump(edit game) }
  name_together(edit game, stranger_seat(game))
  expect game.stage == :met_all
  expect_no_offer(game)
}

test "it isn't offered while singing, after a wasted wash, in the last verse or after the song" {
  (verse, seat, stage) = each((1, 1, game.Stage.mistaken), (6, 5, :met), (7, 2, :met))
  var tide = mondays_tide()
  bring_up(edit tide, :right, 1, 2)
  expect_no_offer(tide)
  if verse <= 6 { go_to(edit tide, verse, 3) } else { sing_to_the_end(edit tide) }
  name_together(edit tide, seat)
  expect tide.stage == stage
  expect_no_offer(tide)
  tide.sing()
  expect_no_offer(tide)
}

test "it's held back while the print on the cloth is one that its maker can't spare" {
  // The makers of the first five prints are in seats 2, 7, 5, 2 and 7.
  (verse, held_for) = each((1, List<Int>()), (2, []), (3, [2, 7]), (4, []), (5, [2, 5]))
  (seat, passes) = (each(2, 7, 5), each(3, 4))
  var game = mondays_tide()
  bring_up(edit game, :right, 1, 2)
  go_to(edit game, verse, passes)
  name_together(edit game, seat)

  // Monday's second bar takes the cloth right round.
  expect game.can_cut_verse() == (passes == 4 or not held_for.has(seat))
}

test "a print that has come up holds it back only until the bar in which it reaches both" {
  (thumps, passes, is_offered) = each((true, 3, false), (true, 4, true), (false, 7, false))
  var game = tide_with(:tuesday, [4, 9, 5])
  bring_up(edit game, :right, 1, 2)
  if thumps { bring_up(edit game, :right, 3, 1) }
  go_to(edit game, 3, passes)
  name_together(edit game, 4)
  expect game.can_cut_verse() == is_offered
}

// Whether everyone who's hidden has had a print under each player's hands in two verses, once the
// song has ended. `chances` has each print's maker, the player and the verse so far.
fn has_enough_prints(take game: Game, take chances: Set<(Int, Player, Int)>, maker: Int) -> Bool {
  var latest = maker
  while game.is_singing() {
    next_thump(edit game)
    note_chances(game, edit chances, edit latest)
  }

  hidden_seats(game).all(seat => Player.all.all(player => {
    sitter = game.circle().sitters[seat]
    [1, 2, 3, 4, 5, 6].count(verse => chances.has((sitter, player, verse))) >= 2
  }))
}

fn note_chances(game: Game, edit chances: Set<(Int, Player, Int)>, edit maker: Int) {
  if not game.is_singing() { return }
  if game.rhythm.waulking.is_guttering() { maker = game.circle().sitters[print_seats(game)[0]] }
  for player in Player.all {
    if game.circle().has_print_at(player.seat(game.night().seats)) {
      chances.add((maker, player, game.rhythm.waulking.verse_number))
    }
  }
}

test "whenever it's chosen there are enough prints, and only a first naming is ever held back" (
  night: Night,
  seed: u32,
) {
  set_time_limit(120s)
  var rng = random.new(seed), game = begin(night, seed: seed, kind: :tide)
  var chances = Set<(Int, Player, Int)>(), maker = 0
  while game.rhythm.waulking.verse_number < 6 {
    next_thump(edit game)
    note_chances(game, edit chances, edit maker)
    if rng.below(2) == 0 { _ = game.thump(Player.all[rng.below(2)]) }
    seat = rng.choice(hidden_seats(game)) else panic("someone is hidden")
    if not game.can_whisper() or game.is_changing(seat) or rng.below(4) > 0 { continue }
    var tried = copy game
    name_together(edit tried, seat)
    waulking = tried.rhythm.waulking
    if waulking.verse_number == 6 { return }
    if not tried.can_cut_verse() {
      expect tried.circle().named.size == 1 and tried.circle().named != [maker]
      expect waulking.verse_number is 3 | 5 and waulking.beat < waulking.verse.beats - 4
    }

    tried.cut_verse()
    tried.sing()
    expect has_enough_prints(tried, chances, maker)
    if game.circle().named.is_empty() and rng.below(6) == 0 { game = tried }
  }
}
