// Moves that tests make in a game, with no page.
import ./game { Game, with_strangers }
import ./night { Kind, Night }
import ./ring { Player, neighbour_seats }

pub fn begin(night: Night, seed: Int = 1, kind: Kind = :ordinary) -> Game {
  var game = Game(night, seed, kind: kind)
  game.sing()
  game
}

pub fn at_first_thump(night: Night) -> Game {
  var game = begin(night)
  game.advance(game.rhythm.beat_length() / 2)
  game
}

pub fn next_thump(edit game: Game) {
  game.advance(game.rhythm.beat_length().ceil_div(2) - game.rhythm.since_thump())
  game.advance(game.rhythm.beat_length() / 2)
  expect game.rhythm.since_thump() == 0 or not game.is_singing()
}

// Nobody thumps for the rest of the verses, or of the chorus.
pub fn sing_to_the_end(edit game: Game) { game.advance(600_000) }

pub fn play_until_print(edit game: Game) {
  while not game.can_whisper() {
    next_thump(edit game)
    for player in Player.all { _ = game.thump(player) }
  }
}

// Calum alone thumps, and only in this verse.
pub fn with_print_under_calum(night: Night, seed: Int, verse: Int) -> Game {
  var game = begin(night, seed: seed)
  while game.rhythm.waulking.verse_number < verse { next_thump(edit game) }
  while game.thump(:right) != :raised_print { next_thump(edit game) }
  game
}

pub fn name(edit game: Game, player: Player, seat: Int) {
  while game.whispers.finger(player).seat != seat { game.point(player, :sunwise) }
  game.whisper(player)
}

pub fn name_together(edit game: Game, seat: Int) {
  for player in Player.all { name(edit game, player, seat) }
}

// The seats of the strangers who are still hidden.
pub fn hidden_seats(game: Game) -> List<Int> {
  neighbour_seats(game.night().seats).filter(seat => {
    sitter = game.circle().sitters[seat]
    game.circle().is_stranger(sitter) and not game.circle().named.has(sitter)
  })
}

pub fn stranger_seat(game: Game) -> Int {
  game.circle().sitters.find_where(sitter => game.circle().is_stranger(sitter)) else panic("none")
}

pub fn innocent_seats(game: Game) -> List<Int> {
  circle = game.circle()
  neighbour_seats(game.night().seats).filter(seat => not circle.is_stranger(circle.sitters[seat]))
}

// The strangers take turns in this order.
pub fn tide_with(night: Night, strangers: [Int], seed: Int = 1) -> Game {
  var game = with_strangers(Game(night, seed, kind: :tide), strangers)
  game.sing()
  game
}

pub fn mondays_tide() -> Game { tide_with(:monday, [2, 7, 5]) }

// Names a visitor, and goes on to the next verse.
pub fn name_and_cut(edit game: Game, seat: Int) {
  name_together(edit game, seat)
  expect game.can_cut_verse()
  game.cut_verse()
  game.sing()
}

// Goes on to the thump that comes after this many of this verse's passes.
pub fn go_to(edit game: Game, verse: Int, passes: Int) {
  while (game.rhythm.waulking.verse_number, game.circle().passes.size) != (verse, passes) {
    expect game.is_singing()
    next_thump(edit game)
  }
}

pub fn bring_up(edit game: Game, player: Player, verse: Int, passes: Int) {
  go_to(edit game, verse, passes)
  expect game.thump(player) == :raised_print
}
