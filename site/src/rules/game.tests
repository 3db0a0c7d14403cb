import ./playing {
  begin, innocent_seats, name, name_together, next_thump, play_until_print, sing_to_the_end,
  stranger_seat,
}

// This player goes only by what can be seen, and retraces the passes one at a time.
test "one print from any verse is enough for an honest counter" (
  night: Night,
  seed: u32,
  player: Player,
  skipped: u8,
) {
  var game = begin(night, seed: seed)
  while game.rhythm.waulking.verse_number <= skipped % 4 { next_thump(edit game) }
  faces = game.circle().sitters
  var seat = player.seat(night.seats)
  while game.thump(player) != :raised_print {
    seat += if game.rhythm.waulking.way() == :sunwise { night.seats - 1 } else { 1 }
    next_thump(edit game)
    expect game.is_singing() and not game.rhythm.waulking.is_guttering()
  }

  sing_to_the_end(edit game)
  name_together(edit game, game.circle().sitters.find(faces[seat % night.seats]) else 0)
  expect game.stage == :met_all
}

test "nothing happens until the song is started, and nobody is named before a print" {
  var game = Game(:monday, 1)
  game.advance(5000)
  expect game.thump(:left) == :ignored and game == Game(:monday, 1)
  game.sing()
  game.point(:left, :sunwise)
  game.whisper(:left)
  expect game.whispers == Whispers(8)
}

test "two different whispers name nobody, and nor does one said twice" {
  var game = begin(:monday)
  play_until_print(edit game)
  name(edit game, :left, stranger_seat(game))
  game.whisper(:left)
  name(edit game, :right, innocent_seats(game)[0])
  expect game.stage == :playing and game.known_strangers() == []
  name(edit game, :right, stranger_seat(game))
  expect game.stage == :met_all and game.known_strangers() == [stranger_seat(game)]
}

test "the players can't name each other, or waste water on someone who's been cleared" {
  var game = begin(:monday)
  play_until_print(edit game)
  name_together(edit game, each(0, 4))
  expect game.stage == :playing
  name_together(edit game, innocent_seats(game)[0])
  expect game.stage == :mistaken
  game.sing()
  name_together(edit game, innocent_seats(game)[0])
  expect game.stage == :playing and game.cleared.size == 1
}

test "a second mistake loses the night, and shows who it was" {
  var game = begin(:monday)
  play_until_print(edit game)
  for seat in innocent_seats(game)[..2] {
    name_together(edit game, seat)
    game.sing()
  }

  expect game.stage == :lost and game.known_strangers() == [stranger_seat(game)]
  expect not Shell.all.any(shell => game.has_earned(shell))
}

test "a whisper is taken back when its sitter changes seats" {
  var game = begin(:thursday)
  play_until_print(edit game)
  while game.rhythm.waulking.verse_number < 2 { next_thump(edit game) }
  swaps = game.rhythm.waulking.verse.swaps
  name(edit game, :left, swaps[0].first)
  name(edit game, :right, swaps[1].first)
  for _ in 0..2 { next_thump(edit game) }
  expect game.whispers.named_by(:left) is none and game.whispers.named_by(:right) == swaps[1].first
}

test "keeping time takes two thumps in three" {
  (thumps, shells) = each((85, 2), (86, 3))
  var game = begin(:monday)
  game.advance(650)
  while game.stage != :won {
    for player in Player.all {
      if game.rhythm.thumps_in_time.total() < thumps { _ = game.thump(player) }
    }

    next_thump(edit game)
    if game.part() == :hush {
      name_together(edit game, stranger_seat(game))
      game.sing()
      game.advance(game.rhythm.beat_length() / 2)
    }
  }

  expect game.thumps_due() == 128 and game.rhythm.tweed.inches() == 280
  expect Shell.all.count(shell => game.has_earned(shell)) == shells
}

test "any neighbour may be the stranger, and none is much likelier than another" {
  for night in Night.all {
    neighbours = neighbour_seats(night.seats)
    strangers = List.filled_by(200 * neighbours.size, seed => stranger_seat(Game(night, seed)))
    for seat in neighbours { expect 140 < strangers.count(it => it == seat) < 260 }
  }
}

// The same night and the same song, with strangers who take turns from these seats.
pub fn with_strangers(game: Game, seats: [Int]) -> Game {
  night = game.night()
  Game { rhythm: Rhythm(night, game.rhythm.waulking.song, seats), whispers: Whispers(night.seats) }
}

fn thump_together(edit game: Game) {
  for player in Player.all { _ = game.thump(player) }
}

fn finish_in_time(edit game: Game) {
  name_together(edit game, stranger_seat(game))
  game.sing()
  game.advance(game.rhythm.beat_length() / 2)
  while game.is_singing() {
    thump_together(edit game)
    next_thump(edit game)
  }

  expect game.stage == :won
}

test "players who never miss aren't marked down for naming the stranger just after a pass" {
  var game = begin(:monday)
  game.advance(650)
  thump_together(edit game)
  play_until_print(edit game)
  game.advance(game.rhythm.beat_length().ceil_div(2))
  finish_in_time(edit game)
  expect game.rhythm.thumps_in_time.total() == game.thumps_due()
}

// Monday's first print comes up while a beat is still longer than this.
type IntoBeat = Int where 0 <= it < 1200

test "a thump is missed only if it's mistimed or its time goes by, whenever the song is stopped" (
  seed: u32,
  left_at: IntoBeat,
  right_at: IntoBeat,
  named_at: IntoBeat,
) {
  var game = begin(:monday, seed: seed), missed = 0
  game.advance(650)
  thump_together(edit game)
  play_until_print(edit game)
  game.advance(game.rhythm.beat_length().ceil_div(2) + named_at)
  due_at = game.rhythm.beat_length() / 2
  for (player, thumped_at) in [(Player.left, left_at), (Player.right, right_at)] {
    if thumped_at <= named_at {
      if game.thump(player, ago: named_at - thumped_at) is :early | :late { missed += 1 }
    } else if named_at > due_at + 170 {
      missed += 1
    }
  }

  finish_in_time(edit game)
  expect game.thumps_due() - game.rhythm.thumps_in_time.total() == missed
}
