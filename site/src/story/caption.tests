import random
import ../rules/night { Night }
import ../rules/playing {
  begin, innocent_seats, name, name_together, next_thump, play_until_print, stranger_seat,
  with_print_under_calum,
}
import ../rules/ring { neighbour_seats }

test "the words tell of each gutter, turn and change of seats, and of no others" (
  night: Night,
  seed: u32,
) {
  var game = begin(night, seed: seed), last_step = 1, sitters = game.circle().sitters
  while game.is_singing() {
    words = caption_for(game, false).words
    expect words.contains("gutters") == (game.part() == :verses and game.circle().passes.is_empty())
    expect words.contains("change seats") == (game.circle().sitters != sitters)
    for seat, sitter in sitters {
      expect words.contains(islander(night, sitter).called)
        == (game.circle().sitters[seat] != sitter)
    }

    sitters = game.circle().sitters
    travel = game.circle().travel
    next_thump(edit game)
    step = game.circle().travel - travel
    expect words.contains("Turn!") == (step != last_step)
    last_step = step
  }
}

// Where a reader gets to from words such as "reached Calum after 2 passes sunwise and 3
// widdershins."
fn follow(reminder: Str, seats: Int) -> Int {
  var seat = if reminder.contains("Calum") { seats / 2 } else { 0 }, count = 0
  for word in reminder.words() {
    count = word.to_int() else count
    if word.starts_with("sunwise") { seat -= count }
    if word.starts_with("widdershins") { seat += count }
  }

  seat.floor_mod(seats)
}

test "Eilidh's reminder of an old print always leads to where the stranger is now" (
  night: Night,
  seed: u32,
  player: Player,
) {
  var game = begin(night, seed: seed), reminders = 0
  while game.thump(player) != :raised_print { next_thump(edit game) }
  while game.is_singing() {
    next_thump(edit game)
    expect not caption_for(game, false).words.contains("The last one")
    (_, some(rest)) = caption_for(game, true).words.cut_text("The last one") else continue
    expect follow(rest.cut('.').0, night.seats) == stranger_seat(game)
    reminders += 1
  }

  expect reminders > 0 or night.swaps > 0
}

test "a player who points at a seat as it changes is told to wait, and is heard a beat later" {
  var game = begin(:thursday)
  play_until_print(edit game)
  while game.rhythm.waulking.swap() is none { next_thump(edit game) }
  swap = game.rhythm.waulking.swap() else panic("two guests are changing seats")
  seat = each(swap.first, swap.second)
  name(edit game, :left, seat)
  expect finger_words(game, :left) == "Ishbel: wait till they sit"

  next_thump(edit game)
  newcomer = islander_at(game, seat).called
  expect finger_words(game, :left) == "Ishbel points at {newcomer}"
  game.whisper(:left)
  expect finger_words(game, :left) == "Ishbel whispers “{newcomer}”"
}

test "after a turn, the advice is that opposite passes cancel" {
  game = with_print_under_calum(:friday, 70, 1)
  ending = ", then follow whoever sat there at the gutter, and both whisper who left it."
  expect caption_for(game, true).words
    == "A print came up under Calum’s hands after 2 passes sunwise and 5 widdershins! "
      + "Opposite passes cancel, so go 3 seats sunwise from Calum{ending}"
  expect caption_for(game, false).words
    == "A print came up under Calum’s hands! "
      + "Opposite passes cancel, so go back from Calum by those that are left{ending}"
}

// The chair that a reader gets to by doing just what Eilidh says, with no thought of their own.
fn chair_advised(words: Str, seats: Int) -> Int {
  start = if words.contains("from Calum") { seats / 2 } else { 0 }
  if words.cut_text("so go ") is (_, some(rest)) {
    [number, _, way, ..] = rest.words().list() else panic("she says how far, and which way")
    count = number.to_int() else panic("it's a number of seats")
    return (start + if way == "sunwise" { count } else { -count }).floor_mod(seats)
  }

  expect words.contains("Go back the way it came") and words.contains("a seat for each pass")
  count = words.words().list().filter_map(word => word.to_int()).sum()
  (start + if words.contains("widdershins") { count } else { -count }).floor_mod(seats)
}

// A print as the players saw it: who found it, its passes, and who sat where at its gutter.
data Seen { finder: Player, steps: List<Int>, faces: List<Int> }

fn expect_good_advice(game: Game, seen: Seen) {
  has_turned = seen.steps.has(1) and seen.steps.has(-1)
  for counts_aloud in [false, true] {
    // Neighbours are named in the gossip before the advice, and in the news after it.
    whole = caption_for(game, counts_aloud).words
    rest = whole.cut_text("one more wash.").1 else whole
    words = rest.strip_suffix(news(game)) else rest
    says_to_follow = words.contains("follow whoever sat there at the gutter")
    expect says_to_follow == (seen.faces != game.circle().sitters)
    expect words.contains("Opposite passes cancel") == has_turned
    expect words.contains("a seat for each pass") != has_turned
    expect words.contains("from {played_by(seen.finder).called}")
    for seat in neighbour_seats(seen.faces.size) {
      expect not words.contains(islander_at(game, seat).called)
    }

    expect words.bytes.any(byte => byte.is_digit()) == counts_aloud
    if not counts_aloud { continue }
    chair = chair_advised(words, seen.faces.size)
    seat = if says_to_follow { game.circle().seat_of(seen.faces[chair]) } else { chair }
    expect seat == stranger_seat(game)
  }
}

test "doing what Eilidh says leads to the stranger, for as long as a print is on show" (
  night: Night,
  seed: u32,
) {
  var game = begin(night, seed: seed), rng = random.new(seed)
  var faces = game.circle().sitters, steps = List<Int>()
  var on_show: Seen? = none
  while game.is_singing() {
    if game.rhythm.waulking.is_guttering() {
      faces = game.circle().sitters
      steps = []
      on_show = none
    }

    for player in Player.all {
      if rng.below(3) > 0 and game.thump(player) == :raised_print {
        on_show = Seen { finder: player, steps, faces }
      }
    }

    if on_show is some(seen) { expect_good_advice(game, seen) }
    travel = game.circle().travel
    next_thump(edit game)
    steps.push(game.circle().travel - travel)
  }

  // The last verse's print is on show until the night is settled.
  last = on_show else return
  expect_good_advice(game, last)
  name_together(edit game, innocent_seats(game)[0])
  expect_good_advice(game, last)
  game.sing()
  expect_good_advice(game, last)
}

test "the last verse's count and advice outlast the song, and a wasted wash" {
  var game = with_print_under_calum(:friday, 28, 4)
  game.advance(600_000)
  kept = " The last print reached Calum after 2 passes widdershins and 5 sunwise. "
    + "Opposite passes cancel, so go 3 seats widdershins from Calum, "
    + "then follow whoever sat there at the gutter."
  expect caption_for(game, true).heading == "The song has ended"
  expect caption_for(game, true).words.ends_with(kept)
  name_together(edit game, innocent_seats(game)[0])
  expect caption_for(game, true).words.ends_with("I have water for one more wash.{kept}")
  game.sing()
  expect caption_for(game, true).words.ends_with(kept)
}

test "once guests have moved, the song ends with no count for an earlier verse's print" {
  var game = with_print_under_calum(:thursday, 1, 3)
  game.advance(600_000)
  expect game.rhythm.sightings[0].sitters_at_gutter != game.circle().sitters
  expect caption_for(game, true).words
    == "Nobody gets up. There will be no more prints, so talk it over, and both whisper the same seat."
}

test "if Eilidh wasn't asked to count, the song ends with her advice and no count" {
  var game = with_print_under_calum(:thursday, 1, 4)
  game.advance(600_000)
  expect caption_for(game, false).words
    == "Nobody gets up. There will be no more prints, so talk it over, and both whisper the same seat. "
      + "The last print reached Calum. Go back the way it came from Calum, a seat for each pass, "
      + "then follow whoever sat there at the gutter."
}
