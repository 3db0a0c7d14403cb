// Eilidh's advice, as a reader finds it in the caption.
import random
import ../rules/game { Shell }
import ../rules/night { Night }
import ../rules/playing {
  begin, bring_up, go_to, hidden_seats, innocent_seats, mondays_tide, name_together, next_thump,
  sing_to_the_end, stranger_seat, with_print_under_calum,
}
import ../rules/ring { Player, neighbour_seats }
import ./caption { before_news, caption_for }
import ./islanders { islander_at, played_by }

// Where a reader gets to from words such as "reached Calum after 2 passes sunwise and 3
// widdershins."
fn follow(reminder: Str, seats: Int) -> Int {
  var seat = if reminder.contains("Calum") { seats / 2 } else { 0 }, count = 0
  for word in reminder.words() {
    count = word.to_int() else count
    if word.starts_with("sunwise") { seat -= count }
    if word.starts_with("widdershins") { seat += count }
  }

  seat.floor_mod(seats)
}

test "Eilidh's reminder of an old print always leads to where the stranger is now" (
  night: Night,
  seed: u32,
  player: Player,
) {
  var game = begin(night, seed: seed), reminders = 0
  while game.thump(player) != :raised_print { next_thump(edit game) }
  while game.is_singing() {
    next_thump(edit game)
    expect not caption_for(game, false).words.contains("The last one")
    (_, some(rest)) = caption_for(game, true).words.cut_text("The last one") else continue
    expect follow(rest.cut('.').0, night.seats) == stranger_seat(game)
    reminders += 1
  }

  expect reminders > 0 or night.swaps > 0
}

test "after a turn, the advice is that opposite passes cancel" {
  game = with_print_under_calum(:friday, 70, 1)
  ending = ", then follow whoever sat there at the gutter, and both whisper who left it."
  expect caption_for(game, true).words
    == "A print came up under Calum’s hands after 2 passes sunwise and 5 widdershins! "
      + "Opposite passes cancel, so go 3 seats sunwise from Calum{ending}"
  expect caption_for(game, false).words
    == "A print came up under Calum’s hands! "
      + "Opposite passes cancel, so go back from Calum by those that are left{ending}"
}

// The chair that a reader gets to by doing just what Eilidh says, with no thought of their own.
fn chair_advised(words: Str, seats: Int) -> Int {
  start = if words.contains("from Calum") { seats / 2 } else { 0 }
  if words.cut_text("so go ") is (_, some(rest)) {
    [number, _, way, ..] = rest.words().list() else panic("she says how far, and which way")
    count = number.to_int() else panic("it's a number of seats")
    return (start + if way == "sunwise" { count } else { -count }).floor_mod(seats)
  }

  expect words.contains("Go back the way it came") and words.contains("a seat for each pass")
  count = words.words().list().filter_map(word => word.to_int()).sum()
  (start + if words.contains("widdershins") { count } else { -count }).floor_mod(seats)
}

// A print as the players saw it: who found it, its passes, and who sat where at its gutter.
data Seen { finder: Player, steps: List<Int>, faces: List<Int> }

// Whoever left it, by retracing its passes.
fn Seen.maker(self) -> Int {
  @faces[(@finder.seat(@faces.size) - @steps.sum()).floor_mod(@faces.size)]
}

fn expect_good_advice(game: Game, seen: Seen) {
  has_turned = seen.steps.has(1) and seen.steps.has(-1)
  for counts_aloud in [false, true] {
    // Neighbours are named in the gossip before the advice, and in the news after it.
    whole = caption_for(game, counts_aloud).words
    rest = whole.cut_text("one more wash.").1 else whole.cut_text("still hidden.").1 else whole
    words = before_news(game, rest)
    says_to_follow = words.contains("follow whoever sat there at the gutter")
    expect says_to_follow == (seen.faces != game.circle().sitters)
    expect words.contains("Opposite passes cancel") == has_turned
    expect words.contains("a seat for each pass") != has_turned
    expect words.contains("from {played_by(seen.finder).called}")
    for seat in neighbour_seats(seen.faces.size) {
      expect not words.contains(islander_at(game, seat).called)
    }

    expect words.bytes.any(byte => byte.is_digit()) == counts_aloud
    if not counts_aloud { continue }
    chair = chair_advised(words, seen.faces.size)
    seat = if says_to_follow { game.circle().seat_of(seen.faces[chair]) } else { chair }
    expect seat == game.circle().seat_of(seen.maker()) and hidden_seats(game).has(seat)
  }
}

test "doing what Eilidh says leads to the stranger, for as long as a print is on show" (
  night: Night,
  seed: u32,
) {
  var game = begin(night, seed: seed), rng = random.new(seed)
  var faces = game.circle().sitters, steps = List<Int>()
  var on_show: Seen? = none
  while game.is_singing() {
    if game.rhythm.waulking.is_guttering() {
      faces = game.circle().sitters
      steps = []
      on_show = none
    }

    for player in Player.all {
      if rng.below(3) > 0 and game.thump(player) == :raised_print {
        on_show = Seen { finder: player, steps, faces }
      }
    }

    if on_show is some(seen) { expect_good_advice(game, seen) }
    travel = game.circle().travel
    next_thump(edit game)
    steps.push(game.circle().travel - travel)
  }

  // The last verse's print is on show until the night is settled.
  last = on_show else return
  expect_good_advice(game, last)
  name_together(edit game, innocent_seats(game)[0])
  expect_good_advice(game, last)
  game.sing()
  expect_good_advice(game, last)
}

test "the last verse's count and advice outlast the song, and a wasted wash" {
  var game = with_print_under_calum(:friday, 28, 4)
  sing_to_the_end(edit game)
  kept = " The last print reached Calum after 2 passes widdershins and 5 sunwise. "
    + "Opposite passes cancel, so go 3 seats widdershins from Calum, "
    + "then follow whoever sat there at the gutter."
  expect caption_for(game, true).heading == "The song has ended"
  expect caption_for(game, true).words.ends_with(kept)
  name_together(edit game, innocent_seats(game)[0])
  expect caption_for(game, true).words.ends_with("I have water for one more wash.{kept}")
  game.sing()
  expect caption_for(game, true).words.ends_with(kept)
}

test "once guests have moved, the song ends with no count for an earlier verse's print" {
  var game = with_print_under_calum(:thursday, 1, 3)
  sing_to_the_end(edit game)
  expect game.rhythm.sightings[0].sitters_at_gutter != game.circle().sitters
  expect caption_for(game, true).words
    == "Nobody gets up. There will be no more prints, so talk it over, and both whisper the same seat."
}

test "if Eilidh wasn't asked to count, the song ends with her advice and no count" {
  var game = with_print_under_calum(:thursday, 1, 4)
  sing_to_the_end(edit game)
  expect caption_for(game, false).words
    == "Nobody gets up. There will be no more prints, so talk it over, and both whisper the same seat. "
      + "The last print reached Calum. Go back the way it came from Calum, a seat for each pass, "
      + "then follow whoever sat there at the gutter."
}

test "on a tide, Eilidh goes by the latest print whose maker is hidden, and leads to that maker" (
  night: Night,
  seed: u32,
) {
  var game = begin(night, seed: seed, kind: :tide), rng = random.new(seed)
  var faces = game.circle().sitters, steps = List<Int>(), prints = List<(Int, Seen)>()
  while true {
    verse = game.rhythm.waulking.verse_number
    if game.rhythm.waulking.is_guttering() {
      faces = game.circle().sitters
      steps = []
    }

    for player in Player.all {
      if rng.below(2) > 0 and game.thump(player) == :raised_print {
        prints.push((verse, Seen { finder: player, steps, faces }))
      }
    }

    seat = rng.choice(hidden_seats(game)) else panic("someone is hidden")
    is_last = game.circle().named.size == 2
    if game.can_whisper()
        and not is_last
        and rng.below(if game.is_singing() { 40 } else { 1 }) == 0 {
      name_together(edit game, seat)
      prints.retain(((_, seen)) => not game.circle().named.has(seen.maker()))
      if game.part() == :hush and prints.last() is some((6, seen)) {
        expect_good_advice(game, seen)
      }

      game.sing()
    }

    words = caption_for(game, true).words
    match prints.last() {
      some((left_in, seen)) if left_in == verse => expect_good_advice(game, seen)
      some((_, seen)) if seen.faces == game.circle().sitters and not words.contains("gutters!") => {
        reminder = words.cut_text("An earlier print").1 else panic("she remembers it")
        expect follow(reminder.cut('.').0, night.seats) == game.circle().seat_of(seen.maker())
      }
      else => expect not words.contains("reached") and not words.contains("came up")
    }

    if is_last and not game.is_singing() { return }
    travel = game.circle().travel
    next_thump(edit game)
    steps.push(game.circle().travel - travel)
  }
}

test "naming the last print's maker once the song has ended takes away its count" {
  var game = mondays_tide()
  bring_up(edit game, :right, 5, 5)
  bring_up(edit game, :right, 6, 7)
  sing_to_the_end(edit game)
  expect caption_for(game, true).words.contains("The last print reached Calum after 7 passes")
  name_together(edit game, 5)
  expect not caption_for(game, true).words.contains("reached")
  game.sing()
  expect caption_for(game, true).heading == "The song has ended (two still hidden)"
  expect caption_for(game, true).words
    .ends_with("same seat. An earlier print reached Calum after 5 passes sunwise.")
}

test "the reminder and a lost tide's working pass over a named visitor's print" {
  var game = mondays_tide()
  bring_up(edit game, :right, 1, 2)
  bring_up(edit game, :left, 2, 1)
  name_together(edit game, 7)
  game.sing()
  go_to(edit game, 3, 1)
  expect caption_for(game, true).words
    == "A cold print is going round unseen. Keep thumping, and count the passes. "
      + "An earlier print reached Calum after 2 passes sunwise."
  for seat in [1, 3] {
    name_together(edit game, seat)
    game.sing()
  }

  expect game.stage == :lost and not Shell.all.any(pearl => game.has_earned(pearl))
  expect caption_for(game, true).heading == "The tide goes out with two unnamed"
  expect caption_for(game, true).words.contains(
    "Flora, Angus and Kirsty. The last print that counted reached Calum after 2 passes sunwise, from where Angus sat"
  )
}
