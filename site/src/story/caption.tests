import ../rules/night { Kind, Night }
import ../rules/playing {
  begin, bring_up, go_to, hidden_seats, mondays_tide, name, name_together, next_thump,
  sing_to_the_end,
}
import ./description { describe_table }
import ./pointing { finger_words }

test "the words tell of each gutter, turn and change of seats, and of no others" (
  night: Night,
  kind: Kind,
  seed: u32,
) {
  var game = begin(night, seed: seed, kind: kind), last_step = 1, sitters = game.circle().sitters
  while game.is_singing() {
    words = caption_for(game, false).words
    expect words.contains("gutters") == (game.part() == :verses and game.circle().passes.is_empty())
    expect words.contains("change seats") == (game.circle().sitters != sitters)
    for seat, sitter in sitters {
      expect words.contains(islander(night, sitter).called)
        == (game.circle().sitters[seat] != sitter)
    }

    sitters = game.circle().sitters
    travel = game.circle().travel
    next_thump(edit game)
    step = game.circle().travel - travel
    expect words.contains("Turn!") == (step != last_step)
    last_step = step
  }
}

test "the words keep count of those still hidden, and say when a print has dried" {
  var game = mondays_tide()
  expect caption_for(game, true).heading == "Find the beat (three still hidden)"
  bring_up(edit game, :right, 1, 2)
  expect caption_for(game, true).heading == "Verse 1 of 6 (three still hidden)"
  name_together(edit game, 7)
  expect caption_for(game, true).heading == "That isn’t Flora. It’s the Seal Wife!"
  expect caption_for(game, true).words.ends_with("the end of it. Two are still hidden.")
  game.sing()
  expect caption_for(game, true).heading == "Verse 1 of 6 (two still hidden)"
  expect caption_for(game, true).words
    .starts_with("A print came up under Calum’s hands after 2 passes")
  name(edit game, :left, 7)
  expect finger_words(game, :left) == "Ishbel: already named"
  expect describe_table(game)
    .ends_with("Angus, Peigi, Calum, Kirsty, Donald, Flora (the Seal Wife)")

  // Verse 2's print is Kirsty's, and hasn't come up.
  go_to(edit game, 2, each(0, 1))
  name_together(edit game, 5)
  expect caption_for(game, true).words
    .ends_with("was theirs, and dries at once. One is still hidden.")
  game.sing()
  expect caption_for(game, true).words
    == "This verse’s print has dried, now that its maker is named. Keep thumping. "
      + "An earlier print reached Calum after 2 passes sunwise."
  name_together(edit game, 1)
  expect caption_for(game, true).heading == "It’s only Morag (one still hidden)"
  game.sing()
  name_together(edit game, 2)
  expect caption_for(game, true).heading == "That isn’t Angus. It’s Auntie Partan!"
  expect caption_for(game, true).words.ends_with("both claws. That’s all three.")
}

test "each tide has its day's visitor and the next two days', and nothing in it is said twice" {
  visitors = [
    "the Seal Wife", "the Tangle Man", "Auntie Partan", "the Conger Boy", "the Lantern Widow",
    "Grandmother Ebb", "the Seal Wife", "the Tangle Man",
  ]
  var said = Set<Text>()
  for night in Night.all {
    for kind in Kind.all {
      var game = Game(night, 1, kind: kind)
      said.add(caption_for(game, false).words)
      game.sing()
      sing_to_the_end(edit game)
      for index, seat in hidden_seats(game) {
        name_together(edit game, seat)
        expect caption_for(game, false).heading.ends_with("It’s {visitors[Int(night) + index]}!")
        said.add(caption_for(game, false).words.first_bytes(30))
        game.sing()
      }

      sing_to_the_end(edit game)
      said.add(caption_for(game, false).words)
    }
  }

  expect said.size == 6 * (3 + 5)
}

// The words up to any news of this beat's turn or change of seats.
pub fn before_news(game: Game, words: Str) -> Text { words.strip_suffix(news(game)) else words }
