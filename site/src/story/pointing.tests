import ../rules/playing { begin, name, next_thump, play_until_print }

test "a player who points at a seat as it changes is told to wait, and is heard a beat later" {
  var game = begin(:thursday)
  play_until_print(edit game)
  while game.rhythm.waulking.swap() is none { next_thump(edit game) }
  swap = game.rhythm.waulking.swap() else panic("two guests are changing seats")
  seat = each(swap.first, swap.second)
  name(edit game, :left, seat)
  expect finger_words(game, :left) == "Ishbel: wait till they sit"

  next_thump(edit game)
  newcomer = islander_at(game, seat).called
  expect finger_words(game, :left) == "Ishbel points at {newcomer}"
  game.whisper(:left)
  expect finger_words(game, :left) == "Ishbel whispers “{newcomer}”"
}
