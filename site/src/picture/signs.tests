import ../rules/night { Night }
import ../rules/playing { at_first_thump, begin, next_thump }
import ../rules/rhythm { Thump }
import ../rules/ring { Player }
import ./frame { Blow, Frame }
import ./layout { centre }
import ./onlooker { look_at, picture_of }

test "a turn is called on the thump before the cloth goes back, and on no other" {
  for night in Night.all {
    var game = at_first_thump(night), last_step = 1, calls = 0
    while game.is_singing() {
      is_called = picture_of(game).calls_turn()
      travel = game.circle().travel
      next_thump(edit game)
      step = game.circle().travel - travel
      expect is_called == (step != last_step)
      if is_called { calls += 1 }
      last_step = step
    }

    expect calls == [0, 0, 4, 0, 4, 8][Int(night)]
  }
}

test "each ring closes steadily, and meets the hands just as the thump is due" {
  for night in Night.all {
    var game = begin(night)
    while game.is_singing() {
      length = game.rhythm.beat_length()
      var last_width = 9.0

      // A thump that's 171 ms before the beat is early, so the ring has to be well open then.
      for (lead, least_width) in [(220, 1.4), (171, 1.3), (80, 1.1), (10, 1.01), (0, 1.0)] {
        game.advance(-lead - game.rhythm.since_thump())
        picture = picture_of(game)
        width = picture.ring(:left) else panic("the ring shows")
        expect least_width <= width < last_width and picture.ring(:right) == width
        last_width = width
      }

      expect last_width == 1.0
      game.advance(length - length / 2)
    }

    expect picture_of(game).ring(:left) is none
  }
}

test "the room is dark for the thump at which a print is left, and for no other" {
  for night in Night.all {
    var game = at_first_thump(night), gutters = 0
    while game.is_singing() {
      is_dark = picture_of(game).is_dark()
      expect is_dark == (game.part() == :verses and game.circle().passes.is_empty())
      if is_dark { gutters += 1 }
      next_thump(edit game)
    }

    expect gutters == 4
  }
}

test "a thump's verdict is written beside whoever made it, and fades" {
  (thump, word) =
    each((Thump.early, "early"), (:late, "late"), (:in_time, "thump!"), (:raised_print, "cold!"))
  player = each(Player.left, :right)
  var moment = Frame { game: begin(:monday), now: 100.0 }
  moment.last_blows[player] = Blow { thump, time: 0.0 }
  expect look_at(moment).all(:words, word).map(mark => mark.grip.origin.x < centre.x)
    == [player == :left]
  moment.now = 600.0
  expect look_at(moment).all(:words, word) == []
}
