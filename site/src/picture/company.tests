import ../rules/night { Night }
import ../rules/playing { begin, next_thump }
import ../story/islanders { islander }
import ./onlooker { picture_of }
import ./point { Point }

test "a guest can be followed from chair to chair, and is seated and named by the next gutter" {
  night = each(Night.thursday, :friday, :saturday)
  var game = begin(night), last_places = Map<Int, Point>()
  while game.rhythm.waulking.verse_number < 3 {
    picture = picture_of(game, counts_aloud: true)
    for seat, sitter in game.circle().sitters {
      guest = islander(night, sitter)
      [body] = picture.all(:cutout, "{guest.name}'s body") else panic("each is drawn once")
      place = body.grip.origin
      expect (place - (last_places.get(sitter) else place)).length() < 100.0
      last_places[sitter] = place
      if game.rhythm.waulking.is_guttering() {
        expect (place - picture.chairs()[seat]).length() < 6.0
        expect picture.faces()[seat] == guest.name
        expect picture.all(:cutout, guest.called).map(name => picture.chair_near(name.grip.origin))
          == [seat]
      }
    }

    game.advance(game.rhythm.beat_length() / 10)
  }
}

test "the chairs are drawn closer together with every pass" {
  var game = begin(each(Night.monday, :saturday))
  while game.is_singing() {
    before = picture_of(game, counts_aloud: true).chairs()
    next_thump(edit game)
    after = picture_of(game, counts_aloud: true).chairs()
    for seat in 1..after.size {
      expect (after[seat] - after[seat - 1]).length() < (before[seat] - before[seat - 1]).length()
    }
  }
}
