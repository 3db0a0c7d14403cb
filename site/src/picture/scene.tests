// What's in front of what.
import ../rules/night { Kind, Night }
import ../rules/playing {
  begin, innocent_seats, name_together, next_thump, sing_to_the_end, with_print_under_calum,
}
import ../rules/ring { Player }
import ../story/islanders { islander }
import ./colours { paper }
import ./frame { Frame }
import ./onlooker {
  Picture, along, clearance, crayon_of, is_arrowhead, is_bold_line_of, is_head, look_at, picture_of,
}

test "all that the players go by is drawn after the table, and what's on a guest after the guests" (
  seed: u32,
) {
  var game = with_print_under_calum(:thursday, seed, 4)
  while game.rhythm.waulking.beat < 3 or game.rhythm.waulking.swap() is not none {
    next_thump(edit game)
  }

  name_together(edit game, innocent_seats(game)[0])
  game.sing()
  whole = picture_of(game, counts_aloud: true)
  table_end = whole.marks.find_last_where(is_arrowhead) else panic("the arrows finish the table")
  over_table = Picture { ..whole, marks: whole.marks[table_end..] }
  expect over_table.trails() == whole.trails() and over_table.trails() != []
  expect over_table.print_labels().size == 1 and over_table.count_of(:sunwise) is not none

  guests_end = whole.marks.find_last_where(is_head) else panic("there are guests")
  over_guests = Picture { ..whole, marks: whole.marks[max(table_end, guests_end)..] }
  expect over_guests.prints().size == 1 and over_guests.ticks() != []
  for player in Player.all {
    expect over_guests.ring(player) == 1.0
    expect over_guests.lines(crayon_of(player)).any(mark => mark.grip.is_dashed)
  }
}

test "a ring misses its own sitter's name, and every name is on clean paper in front of the rings" {
  (night, kind) = (each(Night.monday, :wednesday, :saturday), each(Kind.all))
  var game = begin(night, kind: kind)
  sing_to_the_end(edit game)
  for _ in 0..night.seats {
    for player in Player.all { game.point(player, :sunwise) }
    game.whisper(:left)
    picture = look_at(Frame { game }, is_detailed: true)
    for player in Player.all {
      front = picture.marks.find_last_where(mark => is_bold_line_of(mark, player))
        else panic("there's a ring")
      ring = picture.marks[front]
      expect ring.text.ends_with("Z")
      for seat, sitter in game.circle().sitters {
        name = picture.marks.find_where(
          mark => mark.kind == :words and mark.text == islander(night, sitter).called
        ) else panic("everyone has a name")
        expect name > front and picture.marks[name - 1].colour == paper
        if seat != game.whispers.finger(player).seat { continue }
        expect along(ring).all(point => clearance(picture.marks[name], point) > ring.width)
      }
    }
  }
}
