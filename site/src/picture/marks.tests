import ../rules/night { Kind, Night }
import ../rules/playing {
  begin, bring_up, innocent_seats, name_and_cut, name_together, next_thump, play_until_print,
  sing_to_the_end, stranger_seat, tide_with, with_print_under_calum,
}
import ../rules/rhythm { Thump }
import ../rules/ring { is_neighbour_seat }
import ../story/islanders { islander }
import ./frame { Blow, Frame }
import ./layout { centre }
import ./onlooker {
  Picture, along, clearance, crayon_of, is_arrowhead, is_bold_line_of, is_head, look_at, picture_of,
}

test "Eilidh's count, the print and its label agree with a tally of the passes" (
  night: Night,
  seed: u32,
) {
  set_time_limit(120s)
  var game = begin(night, seed: seed), sunwise = 0, widdershins = 0
  var prints = List<Int>(), label = List<Text>()
  while game.part() != :verses { next_thump(edit game) }
  while game.is_singing() {
    if game.rhythm.waulking.is_guttering() {
      sunwise = 0
      widdershins = 0
      prints = []
      label = []
    }

    for player in Player.all {
      if game.thump(player) != :raised_print { continue }
      prints = [player.seat(night.seats)]

      // No one number is right for a print that has gone both ways.
      label = if sunwise > 0 and widdershins > 0 { [] } else { ["{sunwise + widdershins} back"] }
    }

    picture = picture_of(game, counts_aloud: true)
    expect (picture.count_of(:sunwise) else 0) == sunwise
    expect (picture.count_of(:widdershins) else 0) == widdershins
    expect picture.prints() == prints and picture.print_labels() == label
    for text in label {
      expect picture.all(:words, text).map(mark => mark.grip.origin.x < centre.x) == [prints == [0]]
    }

    travel = game.circle().travel
    next_thump(edit game)
    if game.circle().travel > travel { sunwise += 1 } else { widdershins += 1 }
  }

  // The last verse's print and its label stay until the night is settled, whether it's won or lost.
  expect picture_of(game, counts_aloud: true).prints() == prints
    and picture_of(game, counts_aloud: true).print_labels() == label
  expect picture_of(game).print_labels() == []
  name_together(edit game, innocent_seats(game)[0])
  game.sing()
  expect picture_of(game, counts_aloud: true).prints() == prints
    and picture_of(game, counts_aloud: true).print_labels() == label
  name_together(edit game, [stranger_seat(game), innocent_seats(game)[1]][seed % 2])
  expect picture_of(game, counts_aloud: true).print_labels() == []
  game.sing()
  expect picture_of(game, counts_aloud: true).print_labels() == []
}

test "the last verse's print still has its label when the song has ended" {
  var game = with_print_under_calum(:monday, 0, 4)
  expect picture_of(game, counts_aloud: true).print_labels() == ["2 back"]
  sing_to_the_end(edit game)
  expect game.part() == :hush and picture_of(game, counts_aloud: true).print_labels() == ["2 back"]
}

test "Eilidh writes no count unless she's counting aloud" {
  var game = begin(:tuesday)
  play_until_print(edit game)
  is_asked = each(false, true)
  picture = picture_of(game, counts_aloud: is_asked)
  expect (picture.count_of(:sunwise) is not none) == is_asked
  expect picture.print_labels().is_empty() != is_asked and picture.prints().size == 1
}

test "a trail joins just the seats whose guests have changed places since the gutter" (seed: u32) {
  set_time_limit(120s)
  var game = begin([Night.thursday, :friday, :saturday][seed % 3], seed: seed)
  var moves = List<List<Int>>()
  while game.rhythm.waulking.verse_number < 3 {
    sitters = game.circle().sitters
    next_thump(edit game)
    moved = List
      .filled_by(sitters.size, seat => seat)
      .filter(seat => game.circle().sitters[seat] != sitters[seat])
    if game.rhythm.waulking.is_guttering() {
      expect moves.size >= 3 or game.rhythm.waulking.verse_number == 1
      moves = []
    }

    if not moved.is_empty() { moves.push(moved) }
    expect picture_of(game, counts_aloud: true).trails() == moves
  }
}

test "the changes of seat that are cut have no trails, and nobody gets up for them" {
  var game = tide_with(:thursday, [4, 7, 2]), trails = List<Int>()
  bring_up(edit game, :right, 1, 1)
  name_and_cut(edit game, 4)
  for _ in 2..16 {
    next_thump(edit game)
    picture = picture_of(game, counts_aloud: true)
    trails.push(picture.trails().size)

    // A guest has no name while they're on their feet.
    named =
      game.circle().sitters.count(it => picture.all(:cutout, islander(:thursday, it).called) != [])
    expect named == if game.circle().passes.size % 4 < 2 { 10 } else { 8 }
  }

  expect trails == [1, 1, 0, 0, 1, 1, 1, 1, 2, 2, 2, 2, 3, 3]
}

test "the cloth is drawn going straight on through the dark, after a cut between two turns" (
  seed: u32,
) {
  var game = tide_with(:saturday, [6, 9, 2], seed: seed)
  bring_up(edit game, :right, 1, 1)
  name_and_cut(edit game, 6)
  playing.go_to(edit game, 1, 3)
  var last = F64(game.circle().travel)
  while game.circle().passes.size != 1 {
    game.advance(50)
    place = F64(game.circle().travel) + motion.slide(game)
    expect -0.2 < place - last <= 0.0 and motion.heading(game) == :widdershins
    last = place
  }
}

test "a guest can be followed from chair to chair, and is seated and named by the next gutter" {
  night = each(Night.thursday, :friday, :saturday)
  var game = begin(night), last_places = Map<Int, point.Point>()
  while game.rhythm.waulking.verse_number < 3 {
    picture = picture_of(game, counts_aloud: true)
    for seat, sitter in game.circle().sitters {
      guest = islander(night, sitter)
      [body] = picture.all(:cutout, "{guest.name}'s body") else panic("each is drawn once")
      place = body.grip.origin
      expect (place - (last_places.get(sitter) else place)).length() < 100.0
      last_places[sitter] = place
      if game.rhythm.waulking.is_guttering() {
        expect (place - picture.chairs()[seat]).length() < 6.0
        expect picture.faces()[seat] == guest.name
        expect picture.all(:cutout, guest.called).map(name => picture.chair_near(name.grip.origin))
          == [seat]
      }
    }

    game.advance(game.rhythm.beat_length() / 10)
  }
}

test "a ring goes round the seat that a player points at, and is whole once they've whispered" {
  (night, player) = (each(Night.monday, :saturday), each(Player.left, :right))
  var game = begin(night)
  sing_to_the_end(edit game)
  for presses in 1..=night.seats {
    seat = (player.seat(night.seats) + presses) % night.seats
    game.point(player, :sunwise)
    for has_whispered in [false, is_neighbour_seat(seat, night.seats)] {
      picture = picture_of(game, counts_aloud: true)
      rings = picture.rings_of(player)
      expect rings.map(ring => (picture.chair_near(ring.grip.origin), ring.grip.is_dashed))
        == [(seat, not has_whispered)]
      expect picture.all(:words, "psst").is_empty() != has_whispered
      game.whisper(player)
    }
  }
}

test "a cleared neighbour keeps their tick wherever they sit, and the jar has one wash left" (
  seed: u32,
) {
  var game = begin(:saturday, seed: seed)
  play_until_print(edit game)
  before = look_at(Frame { game }, is_detailed: true)
  expect before.all(:words, "2 washes").size == 1
  seat = innocent_seats(game)[0]
  neighbour = islander(:saturday, game.circle().sitters[seat])
  if game.is_changing(seat) { next_thump(edit game) }
  name_together(edit game, seat)
  game.sing()
  sing_to_the_end(edit game)

  picture = look_at(Frame { game }, is_detailed: true)
  ticks = picture.ticks()
  expect ticks.map(tick => picture.faces()[picture.chair_near(tick.grip.origin)])
    == [neighbour.name]
  expect picture.all(:words, "1 wash").size == 1
  expect picture.all(:words, neighbour.called).size == 1

  // A cutout is kept by its name, so the emptier jar needs a new one.
  expect picture.marks.any(mark => mark.kind == :cutout and before.all(:cutout, mark.text) == [])
}

test "a thump's verdict is written beside whoever made it, and fades" {
  (thump, word) =
    each((Thump.early, "early"), (:late, "late"), (:in_time, "thump!"), (:raised_print, "cold!"))
  player = each(Player.left, :right)
  var moment = Frame { game: begin(:monday), now: 100.0 }
  moment.last_blows[player] = Blow { thump, time: 0.0 }
  expect look_at(moment).all(:words, word).map(mark => mark.grip.origin.x < centre.x)
    == [player == :left]
  moment.now = 600.0
  expect look_at(moment).all(:words, word) == []
}

test "the chairs are drawn closer together with every pass" {
  var game = begin(each(Night.monday, :saturday))
  while game.is_singing() {
    before = picture_of(game, counts_aloud: true).chairs()
    next_thump(edit game)
    after = picture_of(game, counts_aloud: true).chairs()
    for seat in 1..after.size {
      expect (after[seat] - after[seat - 1]).length() < (before[seat] - before[seat - 1]).length()
    }
  }
}

test "all that the players go by is drawn after the table, and what's on a guest after the guests" (
  seed: u32,
) {
  var game = with_print_under_calum(:thursday, seed, 4)
  while game.rhythm.waulking.beat < 3 or game.rhythm.waulking.swap() is not none {
    next_thump(edit game)
  }

  name_together(edit game, innocent_seats(game)[0])
  game.sing()
  whole = picture_of(game, counts_aloud: true)
  table_end = whole.marks.find_last_where(is_arrowhead) else panic("the arrows finish the table")
  over_table = Picture { ..whole, marks: whole.marks[table_end..] }
  expect over_table.trails() == whole.trails() and over_table.trails() != []
  expect over_table.print_labels().size == 1 and over_table.count_of(:sunwise) is not none

  guests_end = whole.marks.find_last_where(is_head) else panic("there are guests")
  over_guests = Picture { ..whole, marks: whole.marks[max(table_end, guests_end)..] }
  expect over_guests.prints().size == 1 and over_guests.ticks() != []
  for player in Player.all {
    expect over_guests.ring(player) == 1.0
    expect over_guests.lines(crayon_of(player)).any(mark => mark.grip.is_dashed)
  }
}

test "a ring misses its own sitter's name, and every name is on clean paper in front of the rings" {
  (night, kind) = (each(Night.monday, :wednesday, :saturday), each(Kind.all))
  var game = begin(night, kind: kind)
  sing_to_the_end(edit game)
  for _ in 0..night.seats {
    for player in Player.all { game.point(player, :sunwise) }
    game.whisper(:left)
    picture = look_at(Frame { game }, is_detailed: true)
    for player in Player.all {
      front = picture.marks.find_last_where(mark => is_bold_line_of(mark, player))
        else panic("there's a ring")
      ring = picture.marks[front]
      expect ring.text.ends_with("Z")
      for seat, sitter in game.circle().sitters {
        name = picture.marks.find_where(
          mark => mark.kind == :words and mark.text == islander(night, sitter).called
        ) else panic("everyone has a name")
        expect name > front and picture.marks[name - 1].colour == paper
        if seat != game.whispers.finger(player).seat { continue }
        expect along(ring).all(point => clearance(picture.marks[name], point) > ring.width)
      }
    }
  }
}
