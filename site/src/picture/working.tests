import ../rules/night { Kind, Night }
import ../rules/playing {
  begin, bring_up, innocent_seats, mondays_tide, name_together, next_thump, sing_to_the_end,
  tide_with, with_print_under_calum,
}
import ../rules/ring { Player, is_neighbour_seat, neighbour_seats }
import ../story/islanders { Islander }
import ./company
import ./frame { Frame }
import ./moments { carry_on, until_dry, wash_over }
import ./onlooker { Picture, along, clearance, look_at, nearest }
import ./tracing { Mark }

// Wastes both washes, and looks at the picture this many milliseconds later.
fn lose(take game: Game, after: Size = until_dry) -> Picture {
  seats = innocent_seats(game).filter(seat => not game.is_changing(seat))
  var moment = Frame { game }
  wash_over(edit moment, seats[0], watch: 0)
  carry_on(edit moment, breath: 0)
  wash_over(edit moment, seats[1], watch: after)
  expect moment.game.stage == :lost
  look_at(moment)
}

// Whatever lane it's in, a pass starts and ends in line with a seat.
fn seat_at(picture: Picture, point: Point) -> Int {
  seats = picture.ruler.seats
  spokes = List.filled_by(
    seats * 41,
    index => picture.ruler.cloth(F64(index % seats), outward: F64(index / seats) * 4.0 - 90.0),
  )
  nearest(spokes, point) % seats
}

// The seats that the path runs through. Each pass has its number on it, and an arrowhead at its
// end.
fn seats_passed(picture: Picture) -> List<Int> {
  var seats = List<Int>()
  for index, pass in picture.passes() {
    points = along(pass)
    (from, to) = (points[0], points[points.size - 1])
    if index == 0 { seats.push(seat_at(picture, from)) }
    expect seats.last() == seat_at(picture, from)
    seats.push(seat_at(picture, to))
    [number] = picture.all(:words, "{index + 1}") else panic("each pass is numbered once")
    expect points.any(point => (point - number.grip.origin).length() < 6.0)
    expect picture.has_arrowhead(pass, to)
  }

  seats
}

fn expect_apart(labels: [Label]) {
  for index, label in labels {
    for other in labels[..index] {
      offset = label.place - other.place
      widths = width_of(label.text, label.height) + width_of(other.text, other.height)
      expect offset.x.abs() > widths / 2.0 + 5.0
        or offset.y.abs() > (label.height + other.height) / 2.0 + 3.0
    }
  }
}

fn is_name(mark: Mark) -> Bool {
  mark.kind == :cutout and Islander.all.any(it => it.called == mark.text)
}

// Every chair has its name, and nothing at all is drawn after them.
fn names_in_front(picture: Picture) -> List<Label> {
  names = picture.marks[picture.marks.size - picture.ruler.seats..]
  expect names.all(mark => is_name(mark) and mark.grip.opacity == 1.0 and mark.grip.clip == "")
  expect names.map(name => name.text.lower_ascii()) == picture.faces()
  names.map(mark => Label { text: mark.text, place: mark.grip.origin, height: 15.0, colour: "" })
}

// No words touch any others, and nothing but the names is drawn after them.
fn expect_readable(picture: Picture) {
  first = picture.marks.find_where(mark => mark.kind == :words and mark.text == "1")
    else panic("it's numbered")
  marks = picture.marks[first..picture.marks.size - picture.ruler.seats]
  expect marks.all(mark => mark.kind == :words and mark.grip.opacity == 1.0)
  expect_apart(
    names_in_front(picture) + marks.map(mark => Label {
      text: mark.text,
      place: mark.grip.origin,
      height: mark.width,
      colour: mark.colour,
    })
  )
}

// The chairs at the two ends of each dashed line.
fn moves(picture: Picture) -> List<(Int, Int)> {
  picture.marks.filter(mark => mark.grip.is_dashed).map(mark => {
    [from, _, to] = mark.points() else panic("it has one bend")
    (picture.chair_near(from), picture.chair_near(to))
  })
}

test "a lost Friday shows the print's path, with its turn, and all seven numbers" {
  picture = lose(with_print_under_calum(:friday, 70, 1))
  expect seats_passed(picture) == [9, 10, 11, 10, 9, 8, 7, 6]
  expect picture.all(:words, "turn").size == 1
  expect_readable(picture)
}

test "all twelve names and the path's numbers can be read on a lost Friday's tide" {
  var moment = Frame { game: tide_with(:friday, [2, 4, 10], seed: 1485) }
  bring_up(edit moment.game, :left, 1, 8)
  for seat in [8, 3] {
    carry_on(edit moment, breath: 0)
    wash_over(edit moment, seat, watch: 0)
  }

  expect moment.game.stage == :lost and playing.hidden_seats(moment.game) == [2, 4, 10]
  for now in [0.0, 2200.0, 3000.0, 9000.0] {
    picture = look_at(Frame { ..moment, now })
    expect names_in_front(picture).size == 12
    if now >= 3000.0 { expect_readable(picture) }
  }
}

test "a lost night's names are in front with no path too, and keep off the visitors' eyes" (
  night: Night,
  kind: Kind,
  seed: u32,
) {
  var game = begin(night, seed: seed, kind: kind)
  sing_to_the_end(edit game)
  if kind == :tide {
    name_together(edit game, playing.hidden_seats(game)[seed % 3])
    game.sing()
  }

  picture = lose(game)
  expect_apart(names_in_front(picture))
  pupils = picture.pupils()
  expect pupils.size == 2 * kind.strangers
  for name in picture.marks.filter(is_name) {
    written = Mark { ..name, width: 15.0 }
    expect pupils.all(pupil => pupil.points().all(point => clearance(written, point) > 5.0))
  }
}

test "there's no path without a print, or before the paint has run" {
  var game = begin(:friday)
  sing_to_the_end(edit game)
  picture = lose(game)
  expect picture.passes() == [] and picture.words() == [] and picture.trails().size == 3
  expect lose(with_print_under_calum(:friday, 70, 1), after: 2200).passes() == []
}

test "a lost tide's path is of the latest print whose maker is hidden" {
  var game = mondays_tide()
  bring_up(edit game, :right, 1, 2)
  if each(true, false) { bring_up(edit game, :left, 2, 1) }
  name_together(edit game, 7)
  game.sing()
  expect seats_passed(lose(game)) == [2, 3, 4]
}

test "there's no path if the only print was a named visitor's" {
  var game = mondays_tide()
  bring_up(edit game, :right, 1, 2)
  name_together(edit game, 2)
  game.sing()
  sing_to_the_end(edit game)
  expect lose(game).passes() == []
}

test "the path is the one that the print took, however long, and leads on to where its maker is now" (
  night: Night,
  kind: Kind,
  seed: u32,
) {
  set_time_limit(120s)
  var game = begin(night, seed: seed, kind: kind), path = List<Int>(), maker = 0, turns = 0
  while game.part() != :verses { next_thump(edit game) }
  while game.is_singing() {
    if game.rhythm.waulking.is_guttering() {
      path = []
      turns = 0
    }

    path.push(
      List
          .filled_by(night.seats, seat => seat)
          .first_where(seat => game.circle().has_print_at(seat))
        else panic("there's a print")
    )
    if path.size == 1 { maker = game.circle().sitters[path[0]] }
    if Player.all.any(player => game.thump(player) == :raised_print) {
      var later = copy game
      if seed % 2 == 0 { sing_to_the_end(edit later) }
      picture = lose(later)
      expect seats_passed(picture) == path and picture.all(:words, "turn").size == turns
      seat = later.circle().seat_of(maker)
      expect moves(picture) == if seat == path[0] { [] } else { [(path[0], seat)] }
      expect picture.trails() == [] and picture.arrows() == []
      expect_readable(picture)
    }

    if game.rhythm.waulking.is_turning() { turns += 1 }
    next_thump(edit game)
  }
}

// The widest name's strip of paper reaches 47 to each side, and 12 above and below.
fn expect_off_name(labels: [Label], name: Point) {
  for label in labels {
    offset = label.place - name
    expect offset.x.abs() > 49.0 + width_of(label.text, label.height) / 2.0
      or offset.y.abs() > 14.0 + label.height / 2.0
  }
}

test "every path that a song can give has room for its words, however far the tweed has shrunk" {
  set_time_limit(120s)
  night = each(Night.all)
  var verses = Set<List<Way>>()
  for seed in 0..40 {
    for verse in Game(night, seed).rhythm.waulking.song.verses {
      // After a cut, Saturday's verses may be sung the other way round.
      for sung in Way.all.map(way => verse.setting_off(way)) {
        verses.add(List.filled_by(sung.beats - 1, beat => sung.way_after(beat)))
      }
    }
  }

  for ways in verses {
    for origin in neighbour_seats(night.seats) {
      for count in 1..=ways.size {
        seat = (origin + ways[..count].sum(way => way.step)).floor_mod(night.seats)
        if is_neighbour_seat(seat, night.seats) { continue }
        legs = legs_of(Sighting {
          seat,
          seats: night.seats,
          passes: ways[..count],
          sitters_at_gutter: List.filled(night.seats, 0),
        })

        for inches in 280..=360 by 4 {
          layout = Layout { seats: night.seats, share: F64(inches) / 360.0 }
          labels = labels_of(Track { layout, last_lane: legs[count - 1].last_lane }, legs)

          expect_apart(labels)
          for chair in 0..night.seats { expect_off_name(labels, company.name_place(layout, chair)) }
        }
      }
    }
  }
}
