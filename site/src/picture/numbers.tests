// The numbers that the players count by are true, and can always be read.
import random
import ../rules/night { Night }
import ../rules/playing {
  begin, bring_up, go_to, hidden_seats, innocent_seats, name_together, next_thump, play_until_print,
  sing_to_the_end, stranger_seat, tide_with, with_print_under_calum,
}
import ../rules/ring { Player }
import ./colours
import ./frame { Frame }
import ./lettering
import ./moments { carry_on, play_on, until_words, wash_over }
import ./onlooker { Picture, along, clearance, is_print_label, look_at, picture_of }
import ./point { Point, at }
import ./tracing { Mark }

test "Eilidh's count, the print and its label agree with a tally of the passes" (
  night: Night,
  seed: u32,
) {
  set_time_limit(120s)
  var game = begin(night, seed: seed), sunwise = 0, widdershins = 0
  var prints = List<Int>(), label = List<Text>()
  while game.part() != :verses { next_thump(edit game) }
  while game.is_singing() {
    if game.rhythm.waulking.is_guttering() {
      sunwise = 0
      widdershins = 0
      prints = []
      label = []
    }

    for player in Player.all {
      if game.thump(player) != :raised_print { continue }
      prints = [player.seat(night.seats)]

      // No one number is right for a print that has gone both ways.
      label = if sunwise > 0 and widdershins > 0 { [] } else { ["{sunwise + widdershins} back"] }
    }

    picture = picture_of(game, counts_aloud: true)
    expect (picture.count_of(:sunwise) else 0) == sunwise
    expect (picture.count_of(:widdershins) else 0) == widdershins
    expect picture.prints() == prints and picture.print_labels() == label
    for text in label {
      expect picture.all(:words, text).map(mark => mark.grip.origin.x < centre.x) == [prints == [0]]
    }

    travel = game.circle().travel
    next_thump(edit game)
    if game.circle().travel > travel { sunwise += 1 } else { widdershins += 1 }
  }

  // The last verse's print and its label stay until the night is settled, whether it's won or lost.
  expect picture_of(game, counts_aloud: true).prints() == prints
    and picture_of(game, counts_aloud: true).print_labels() == label
  expect picture_of(game).print_labels() == []
  name_together(edit game, innocent_seats(game)[0])
  game.sing()
  expect picture_of(game, counts_aloud: true).prints() == prints
    and picture_of(game, counts_aloud: true).print_labels() == label
  name_together(edit game, [stranger_seat(game), innocent_seats(game)[1]][seed % 2])
  expect picture_of(game, counts_aloud: true).print_labels() == []
  game.sing()
  expect picture_of(game, counts_aloud: true).print_labels() == []
}

test "the last verse's print still has its label when the song has ended" {
  var game = with_print_under_calum(:monday, 0, 4)
  expect picture_of(game, counts_aloud: true).print_labels() == ["2 back"]
  sing_to_the_end(edit game)
  expect game.part() == :hush and picture_of(game, counts_aloud: true).print_labels() == ["2 back"]
}

test "Eilidh writes no count unless she's counting aloud" {
  var game = begin(:tuesday)
  play_until_print(edit game)
  is_asked = each(false, true)
  picture = picture_of(game, counts_aloud: is_asked)
  expect (picture.count_of(:sunwise) is not none) == is_asked
  expect picture.print_labels().is_empty() != is_asked and picture.prints().size == 1
}

// A print's label, and the running counts with the names of their ways.
fn is_counted_by(mark: Mark) -> Bool {
  is_count = mark.text.to_int() is not none or mark.text is "sunwise" | "widdershins"
  is_print_label(mark) or (mark.kind == :words and is_count)
}

// The corners and the middles of the sides of the box that these words fill.
fn outline_of(words: Mark) -> List<Point> {
  reach = at(lettering.width_of(words.text, words.width), words.width) * words.grip.scale / 2.0
  [-1.0, 0.0, 1.0].flat_map(
    x => [-1.0, 0.0, 1.0].map(y => words.grip.origin + at(x * reach.x, y * reach.y))
  )
}

// Inside a shape with no dents, a point is on the same side of every edge.
fn is_under(patch: Mark, words: Mark) -> Bool {
  if patch.kind != :solid or patch.colour != colours.paper { return false }
  edge = along(patch)
  outline_of(words).all(point => {
    turns = List.filled_by(edge.size - 1, index => {
      (from, to) = (edge[index] - point, edge[index + 1] - point)
      from.x * to.y - from.y * to.x
    })

    turns.all(turn => turn >= 0.0) or turns.all(turn => turn <= 0.0)
  })
}

// Gives the numbers. Each has to be on clean paper, with nothing but the others in front of it.
fn read_numbers(picture: Picture) -> List<Text> {
  numbers = picture.marks.filter(is_counted_by)
  first = picture.marks.size - numbers.size
  expect picture.marks[first..].all(is_counted_by)
  patches = picture.marks[first - numbers.size..first]
  for words in numbers {
    expect patches.any(patch => is_under(patch, words))
    for other in numbers.filter(other => other != words) {
      expect outline_of(other).all(point => clearance(words, point) > 4.0)
    }
  }

  numbers.map(words => words.text)
}

// Names a stranger as soon as they're seated, and takes the song up at once.
fn meet(edit moment: Frame, sitter: Int) {
  while moment.game.is_changing(moment.game.circle().seat_of(sitter)) { play_on(edit moment, 100) }
  wash_over(edit moment, moment.game.circle().seat_of(sitter), watch: until_words)
  carry_on(edit moment, breath: 0)
}

test "Auntie Partan's claw leaves Ishbel's label readable, to the end of the song and after" {
  var moment = Frame { game: tide_with(:tuesday, [8, 11, 9]), counts_aloud: true }
  for (verse, passes, sitter) in [(1, 4, 8), (2, 1, 11)] {
    bring_up(edit moment.game, :left, verse, passes)
    meet(edit moment, sitter)
  }

  bring_up(edit moment.game, :left, 6, 3)
  moment.sighted_at = moment.now
  while moment.game.is_singing() {
    play_on(edit moment, 90)
    expect read_numbers(look_at(moment)).has("3 back")
  }

  expect moment.game.part() == :hush and read_numbers(look_at(moment)) == ["3 back"]
}

test "visitors beside both players hide neither player's label nor either count, at 280 inches" {
  player = each(Player.all)

  // Whoever will be in these seats for verse 5 is made a stranger. The third leaves its print.
  var rehearsal = playing.begin(:saturday, kind: :tide)
  go_to(edit rehearsal, 5, 0)
  seats = [13, 8, (player.seat(14) - 2).floor_mod(14)]
  strangers = seats.map(seat => rehearsal.circle().sitters[seat])
  var moment = Frame { game: tide_with(:saturday, strangers), counts_aloud: true }
  for sitter in strangers[..2] {
    play_until_print(edit moment.game)
    meet(edit moment, sitter)
  }

  bring_up(edit moment.game, player, 5, 2)
  moment.sighted_at = moment.now
  expect moment.game.rhythm.tweed.inches() == 280
  var shown = List<Text>()
  while not shown.has("widdershins") {
    play_on(edit moment, 70)
    shown = read_numbers(look_at(moment))
    expect shown.has("2 back") and shown.has("sunwise")
    expect [13, 8].map(seat => moment.game.circle().sitters[seat]) == strangers[..2]
  }
}

test "every number is readable in any frame of any tide, whoever is named and whoever walks by" (
  night: Night,
  seed: u32,
) {
  set_time_limit(240s)
  var rng = random.new(seed)
  var moment = Frame { game: playing.begin(night, seed: seed, kind: :tide), counts_aloud: true }
  while moment.game.is_singing() {
    next_thump(edit moment.game)
    if moment.game.thump(Player.all[rng.below(2)]) == :raised_print {
      moment.sighted_at = moment.now
    }

    for player in Player.all { moment.game.point(player, :sunwise) }
    hidden = hidden_seats(moment.game)
    if moment.game.can_whisper() and hidden.size > 1 and rng.below(4) == 0 {
      meet(edit moment, moment.game.circle().sitters[hidden[rng.below(hidden.size)]])
    }

    moment.now += 400.0
    if rng.below(3) > 0 { continue }
    var later = copy moment
    play_on(edit later, rng.below(later.game.rhythm.beat_length()))
    is_counting = later.game.part() == :verses and not later.game.rhythm.waulking.is_guttering()
    expect read_numbers(look_at(later)).size >= if is_counting { 2 } else { 0 }
  }
}
