// The players count by the picture, so it mustn't lie to them.
import ../rules/game { Game, Stage }
import ../rules/night { Night }
import ../rules/playing {
  at_first_thump, begin, bring_up, go_to, innocent_seats, name_and_cut, name_together, next_thump,
  play_until_print, sing_to_the_end, stranger_seat, tide_with,
}
import ../rules/ring { Player }
import ../story/islanders { islander }
import ./motion
import ./onlooker { picture_of, way_round }
import ./point { Point }

test "the seats go clockwise, and each sitter holds the cloth in front of their own chair" {
  for night in Night.all {
    picture = picture_of(Game(night, 1))
    expect picture.chairs() == List.filled_by(night.seats, seat => picture.ruler.chair(seat))
    arms = picture.arms()
    expect arms.size == 2 * night.seats
    for arm in arms {
      [shoulder, _, hand] = arm.points() else panic("an arm has an elbow")
      expect picture.chair_near(shoulder) == picture.seat_before(hand)
      expect (hand - shoulder).length() < 170.0
    }
  }
}

test "the cloth is drawn moving one seat between thumps, the way that the arrows point" {
  for night in Night.all {
    var game = at_first_thump(night), fold = 0.5
    while game.is_singing() {
      picture = picture_of(game)
      drift = picture.drift_from(fold)
      fold += drift
      expect drift.abs() < 0.4
      if drift.abs() > 0.01 and game.rhythm.since_thump().abs() > game.rhythm.beat_length() / 4 {
        expect picture.arrows().map(way => F64(way.step)) == List.filled(night.seats, drift.sign())
      }

      if game.rhythm.since_thump().abs() < game.rhythm.beat_length() / 5 {
        expect (fold - 0.5 - F64(game.circle().travel)).abs() < 0.01
        expect picture.folds().size == night.seats
        expect picture.arrows() == List.filled(night.seats, game.rhythm.waulking.way())
      }

      game.advance(game.rhythm.beat_length() / 9)
    }
  }
}

fn hands(game: Game) -> List<Point> {
  picture_of(game).all(:cutout, "hand").map(hand => hand.grip.origin)
}

test "everyone who's seated pushes the cloth the way that it goes" {
  var game = at_first_thump(:saturday)
  while game.is_singing() {
    (before, way) = (hands(game), game.rhythm.waulking.way())
    is_seated = List.filled_by(14, seat => motion.walker(game, seat) is none)
    game.advance(game.rhythm.beat_length() * 2 / 5)
    expect before.size == 28
    for index, hand in hands(game) {
      if is_seated[index / 2] { expect way_round(before[index], hand) == way }
    }

    next_thump(edit game)
  }
}

test "the cloth is drawn going straight on through the dark, after a cut between two turns" (
  seed: u32,
) {
  var game = tide_with(:saturday, [6, 9, 2], seed: seed)
  bring_up(edit game, :right, 1, 1)
  name_and_cut(edit game, 6)
  go_to(edit game, 1, 3)
  var last = F64(game.circle().travel)
  while game.circle().passes.size != 1 {
    game.advance(50)
    place = F64(game.circle().travel) + motion.slide(game)
    expect -0.2 < place - last <= 0.0 and motion.heading(game) == :widdershins
    last = place
  }
}

test "a player who goes only by the picture finds the stranger, in any verse" (
  night: Night,
  seed: u32,
  player: Player,
  skipped: u8,
) {
  set_time_limit(120s)
  var game = begin(night, seed: seed)
  while game.rhythm.waulking.verse_number <= skipped % 4 { next_thump(edit game) }
  var picture = picture_of(game), moved = 0.0
  expect picture.is_dark()
  faces = picture.faces()
  fold = picture.folds()[0]
  while picture.prints().is_empty() {
    expect game.is_singing()
    if picture.ring(player) == 1.0 { _ = game.thump(player) }
    game.advance(80)
    picture = picture_of(game)
    moved += picture.drift_from(fold + moved)
  }

  suspect = faces[(picture.prints()[0] - moved.round().to_int_clamped()).floor_mod(faces.size)]
  sing_to_the_end(edit game)
  name_together(edit game, picture_of(game).faces().find(suspect) else panic("nobody leaves"))
  expect game.stage == :met_all
}

test "naming the stranger just as they get up to change chairs doesn't waste a wash" {
  var game = begin(:saturday)
  play_until_print(edit game)
  seat = stranger_seat(game)
  face = picture_of(game).faces()[seat]
  while stranger_seat(game) == seat { game.advance(100) }

  expect picture_of(game).faces()[seat] == face
  name_together(edit game, seat)
  expect game.cleared == []
}

test "a wash goes over the guest who's drawn at that chair, and not one who's on the way" (
  seed: u32,
  delay: u16,
) {
  set_time_limit(120s)
  var game = begin([Night.thursday, :friday, :saturday][seed % 3], seed: seed)
  play_until_print(edit game)
  while not game.rhythm.waulking.is_guttering() { next_thump(edit game) }
  faces = picture_of(game).faces()
  game.advance(delay % 8000)
  picture = picture_of(game)
  for seat, chair in picture.chairs() {
    var tried = copy game
    name_together(edit tried, seat)
    sitter = tried.circle().named.last() else tried.cleared.last() else continue
    name = islander(game.night(), sitter).name
    place = picture.all(:cutout, "{name}'s body")[0].grip.origin
    old_chair = picture.chairs()[faces.find(name) else panic("nobody comes in late")]
    expect (place - chair).length() <= (place - old_chair).length()
  }
}

test "the cloth isn't drawn making a pass again after a wasted wash" {
  var game = begin(:monday)
  play_until_print(edit game)
  game.advance(game.rhythm.beat_length() * 3 / 5)
  name_together(edit game, innocent_seats(game)[0])
  folds = picture_of(game).folds()
  game.sing()
  expect picture_of(game).folds() == folds
}

test "the cloth lies still through a wasted wash, and doesn't jump when the song is taken up" (
  night: Night,
  seed: u32,
  delay: u16,
) {
  var game = begin(night, seed: seed)
  play_until_print(edit game)
  game.advance(delay)
  if game.rhythm.waulking.swap() is not none { game.advance(game.rhythm.beat_length()) }
  before = picture_of(game)

  name_together(edit game, innocent_seats(game)[0])
  for stage in [Stage.mistaken, :playing] {
    picture = picture_of(game)
    expect game.stage == stage
    expect picture.folds() == before.folds() and picture.arrows() == before.arrows()
    game.sing()
  }

  // Finding the stranger ends the count, so the cloth is laid square until the chorus's first pass.
  name_together(edit game, stranger_seat(game))
  laid_square = picture_of(game).folds()
  game.sing()
  expect game.part() == :chorus
  while game.rhythm.since_thump() <= 0 {
    expect picture_of(game).folds() == laid_square
    game.advance(150)
  }
}
