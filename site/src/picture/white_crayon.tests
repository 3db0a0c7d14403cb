import ../rules/game { Game }
import ../rules/night { Night }
import ../rules/playing {
  begin, bring_up, hidden_seats, innocent_seats, mondays_tide, name_together, next_thump,
  play_until_print, sing_to_the_end, stranger_seat,
}
import ../rules/ring { Player }
import ../story/islanders { islander, islander_at }
import ./frame { Frame }
import ./moments { carry_on, wash_over }
import ./onlooker { Picture, look_at }
import ./point { sheet_width }
import ./tracing { marks_of }

// By now most guests have changed seats, on the nights when they do.
fn after_song(night: Night, seed: Int) -> Frame {
  var game = begin(night, seed: seed)
  sing_to_the_end(edit game)
  Frame { game }
}

table visitor_on(night: Night) -> Visitor {
  :monday    => :seal_wife
  :tuesday   => :tangle_man
  :wednesday => :auntie_partan
  :thursday  => :conger_boy
  :friday    => :lantern_widow
  :saturday  => :grandmother_ebb
}

// Each visitor who's drawn, and the chair that they're in.
fn visitors(picture: Picture) -> List<(Visitor, Int)> {
  Visitor.all.flat_map(visitor => {
    heads = picture.all(:line, head_of(visitor)).map(mark => picture.chair_near(mark.grip.origin))
    expect picture.all(:line, body_of(visitor)).map(mark => picture.chair_near(mark.grip.origin))
      == heads
    heads.map(seat => (visitor, seat))
  })
}

test "no two visitors have the same head or body, and no two neighbours the same secret" {
  expect Set.of(Visitor.all.flat_map(it => ["{head_of(it)}", "{body_of(it)}"])).size == 12
  expect Set.of(Islander.all[Int(Islander.morag)..].map(it => "{secret_of(it)}")).size == 12
}

test "the wash shows that night's visitor in the stranger's chair, to the end" (
  night: Night,
  seed: u32,
) {
  var moment = after_song(night, seed)
  seat = stranger_seat(moment.game)
  expect visitors(look_at(moment)) == [] and look_at(moment).wet_chairs().size == 0
  wash_over(edit moment, seat)
  for stage in [game.Stage.met_all, :playing, :playing, :won] {
    picture = look_at(moment)
    expect moment.game.stage == stage
    expect visitors(picture) == [(visitor_on(night), seat)]
      and picture.wet_chairs() == Set.of([seat])
    expect picture.lines(white)
      .any(mark => mark.text == head_of(visitor_on(night)) and mark.grip.clip == "")

    // These are the tips of ten long fingers, and the fish that were there all along.
    expect picture.fingertips().size == 10
    expect picture.all(:cutout, "fish").size > 0
    moment.game.sing()
    moment.game.advance(if stage == :met_all { 1000 } else { 5500 })
  }
}

test "a wasted wash shows a neighbour's own secret, and a second shows the stranger too" (
  night: Night,
  seed: u32,
) {
  var moment = after_song(night, seed)
  stranger = stranger_seat(moment.game)
  for wasted, seat in innocent_seats(moment.game)[..2] {
    wash_over(edit moment, seat)
    picture = look_at(moment)
    [secret] = picture.all(:line, secret_of(islander_at(moment.game, seat))) else panic("it shows")
    expect (secret.grip.origin - picture.chairs()[seat]).length() < 100.0
    expect visitors(picture) == if wasted == 0 { [] } else { [(visitor_on(night), stranger)] }
    expect picture.wet_chairs()
      == if wasted == 0 { Set.of([seat]) } else { Set.of([seat, stranger]) }
    expect picture.all(:cutout, "fish") == []
    moment.game.sing()
    expect (look_at(moment).wet_chairs().size == 0) == (wasted == 0)
  }
}

test "the view closes in on whoever is washed, and keeps them on the sheet" (
  night: Night,
  seed: u32,
) {
  var moment = Frame { ..after_song(night, seed), may_zoom: true }
  wash_over(edit moment, stranger_seat(moment.game))
  [head] = look_at(moment).all(:line, head_of(visitor_on(night))) else panic("there's one visitor")
  expect head.grip.scale > 1.5
  expect 100.0 < head.grip.origin.x < sheet_width - 100.0
  expect 100.0 < head.grip.origin.y < sheet_height - 100.0
}

test "Dad and all six visitors are drawn on Sunday, and the cover gives only the first away" {
  (leaf, count) = each((frame.Leaf.cover, 1), (:sunday, 6))
  marks = marks_of(Frame { game: Game(:monday, 1), leaf }, is_detailed: true).filter(
    mark => 0.0 < mark.grip.origin.x < sheet_width and 0.0 < mark.grip.origin.y < sheet_height
  )
  expect Visitor.all.filter(visitor => marks.any(mark => mark.text == head_of(visitor)))
    == Visitor.all[..count]
  for name in ["dad's head", "sail", "Just enough"] {
    expect marks.any(mark => mark.text == name) == (leaf == :sunday)
  }
}

test "each wash on a tide adds one visitor, and only the third brings the sea" (
  night: Night,
  seed: u32,
) {
  var moment = Frame { game: begin(night, seed: seed, kind: :tide) }, shown = Set<(Visitor, Int)>()
  sing_to_the_end(edit moment.game)
  for others, seat in hidden_seats(moment.game) {
    wash_over(edit moment, seat)
    shown.add((visitor_on(Night.all[(Int(night) + others) % 6]), seat))
    for _ in 0..2 {
      picture = look_at(moment, is_detailed: true)
      expect Set.of(visitors(picture)) == shown
        and picture.wet_chairs() == Set.of(visitors(picture).map(it => it.1))
      expect picture.all(:cutout, "fish").is_empty() == (others < 2)
      expect picture.all(:words, "2 washes").size == 1
      carry_on(edit moment)
    }
  }
}

test "a lost tide shows all three, and those who were named are there all along" {
  var moment = Frame { game: mondays_tide() }
  bring_up(edit moment.game, :right, 1, 2)
  for seat in [7, 1, 3] {
    carry_on(edit moment)
    wash_over(edit moment, seat)
  }

  expect visitors(look_at(moment)) == [(:seal_wife, 7), (:tangle_man, 2), (:auntie_partan, 5)]
  expect look_at(moment).all(:cutout, "fish") == []
  moment.now -= 5900.0
  expect visitors(look_at(moment)) == [(:seal_wife, 7)]
}

test "the cloth lies still while a visitor is met, and the print stays only if it's another's" {
  (seat, prints) = each((2, List<Int>()), (7, [4]))
  var moment = Frame { game: mondays_tide(), counts_aloud: true, now: 9000.0 }
  bring_up(edit moment.game, :right, 1, 2)
  moment.game.advance(500)
  folds = look_at(moment).folds()
  wash_over(edit moment, seat)
  expect look_at(moment).folds() == folds
  carry_on(edit moment)
  expect look_at(moment).folds() == folds and look_at(moment).prints() == prints
  expect look_at(moment).all(:words, "2 back").size == prints.size
}

test "a named visitor takes their white crayon to a new seat, and leaves the old one as it was" {
  var moment = Frame { game: begin(:thursday, kind: :tide) }
  moment.game.advance(40_000)
  play_until_print(edit moment.game)
  next_thump(edit moment.game)
  wash_over(edit moment, hidden_seats(moment.game)[0])
  carry_on(edit moment)
  visitor = moment.game.circle().named[0]
  var old_seat = moment.game.circle().seat_of(visitor)
  while not innocent_seats(moment.game).has(old_seat) {
    old_seat = moment.game.circle().seat_of(visitor)
    next_thump(edit moment.game)
    for player in Player.all { _ = moment.game.thump(player) }
    picture = look_at(moment)
    [body] = picture.all(:line, body_of(:conger_boy)) else panic("they're drawn once")
    [guest] = picture.all(:cutout, "{islander(:thursday, visitor).name}'s body")
      else panic("so is the guest")
    expect body.grip.origin == guest.grip.origin
  }

  for _ in 0..2 { next_thump(edit moment.game) }
  new_seat = moment.game.circle().seat_of(visitor)
  picture = look_at(moment)
  expect visitors(picture) == [(:conger_boy, new_seat)]
    and picture.wet_chairs() == Set.of([new_seat])
  expect picture.faces()[old_seat] == islander_at(moment.game, old_seat).name

  expect moment.game.can_whisper()
  name_together(edit moment.game, new_seat)
  expect moment.game.stage == :playing and moment.game.washes_left() == 2
  name_together(edit moment.game, old_seat)
  expect moment.game.stage == :mistaken and moment.game.washes_left() == 1
}

test "a visitor who sits on keeps their paint off everyone else" (seed: u32) {
  var moment = Frame { game: begin(:saturday, seed: seed, kind: :tide) }
  sing_to_the_end(edit moment.game)
  seat = hidden_seats(moment.game)[seed % 3]
  wash_over(edit moment, seat)
  carry_on(edit moment)
  picture = look_at(moment)
  for paint in picture.puddles() {
    for other, chair in picture.chairs() {
      expect other == seat or paint.points().all(point => (point - chair).length() > 20.0)
    }
  }
}
