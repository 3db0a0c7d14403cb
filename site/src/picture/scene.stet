// Puts the whole picture together, from the back to the front.
import ../rules/ring { Player }
import ../story/islanders { Islander, islander }
import ../story/visitors { Visitor, visitor_behind }
import ./company
import ./crayon { faded }
import ./eilidh
import ./figure { Pose }
import ./frame { Frame, Wash }
import ./layout { centre }
import ./marks
import ./motion
import ./point { at, ease, sheet_height, sheet_width }
import ./surface { Paper, Pen }
import ./room
import ./shore
import ./signs
import ./tabletop
import ./trails
import ./wash
import ./white_crayon
import ./working

// In seconds. Any wash has finished running by then.
const long_ago = 60.0

pub fn draw(pen: Pen, frame: Frame) {
  match frame.leaf {
    :cover => shore.draw_cover(pen, frame.seconds_since(0.0))
    :kitchen => draw_night(pen, frame)
    :sunday => shore.draw_sunday(pen, frame.seconds_since(0.0))
  }
}

fn draw_night(pen: Pen, frame: Frame) {
  game = frame.game
  poses = List.filled_by(
    game.night().seats,
    seat => company.pose_at(game, seat, lift_at(frame, seat), frame.seconds_since(0.0)),
  )
  lean_in(pen, frame)
  draw_kitchen(pen, frame, poses)

  // A wash goes over the names, but nothing does while there's a seat to choose, or once the night
  // is lost and the words give them.
  is_choosing = game.stage == :playing and not game.has_named_all()
  if not is_choosing and game.stage != :lost { company.draw_names(pen, game) }
  draw_washes(pen, frame, poses)
  faded(pen, working_shown(frame), () => working.draw(pen, game))
  if game.stage == :lost { company.draw_names(pen, game, unmasked: words_shown(frame)) }
  if game.stage != :playing { return }
  marks.draw_ticks(pen, game)
  for player in Player.all { marks.draw_finger(pen, game, player) }
  if is_choosing { company.draw_names(pen, game) }
  draw_signs(pen, frame, poses)

  // Nothing goes over the numbers that the players count by. They sink with the lamp.
  if frame.counts_aloud {
    faded(pen, 1.0 - signs.gloom(game), () => marks.draw_count(pen, game))
  }
}

// From 0 to 1. The words wait for the paint, and so does whatever goes with them.
fn words_shown(frame: Frame) -> F64 {
  last = frame.last_wash else return 0.0
  ease(frame.seconds_since(last.time), 2.2, 3.0)
}

fn working_shown(frame: Frame) -> F64 {
  if frame.game.known_maker() is none { 0.0 } else { words_shown(frame) }
}

// The view closes in on a sitter who's been named, and draws back when the song goes on.
fn lean_in(pen: Pen, frame: Frame) {
  game = frame.game
  named = frame.last_wash else return
  if game.stage == :lost or not frame.may_zoom { return }
  closeness = if game.stage is :mistaken | :met | :met_all {
    ease(frame.seconds_since(named.time), 0.0, 0.8)
  } else {
    1.0 - ease(frame.seconds_since(frame.sung_at), 0.0, 0.7)
  }

  zoom = 1.0 + 0.85 * closeness
  sheet = at(sheet_width, sheet_height)
  subject = motion.layout_of(game).chair(game.circle().seat_of(named.sitter))
  corner = subject.toward(centre, 0.15) - sheet / (2.0 * zoom)
  furthest = sheet - sheet / zoom
  in_view = at(corner.x.clamp(0.0, furthest.x), corner.y.clamp(0.0, furthest.y))
  Paper.move(pen, in_view * -zoom, zoom, 0.0)
}

fn draw_kitchen(pen: Pen, frame: Frame, poses: [Pose]) {
  game = frame.game
  room.draw(pen, game.kind())
  eilidh.draw(pen, game)
  tabletop.draw(pen, game)
  tabletop.draw_lamp(pen, 1.0 - signs.gloom(game), frame.seconds_since(0.0))

  // These are about the latest verse, and the working may be about an earlier one.
  faded(pen, 1.0 - working_shown(frame), () => {
    tabletop.draw_arrows(pen, game)
    trails.draw(pen, game)
  })

  company.draw(pen, game, poses)
}

type Secret = neighbour(Islander) | visitor(Visitor)

// The paint that went over one sitter, `age` seconds ago.
data Brushful { secret: Secret, pose: Pose, age: F64, spread: F64 = 1.0 }

fn brushfuls(frame: Frame, poses: [Pose], last: Wash) -> List<Brushful> {
  game = frame.game
  age = frame.seconds_since(last.time)
  var all = List<Brushful>()
  if game.stage is :mistaken | :lost {
    secret = Secret.neighbour(islander(game.night(), last.sitter))
    all.push(Brushful { secret, pose: poses[game.circle().seat_of(last.sitter)], age })
  }

  for sitter in game.known_strangers() {
    secret = Secret.visitor(visitor_behind(game, sitter) else panic("they're known"))
    var brushful = Brushful { secret, pose: poses[game.circle().seat_of(sitter)], age }
    if not game.circle().named.has(sitter) {
      // On a night that's lost, the last drips find the strangers afterward.
      brushful.age -= 1.6
    } else if sitter != last.sitter {
      brushful.age = long_ago
      brushful.spread = 0.0
    } else if game.stage == :playing and not game.has_named_all() {
      brushful.spread = 1.0 - ease(frame.seconds_since(frame.sung_at), 0.0, 0.7)
    }

    all.push(brushful)
  }

  all
}

fn draw_washes(pen: Pen, frame: Frame, poses: [Pose]) {
  last = frame.last_wash else return
  seconds = frame.seconds_since(0.0)
  if frame.game.has_named_all() {
    wash.over_sheet(
      pen,
      frame.seconds_since(last.time) - 1.8,
      () => white_crayon.draw_sea(pen, seconds),
    )
  }

  // Wax won't take paint, so one sitter's puddle mustn't dim the next one's crayon.
  all = brushfuls(frame, poses, last)
  for it in all {
    wash.where_wet(pen, it.pose.place, it.age, () => wash.puddle(pen, it.pose.place, it.spread))
  }

  for it in all {
    wash.where_wet(pen, it.pose.place, it.age, () => match it.secret {
      :neighbour(neighbour) => white_crayon.draw_secret(pen, neighbour, it.pose)
      :visitor(visitor) =>
        white_crayon.draw_visitor(pen, visitor, it.pose, seconds, spread: it.spread)
    })
  }
}

fn draw_signs(pen: Pen, frame: Frame, poses: [Pose]) {
  game = frame.game
  signs.draw_dark(pen, game, poses)
  signs.draw_call(pen, game)
  signs.draw_print(pen, game, frame.seconds_since(frame.sighted_at))
  for player in Player.all { signs.draw_beat(pen, game, player) }
  for player, blow in frame.last_blows {
    signs.draw_verdict(pen, game, player, blow.thump, frame.seconds_since(blow.time))
  }
}

// The neighbours never miss a beat, but a player's hands stay up until their key is pressed.
fn lift_at(frame: Frame, seat: Int) -> F64 {
  game = frame.game
  player = Player.all.first_where(player => player.seat(game.night().seats) == seat)
    else return motion.lift(game)
  blow = frame.last_blows.get(player) else return 1.0
  ease(frame.seconds_since(blow.time), 0.15, 0.45)
}
