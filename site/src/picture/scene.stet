// Puts the whole picture together, from the back to the front.
import ../rules/ring { Player }
import ../story/islanders { islander }
import ./company
import ./eilidh
import ./figure { Pose }
import ./frame { Frame }
import ./layout { centre }
import ./marks
import ./motion
import ./point { at, ease, sheet_height, sheet_width }
import ./surface { Paper, Pen }
import ./room
import ./shore
import ./signs
import ./tabletop
import ./wash
import ./white_crayon

pub fn draw(pen: Pen, frame: Frame) {
  match frame.leaf {
    :cover => shore.draw_cover(pen, frame.seconds_since(0.0))
    :kitchen => draw_night(pen, frame)
    :sunday => shore.draw_sunday(pen, frame.seconds_since(0.0))
  }
}

fn draw_night(pen: Pen, frame: Frame) {
  game = frame.game
  poses = List.filled_by(
    game.night().seats,
    seat => company.pose_at(game, seat, lift_at(frame, seat), frame.seconds_since(0.0)),
  )
  lean_in(pen, frame)
  draw_kitchen(pen, frame, poses)
  draw_washes(pen, frame, poses)
  draw_play(pen, frame, poses)
}

// The view closes in on a sitter who's been named, and draws back when the song goes on.
fn lean_in(pen: Pen, frame: Frame) {
  game = frame.game
  named = frame.last_wash else return
  if game.stage == :lost or not frame.may_zoom { return }
  closeness = if game.stage is :mistaken | :unmasked {
    ease(frame.seconds_since(named.time), 0.0, 0.8)
  } else {
    1.0 - ease(frame.seconds_since(frame.sung_at), 0.0, 0.7)
  }

  zoom = 1.0 + 0.85 * closeness
  sheet = at(sheet_width, sheet_height)
  subject = motion.layout_of(game).chair(game.circle().seat_of(named.sitter))
  corner = subject.toward(centre, 0.15) - sheet / (2.0 * zoom)
  furthest = sheet - sheet / zoom
  in_view = at(corner.x.clamp(0.0, furthest.x), corner.y.clamp(0.0, furthest.y))
  Paper.move(pen, in_view * -zoom, zoom, 0.0)
}

fn draw_kitchen(pen: Pen, frame: Frame, poses: [Pose]) {
  game = frame.game
  room.draw(pen)
  eilidh.draw(pen, game)
  tabletop.draw(pen, game)
  marks.draw_trails(pen, game)
  if frame.counts_aloud { marks.draw_count(pen, game) }
  tabletop.draw_lamp(pen, 1.0 - signs.gloom(game), frame.seconds_since(0.0))
  company.draw(pen, game, poses)
}

fn draw_washes(pen: Pen, frame: Frame, poses: [Pose]) {
  game = frame.game
  named = frame.last_wash else return
  var age = frame.seconds_since(named.time)
  if game.stage is :mistaken | :lost {
    pose = poses[game.circle().seat_of(named.sitter)]
    neighbour = islander(game.night(), named.sitter)
    wash.over_seat(pen, pose.place, age, () => white_crayon.draw_secret(pen, neighbour, pose))

    // On a night that's lost, the last drips find the stranger afterward.
    age -= 1.6
  }

  stranger = game.known_strangers().last() else return
  pose = poses[game.circle().seat_of(stranger)]
  if game.stage != :lost {
    wash.over_sheet(pen, age - 1.8, () => white_crayon.draw_sea(pen, age))
  }

  wash.over_seat(
    pen,
    pose.place,
    age,
    () => white_crayon.draw_visitor(pen, game.night(), pose, age),
  )
}

fn draw_play(pen: Pen, frame: Frame, poses: [Pose]) {
  game = frame.game
  if game.stage != :playing { return }
  marks.draw_ticks(pen, game)
  for player in Player.all { marks.draw_finger(pen, game, player) }
  signs.draw_dark(pen, game, poses)
  signs.draw_call(pen, game)
  signs.draw_print(pen, game, frame.seconds_since(frame.sighted_at))
  for player in Player.all { signs.draw_beat(pen, game, player) }
  for player, blow in frame.last_blows {
    signs.draw_verdict(pen, game, player, blow.thump, frame.seconds_since(blow.time))
  }
}

// The neighbours never miss a beat, but a player's hands stay up until their key is pressed.
fn lift_at(frame: Frame, seat: Int) -> F64 {
  game = frame.game
  player = Player.all.first_where(player => player.seat(game.night().seats) == seat)
    else return motion.lift(game)
  blow = frame.last_blows.get(player) else return 1.0
  ease(frame.seconds_since(blow.time), 0.15, 0.45)
}
