// Puts the whole picture together, from the back to the front.
import ../rules/game { Game }
import ../rules/ring { Player }
import ./brushfuls
import ./company
import ./crayon { faded }
import ./eilidh
import ./figure { Pose }
import ./frame { Frame }
import ./layout { centre }
import ./marks
import ./motion
import ./numbers
import ./point { at, ease, sheet_height, sheet_width }
import ./room
import ./shore
import ./signs
import ./surface { Paper, Pen }
import ./tabletop
import ./trails
import ./working

pub fn draw(pen: Pen, frame: Frame) {
  match frame.leaf {
    :cover => shore.draw_cover(pen, frame.seconds_since(0.0))
    :kitchen => draw_night(pen, frame)
    :sunday => shore.draw_sunday(pen, frame.seconds_since(0.0))
  }
}

type Layer = kitchen | washes | working | suspects | names | signs | numbers

// A night's layers, from the back to the front. A wash goes over the names, except while there's a
// seat to choose, or once the night is lost and the words give them. Nothing goes over the numbers
// that the players count by.
fn layers_of(game: Game) -> List<Layer> {
  match game.stage {
    :playing if game.has_named_all() => [:kitchen, :names, :washes, :suspects, :signs, :numbers]
    :playing => [:kitchen, :washes, :suspects, :names, :signs, :numbers]
    :lost => [:kitchen, :washes, :working, :names]
    :waiting | :mistaken | :met | :met_all | :won => [:kitchen, :names, :washes]
  }
}

fn draw_night(pen: Pen, frame: Frame) {
  game = frame.game
  poses = List.filled_by(
    game.night().seats,
    seat => company.pose_at(game, seat, lift_at(frame, seat), frame.seconds_since(0.0)),
  )

  lean_in(pen, frame)
  for layer in layers_of(game) {
    match layer {
      :kitchen => draw_kitchen(pen, frame, poses)
      :washes => brushfuls.draw(pen, frame, poses)
      :working => faded(pen, working_shown(frame), () => working.draw(pen, game))
      :suspects => draw_suspects(pen, game)
      :names => company.draw_names(pen, game, loss_shown(frame))
      :signs => draw_signs(pen, frame, poses)
      :numbers => draw_numbers(pen, frame)
    }
  }
}

fn loss_shown(frame: Frame) -> F64 {
  if frame.game.stage == :lost { frame.words_shown() } else { 0.0 }
}

fn working_shown(frame: Frame) -> F64 {
  if frame.game.known_maker() is none { 0.0 } else { frame.words_shown() }
}

// The view closes in on a sitter who's been named, and draws back when the song goes on.
fn lean_in(pen: Pen, frame: Frame) {
  game = frame.game
  named = frame.last_wash else return
  if game.stage == :lost or not frame.may_zoom { return }
  closeness = if game.stage is :mistaken | :met | :met_all {
    ease(frame.seconds_since(named.time), 0.0, 0.8)
  } else {
    1.0 - ease(frame.seconds_since(frame.sung_at), 0.0, 0.7)
  }

  zoom = 1.0 + 0.85 * closeness
  sheet = at(sheet_width, sheet_height)
  subject = motion.layout_of(game).chair(game.circle().seat_of(named.sitter))
  corner = subject.toward(centre, 0.15) - sheet / (2.0 * zoom)
  furthest = sheet - sheet / zoom
  in_view = at(corner.x.clamp(0.0, furthest.x), corner.y.clamp(0.0, furthest.y))
  Paper.move(pen, in_view * -zoom, zoom, 0.0)
}

fn draw_kitchen(pen: Pen, frame: Frame, poses: [Pose]) {
  game = frame.game
  room.draw(pen, game.kind())
  eilidh.draw(pen, game)
  tabletop.draw(pen, game)
  tabletop.draw_lamp(pen, 1.0 - signs.gloom(game), frame.seconds_since(0.0))

  // These are about the latest verse, and the working may be about an earlier one.
  faded(pen, 1.0 - working_shown(frame), () => {
    tabletop.draw_arrows(pen, game)
    trails.draw(pen, game)
  })

  company.draw(pen, game, poses)
}

fn draw_suspects(pen: Pen, game: Game) {
  marks.draw_ticks(pen, game)
  for player in Player.all { marks.draw_finger(pen, game, player) }
}

fn draw_signs(pen: Pen, frame: Frame, poses: [Pose]) {
  game = frame.game
  signs.draw_dark(pen, game, poses)
  signs.draw_call(pen, game)
  signs.draw_print(pen, game, frame.seconds_since(frame.sighted_at))
  for player in Player.all { signs.draw_beat(pen, game, player) }
  for player, blow in frame.last_blows {
    signs.draw_verdict(pen, game, player, blow.thump, frame.seconds_since(blow.time))
  }
}

// They sink with the lamp.
fn draw_numbers(pen: Pen, frame: Frame) {
  if not frame.counts_aloud { return }
  faded(pen, 1.0 - signs.gloom(frame.game), () => numbers.draw(pen, frame.game))
}

// The neighbours never miss a beat, but a player's hands stay up until their key is pressed.
fn lift_at(frame: Frame, seat: Int) -> F64 {
  game = frame.game
  player = Player.all.first_where(player => player.seat(game.night().seats) == seat)
    else return motion.lift(game)
  blow = frame.last_blows.get(player) else return 1.0
  ease(frame.seconds_since(blow.time), 0.15, 0.45)
}
