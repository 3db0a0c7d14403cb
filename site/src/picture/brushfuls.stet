// Which sitters have paint over them, how far it has run, and what shows through it.
import ../story/islanders { Islander, islander }
import ../story/visitors { Visitor, visitor_behind }
import ./figure { Pose }
import ./frame { Frame, Wash }
import ./point { ease }
import ./surface { Pen }
import ./wash
import ./white_crayon

// In seconds. Any wash has finished running by then.
const long_ago = 60.0

type Secret = neighbour(Islander) | visitor(Visitor)

// The paint that went over one sitter, `age` seconds ago.
data Brushful { secret: Secret, pose: Pose, age: F64, spread: F64 = 1.0 }

fn brushfuls(frame: Frame, poses: [Pose], last: Wash) -> List<Brushful> {
  game = frame.game
  age = frame.seconds_since(last.time)
  var all = List<Brushful>()
  if game.stage is :mistaken | :lost {
    secret = Secret.neighbour(islander(game.night(), last.sitter))
    all.push(Brushful { secret, pose: poses[game.circle().seat_of(last.sitter)], age })
  }

  for sitter in game.known_strangers() {
    secret = Secret.visitor(visitor_behind(game, sitter) else panic("they're known"))
    var brushful = Brushful { secret, pose: poses[game.circle().seat_of(sitter)], age }
    if not game.circle().named.has(sitter) {
      // On a night that's lost, the last drips find the strangers afterward.
      brushful.age -= 1.6
    } else if sitter != last.sitter {
      brushful.age = long_ago
      brushful.spread = 0.0
    } else if game.stage == :playing and not game.has_named_all() {
      brushful.spread = 1.0 - ease(frame.seconds_since(frame.sung_at), 0.0, 0.7)
    }

    all.push(brushful)
  }

  all
}

pub fn draw(pen: Pen, frame: Frame, poses: [Pose]) {
  last = frame.last_wash else return
  seconds = frame.seconds_since(0.0)
  if frame.game.has_named_all() {
    wash.over_sheet(
      pen,
      frame.seconds_since(last.time) - 1.8,
      () => white_crayon.draw_sea(pen, seconds),
    )
  }

  // Wax won't take paint, so one sitter's puddle mustn't dim the next one's crayon.
  all = brushfuls(frame, poses, last)
  for it in all {
    wash.where_wet(pen, it.pose.place, it.age, () => wash.puddle(pen, it.pose.place, it.spread))
  }

  for it in all {
    wash.where_wet(pen, it.pose.place, it.age, () => match it.secret {
      :neighbour(neighbour) => white_crayon.draw_secret(pen, neighbour, it.pose)
      :visitor(visitor) =>
        white_crayon.draw_visitor(pen, visitor, it.pose, seconds, spread: it.spread)
    })
  }
}
