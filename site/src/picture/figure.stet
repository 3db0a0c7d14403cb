// One person, who faces us wherever they sit, as everyone does in a child's drawing.
import ../story/islanders { Islander }
import ./colours { black, brown, peach, pink, red, white }
import ./crayon { line, oval, placed, shade, shape, solid }
import ./cutout { paste }
import ./looks { Look, look_of }
import ./point { Point, at }
import ./surface { Pen }

pub const size = 1.1

// `place` is the middle of the chest. `voice` is how far the mouth is open, from 0 to 1.
pub data Pose { place: Point, hands: List<Point>, tilt: F64 = 0.0, voice: F64 = 0.0 }

pub fn Pose.face(self) -> Point { @place + at(0, -32) * size }

// The shoulder that this hand's arm comes from. The hands are listed from left to right.
pub fn Pose.shoulder(self, hand: Int) -> Point {
  @place + at(if hand == 0 { -18.0 } else { 18.0 }, 3) * size
}

pub fn Pose.elbow(self, hand: Int) -> Point {
  outward = @shoulder(hand) - @place
  @shoulder(hand).toward(@hands[hand], 0.25) + outward * 1.9
}

// The tilt that points an upright drawing of a hand along its arm.
pub fn Pose.wrist_tilt(self, hand: Int) -> F64 {
  forearm = @hands[hand] - @elbow(hand)
  forearm.x.atan2(-forearm.y)
}

pub fn draw_chair(pen: Pen, place: Point) {
  frame = "M-35 -26L-37 58M35 -27L37 58M-35 -16H35M-35 2H35M-40 38H40"
  placed(pen, place, scale: size, () => {
    paste(pen, "chair", at(44, 62), sheet => line(sheet, frame, colour: brown, width: 4.5))
  })
}

pub fn draw(pen: Pen, islander: Islander, pose: Pose) {
  look = look_of(islander)
  for index, hand in pose.hands {
    arm = "M{pose.shoulder(index).xy()}Q{pose.elbow(index).xy()} {hand.xy()}"
    line(pen, arm, width: 11.0)
    line(pen, arm, colour: look.clothes, width: 7.5)
    placed(pen, hand, tilt: pose.wrist_tilt(index), () => paste(pen, "hand", at(20, 22), draw_hand))
  }

  placed(pen, pose.place, scale: size, () => {
    paste(pen, "{islander.name}'s body", at(36, 60), sheet => draw_body(sheet, look))
  })

  placed(pen, pose.face(), scale: size, tilt: pose.tilt, () => {
    paste(pen, "{islander.name}'s head", at(47, 49), sheet => draw_head(sheet, look))
    draw_mouth(pen, pose.voice)
  })
}

fn draw_body(pen: Pen, look: Look) {
  line(pen, "M-10 42v13h-8M10 42v13h8", width: 5.5)
  shape(pen, "M-14 -9Q-26 10 -29 43Q0 48 30 42Q25 10 14 -9Z", look.clothes)
  line(pen, "M-23 30l7 -7l8 8l8 -8l8 8l8 -8l7 7", colour: white, width: 2.2)
}

fn draw_hand(pen: Pen) {
  fingers = "M-5 0l-8 -6M-3 -3l-4 -11M0 -3v-13M3 -3l4 -11M5 0l7 -8"
  line(pen, fingers, width: 6.5)
  shape(pen, oval(0, 0, 8, 8), peach)
  line(pen, fingers, colour: peach, width: 3.4)
}

fn draw_head(pen: Pen, look: Look) {
  shape(pen, look.hair.behind, look.hair_colour)
  shape(pen, oval(0, 0, 25, 26), peach)
  shade(pen, oval(-16, 7, 6, 5) + oval(16, 7, 6, 5), pink)
  shape(pen, look.hair.over, look.hair_colour)
  shape(pen, look.hat.path, look.clothes)
  solid(pen, oval(-9, -2, 2.8, 3.2) + oval(9, -2, 2.8, 3.2), black)
  line(pen, "M0 1l-2 6h4", width: 1.6)
  if look.has_glasses {
    line(pen, oval(-10, -2, 8, 8) + oval(10, -2, 8, 8), width: 1.8)
  }
}

fn draw_mouth(pen: Pen, voice: F64) {
  if voice < 0.1 {
    line(pen, "M-9 13Q0 22 9 13")
    return
  }

  mouth = oval(0, 16, 5, 2.0 + 4.5 * voice)
  solid(pen, mouth, red)
  line(pen, mouth, width: 2.2)
}
