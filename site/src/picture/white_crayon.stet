// What was there all along, in white crayon on white paper.
import ../story/islanders { Islander }
import ../story/visitors { Visitor }
import ./colours { navy, white }
import ./crayon { line, oval, placed, shade, solid }
import ./cutout { paste }
import ./figure { Pose }
import ./point { Point, at, sheet_height, wobble }
import ./surface { Pen }

const fish = "M-20 0Q0 -18 20 0L32 -9V9L20 0Q0 18 -20 0ZM-10 -2h.1M0 -6q4 6 0 12"

// Each visitor's head, measured from the middle of the borrowed face.
table head_of(visitor: Visitor) -> Str {
  :seal_wife       => "M-36 26C-56 -66 56 -66 36 26M-6 5h12l-6 7ZM0 12q-5 12 -15 4M0 12q5 12 15 4M-16 -27h.1M-4 -33h.1M9 -29h.1M19 -24h.1"
  :tangle_man      => "M0 44C-46 20 -38 -36 0 -36C38 -36 46 20 0 44M-18 -31q-16 -14 -10 -36M-26 -44l-20 -10M0 -36q-8 -20 3 -40M-2 -54l-12 -14M18 -31q16 -14 12 -38M27 -44l20 -12M-12 22q6 -6 12 0t12 0M-50 -56a4 4 0 1 0 .1 -.1M46 -61a4 4 0 1 0 .1 -.1"
  :auntie_partan   => "M-50 2C-46 -46 46 -46 50 2C30 42 -30 42 -50 2ZM-14 -32l-7 -24M14 -32l7 -24M-46 -12Q-70 -20 -68 -42C-90 -48 -86 -72 -74 -78L-68 -58L-56 -74C-46 -62 -52 -44 -68 -42M46 -12Q70 -20 68 -42C90 -48 86 -72 74 -78L68 -58L56 -74C46 -62 52 -44 68 -42M-14 16l7 6l7 -6l7 6l7 -6"
  :conger_boy      => "M-28 30C-46 -10 -24 -44 0 -44C24 -44 46 -10 28 30M-33 -12l-28 -22l4 17l-12 7l34 12M33 -12l28 -22l-4 17l12 7l-34 12M-12 -42l2 -22l8 10l6 -20l5 19l9 -8l-5 21M-22 14Q0 36 22 14"
  :lantern_widow   => "M-44 4C-48 -54 48 -54 44 4C42 54 -42 54 -44 4ZM-32 14Q0 24 32 14Q0 56 -32 14l9 13l5 -10l7 16l6 -14l5 16l5 -16l6 14l7 -16l5 10l9 -13M0 -39C0 -84 56 -88 58 -60a10 11 0 1 0 .1 0M76 -49h10M72 -64l8 -7M72 -34l8 7M40 -52l-8 -1"
  :grandmother_ebb => "M-30 30C-66 -60 66 -60 30 30M-28 -31l-12 -34l20 14l4 -22l11 18l5 -24l5 24l11 -18l4 22l20 -14l-12 34M-14 18Q0 30 14 18M-24 -20q8 -7 18 0M24 -20q-8 -7 -18 0"
}

pub fn has_eye_stalks(visitor: Visitor) -> Bool { visitor == :auntie_partan }

// The rest of each visitor, measured from the middle of the chest.
table body_of(visitor: Visitor) -> Str {
  :seal_wife       => "M-36 -6C-62 30 -34 56 -9 62L-34 80Q-10 86 0 72Q10 86 34 80L9 62C34 56 62 30 36 -6M-22 24h.1M-8 44h.1M14 28h.1M26 16h.1M16 44h.1"
  :tangle_man      => "M-20 6q-22 30 -14 50q-4 14 -30 20M-8 14q-8 30 -4 44q-4 14 -18 26M8 14q8 30 4 44q4 14 18 26M20 6q22 30 14 50q4 14 30 20M0 16v66M-22 26q22 10 44 0M-28 42q28 12 56 0"
  :auntie_partan   => "M-34 4C-48 66 48 66 34 4M-28 22h56M-24 36h48M-35 14l-38 -2l-16 30M-32 30l-30 8l-8 32M-22 44l-20 14v26M35 14l38 -2l16 30M32 30l30 8l8 32M22 44l20 14v26"
  :conger_boy      => "M-28 -2C-30 40 40 30 30 52C20 66 -30 44 -56 56C-84 72 -96 40 -80 20C-112 36 -92 94 -52 76C-20 64 44 98 58 54C64 24 26 22 28 -2M40 20l12 -8l2 16l14 -2l-6 16l12 8l-16 8"
  :lantern_widow   => "M-36 0Q-62 40 -16 60L-38 86Q0 72 38 86L16 60Q62 40 36 0M-30 24q8 12 15 0q8 12 15 0q8 12 15 0q8 12 15 0M-22 40q8 12 15 0q8 12 15 0q8 12 15 0M-10 66l-6 10M10 66l6 10"
  :grandmother_ebb => "M-30 -2C-36 40 -84 50 -88 22c0 -16 20 -14 16 -2M-20 14C-24 70 -76 84 -78 60c0 -12 16 -10 14 0M-8 20C-4 70 -20 94 -36 84c-8 -8 4 -16 9 -9M30 -2C36 40 84 50 88 22c0 -16 -20 -14 -16 -2M20 14C24 70 76 84 78 60c0 -12 -16 -10 -14 0M8 20C4 70 20 94 36 84c8 -8 -4 -16 -9 -9"
}

// A real neighbour has something hidden too, but it's nothing to be afraid of.
table secret_of(islander: Islander) -> Str {
  :morag  => "M-26 14C-30 -22 30 -22 26 14ZM-26 2q26 6 52 0M-34 22h68M-8 -6h.1M8 -4h.1M-8 -22q-6 -6 0 -12t0 -12M8 -22q-6 -6 0 -12t0 -12"
  :angus  => "M0 28C-56 -10 -18 -42 0 -12C18 -42 56 -10 0 28Z"
  :peigi  => "M-22 0L-23 -28L-8 -16H8L23 -28L22 0C28 34 -28 34 -22 0ZM-9 0h.1M9 0h.1M-6 12q3 4 6 -3q3 7 6 3M20 18q22 4 14 -18"
  :kirsty => "M-32 12H32L20 28H-20ZM0 12V-40L26 4H0M-6 -26L-24 4H-6Z"
  :donald => "M0 -16C-22 -18 -16 0 -10 3C-30 38 30 38 10 3C16 0 22 -18 0 -16ZM0 18V-42h5M-6 18h12M-32 16L32 -8"
  :flora  => "M0 34V2M0 24q-20 0 -20 -14q16 0 20 14M0 -14c-30 -30 30 -30 0 0c30 -30 30 30 0 0c30 24 -30 24 0 0c-30 30 -30 -30 0 0"
  :una    => "M0 -14Q-16 -26 -32 -18V18Q-16 10 0 22Q16 10 32 18V-18Q16 -26 0 -14V22M-24 -8l16 2M-24 2l16 2M8 -6l16 -2M8 4l16 -2"
  :hector => "M-16 10q-16 -2 -8 -14q-2 -14 12 -12q8 -10 16 0q14 -2 12 10q6 16 -10 16q-10 8 -22 0M-12 13v15M6 13v15M14 -14c6 -18 30 4 16 10q-8 2 -13 -3M24 -12h.1"
  :seonag => "M0 -32L8 -10H32L13 4L20 28L0 13L-20 28L-13 4L-32 -10H-8Z"
  :bella  => "M-16 0C-16 -18 16 -18 16 0C16 18 -16 18 -16 0L-34 -12V12ZM16 0L34 -12V12ZM-4 -10l-3 19M6 -10l-3 20"
  :roddy  => "M-6 -20V6L-24 14C-32 24 -20 30 -12 27L12 16V-20ZM-22 -30L28 -14M-20 -12L28 -32M-6 -6H12"
  else    => "M-22 -6H18C20 34 -24 34 -22 -6ZM18 0c20 -4 16 20 -4 16M-30 28h56M-8 -16q-6 -6 0 -12t0 -12M6 -16q-6 -6 0 -12t0 -12"
}

fn trace(pen: Pen, path: Str, width: F64 = 3.4) { line(pen, path, colour: white, width: width) }

pub fn draw_secret(pen: Pen, islander: Islander, pose: Pose) {
  placed(pen, pose.place + at(84, -10), tilt: 0.12, () => trace(pen, secret_of(islander)))
  for offset in [at(-78, -50), at(-92, 2), at(-68, 46), at(62, -76)] {
    trace(pen, "M{(pose.place + offset).xy()}m-8 0h16m-8 -8v16")
  }
}

// A visitor who sits on at the table has no `spread`, and keeps clear of their neighbours and
// of what's drawn on it.
pub fn draw_visitor(pen: Pen, visitor: Visitor, pose: Pose, seconds: F64, spread: F64 = 1.0) {
  size = figure.size * (0.8 + 0.2 * spread)
  placed(pen, pose.place, scale: size, () => trace(pen, body_of(visitor)))
  placed(pen, pose.face(), scale: size, tilt: pose.tilt, () => { draw_head(pen, visitor, seconds) })

  for index, hand in pose.hands {
    forearm = hand - pose.elbow(index)
    splayed = forearm * (60.0 / forearm.length()) + (hand - pose.hands[1 - index]) * 0.7
    placed(pen, hand, tilt: splayed.x.atan2(-splayed.y), () => {
      trace(pen, oval(0, 2, 9, 10))
      placed(
        pen,
        at(0, 0),
        scale: 0.4 + 0.6 * spread,
        () => draw_long_fingers(pen, seconds + F64(index)),
      )
    })
  }
}

pub fn draw_head(pen: Pen, visitor: Visitor, seconds: F64) {
  trace(pen, head_of(visitor))
  trace(pen, "M-14 8Q-44 -2 -72 4M-14 11Q-46 10 -72 22M-14 14Q-40 20 -58 38", width: 2.0)
  trace(pen, "M14 8Q44 -2 72 4M14 11Q46 10 72 22M14 14Q40 20 58 38", width: 2.0)
  for side in [-1.0, 1.0] {
    draw_eye(pen, if has_eye_stalks(visitor) { at(side * 22.0, -62) } else { at(side * 14.0, -6) })
    placed(pen, at(side * 32.0, -24), tilt: side * 2.45, () => draw_weed(pen, 6, seconds + side))
  }
}

fn draw_eye(pen: Pen, place: Point) {
  solid(pen, oval(place.x, place.y, 10, 11), white)
  solid(pen, oval(place.x, place.y + 1.0, 6.5, 7.5), navy)
  solid(pen, oval(place.x - 2.0, place.y - 2.0, 2, 2), white)
}

fn draw_long_fingers(pen: Pen, seconds: F64) {
  for index, length in [52.0, 84.0, 100.0, 90.0, 66.0] {
    curl = 9.0 * (seconds * 1.7 + F64(index) * 0.7).sin()
    placed(pen, at(0, 0), tilt: 0.24 * (F64(index) - 2.0), () => {
      trace(pen, "M0 -8Q{-curl} {-length / 2.0} {curl} {-length}")
      trace(pen, "M{curl} {-length}h.1", width: 7.0)
    })
  }
}

// A frond that grows upward from the origin, and sways.
fn draw_weed(pen: Pen, leaves: Int, seconds: F64) {
  var stem = "M0 0", blades = ""
  for leaf in 1..=leaves {
    joint = at(1.3 * F64(leaf) * (seconds * 1.3 + F64(leaf) * 0.7).sin(), -14.0 * F64(leaf)).xy()
    stem.add("L{joint}")
    blades.add(
      if leaf % 2 == 0 {
        "M{joint}q15 -2 13 -20q-13 5 -13 20"
      } else {
        "M{joint}q-15 -2 -13 -20q13 5 13 20"
      }
    )
  }

  trace(pen, stem, width: 2.4)
  shade(pen, blades, white)
}

// The whole kitchen has been under the sea all evening.
pub fn draw_sea(pen: Pen, seconds: F64) {
  for index, x in [24.0, 62.0, 240.0, 276.0, 1120.0, 1160.0, 1390.0] {
    leaves = if 200.0 < x < 1200.0 { 5 + index % 2 * 2 } else { 15 - index % 2 * 4 }
    placed(pen, at(x, sheet_height), scale: 1.3, () => draw_weed(pen, leaves, seconds + x))
  }

  for home in [
    at(70, 250), at(110, 470), at(320, 50), at(1080, 46), at(1330, 240), at(1300, 470),
    at(560, 350), at(850, 366),
  ] {
    drift = at(16.0 * (seconds * 0.6 + home.x).sin(), 6.0 * (seconds + home.y).sin())
    placed(pen, home + drift, tilt: 0.3 * wobble(home.x), () => {
      paste(
        pen,
        "fish",
        at(44, 40),
        sheet => trace(sheet, fish + oval(-30, -14, 3, 3) + oval(-35, -30, 5, 5), width: 2.8),
      )
    })
  }
}
