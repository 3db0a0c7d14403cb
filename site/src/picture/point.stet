// A place on the sheet of paper, with y pointing down.
pub data Point { x: F64 = 0.0, y: F64 = 0.0 }
pub Point is vector

pub const sheet_width = 1400.0
pub const sheet_height = 700.0
pub const whole_sheet = "M0 0H{sheet_width}V{sheet_height}H0Z"

pub fn at(x: F64, y: F64) -> Point { Point { x, y } }

pub fn Point.length(self) -> F64 { @x.hypot(@y) }

pub fn Point.toward(self, other: Point, share: F64) -> Point { self + (other - self) * share }

// The point as it's written in a path.
pub fn Point.xy(self) -> Text { "{@x} {@y}" }

// Rises smoothly from 0 to 1 as the value goes from `low` to `high`.
pub fn ease(value: F64, low: F64, high: F64) -> F64 {
  share = ((value - low) / (high - low)).clamp(0.0, 1.0)
  share * share * (3.0 - 2.0 * share)
}

// A number from -1 to 1 that looks random, but is the same in every frame.
pub fn wobble(seed: F64) -> F64 { ((seed * 12.9898).sin() * 43758.5453).floor_mod(2.0) - 1.0 }

expect [0.0, 2.0, 3.0, 4.0, 9.0].map(value => ease(value, 2.0, 4.0)) == [0.0, 0.0, 0.5, 1.0, 1.0]
