// How the child draws each islander. The paths are measured from the middle of the face.
import ../rules/ring { Player }
import ../story/islanders { Islander, played_by }
import ./colours {
  black, blue, brown, green, grey, lilac, lime, navy, orange, pink, purple, red, rust, silver, sky,
  tan, teal, yellow,
}

const parting = "M-26 2C-34 -38 34 -38 26 2Q16 -6 1 -17Q-14 -6 -26 2Z"
const fringe = "M-26 -2C-34 -38 34 -38 26 -2L20 -12L12 -10L4 -14L-6 -10L-18 -13Z"
const beard = "M-25 2C-30 50 30 50 25 2Q14 12 0 8Q-14 12 -25 2Z"

// `behind` is drawn before the face, and `over` after it.
pub table Hair | behind: Str                             | over: Str {
  bun          | "M-12 -24C-22 -52 22 -52 12 -24Z"       | parting
  plaits       | "M-22 -8q-16 6 -10 16q-10 8 -4 15l-8 13l15 -3l-1 -8q10 -6 6 -14ZM22 -8q16 6 10 16q10 8 4 15l8 13l-15 -3l1 -8q-10 -6 -6 -14Z" | fringe
  long         | "M-22 -18C-38 0 -30 20 -39 36L39 36C30 20 38 0 22 -18Z" | parting
  bob          | "M-22 -20Q-40 0 -32 22H32Q40 0 22 -20Z" | fringe
  curls        | "M-22 18q-20 0 -12 -17q-10 -16 6 -22q0 -18 18 -14q10 -12 20 0q18 -4 18 14q16 6 6 22q8 17 -12 17Z" | "M-22 -12q0 -18 22 -16q22 -2 22 16q-8 4 -14 -3q-8 7 -15 0q-7 7 -15 3Z"
  tufts        | ""                                      | "M-25 -2L-30 -22L-20 -22L-19 -35L-8 -28L0 -39L7 -28L19 -35L20 -23L30 -21L25 -2L17 -14L-15 -13Z"
  bearded      | ""                                      | beard
}

pub table Hat | path: Str {
  bare        | ""
  scarf       | "M0 26C-44 20 -36 -30 0 -37C36 -30 44 20 0 26C30 14 26 -16 0 -16C-26 -16 -30 14 0 26l-13 13l-4 -9ZM0 26l13 13l4 -9Z"
  bonnet      | "M-24 -12C-52 -40 52 -44 24 -12ZM-5 -34c-6 -14 16 -14 10 0Z"
  souwester   | "M-42 -4Q-30 -20 -21 -20C-20 -46 20 -46 21 -20Q30 -20 42 -4Q0 -20 -42 -4Z"
}

pub data Look {
  clothes: Str,
  hair: Hair,
  hair_colour: Str,
  hat: Hat = :bare,
  has_glasses: Bool = false,
}

pub table look_of(islander: Islander) -> Look {
  :ishbel => Look { clothes: red, hair: :plaits, hair_colour: rust }
  :calum  => Look { clothes: blue, hair: :tufts, hair_colour: rust }
  :eilidh => Look { clothes: yellow, hair: :bob, hair_colour: rust }
  :dad    => Look { clothes: purple, hair: :bearded, hair_colour: rust, hat: :bonnet }
  :morag  => Look { clothes: green, hair: :bun, hair_colour: black }
  :angus  => Look { clothes: yellow, hair: :bearded, hair_colour: brown, hat: :souwester }
  :peigi  => Look { clothes: purple, hair: :curls, hair_colour: silver, has_glasses: true }
  :kirsty => Look { clothes: pink, hair: :long, hair_colour: yellow }
  :donald => Look { clothes: navy, hair: :bearded, hair_colour: silver, hat: :bonnet }
  :flora  => Look { clothes: orange, hair: :bob, hair_colour: brown, hat: :scarf }
  :una    => Look { clothes: sky, hair: :long, hair_colour: black }
  :hector => Look { clothes: brown, hair: :tufts, hair_colour: grey, has_glasses: true }
  :seonag => Look { clothes: lime, hair: :curls, hair_colour: orange }
  :bella  => Look { clothes: lilac, hair: :bun, hair_colour: silver }
  :roddy  => Look { clothes: grey, hair: :bearded, hair_colour: orange }
  :jessie => Look { clothes: teal, hair: :bob, hair_colour: tan, hat: :bonnet }
}

pub fn colour_of(player: Player) -> Text { look_of(played_by(player)).clothes }
