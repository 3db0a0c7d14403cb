// The six nights of the week's waulking, and how hard each one is. There's none on a Sunday.
must only panic explicitly

import ./ring { SeatCount }

// How long a thump and its pass take together, in milliseconds.
pub type BeatLength = Int where 500 <= it <= 2000

// `turns` and `swaps` say how often, in each verse, the cloth turns back and two guests change
// seats.
pub table Night | title: Str | seats: SeatCount | turns: u8 | swaps: u8 | slowest: BeatLength
    | quickest: BeatLength {
  monday    | "Monday"    | 8  | 0 | 0 | 1300 | 850
  tuesday   | "Tuesday"   | 12 | 0 | 0 | 1100 | 700
  wednesday | "Wednesday" | 10 | 1 | 0 | 1200 | 750
  thursday  | "Thursday"  | 10 | 0 | 3 | 1150 | 700
  friday    | "Friday"    | 12 | 1 | 3 | 1100 | 680
  saturday  | "Saturday"  | 14 | 2 | 4 | 1000 | 600
}

pub fn Night.next(self) -> Night? { Night.all.get(Int(self) + 1) }

// Each day has an ordinary night, and a longer one on the spring tide.
pub table Kind | verses: Size | strangers: Size {
  ordinary     | 4            | 1
  tide         | 6            | 3
}
