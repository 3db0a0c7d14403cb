// Where the table, the cloth and the chairs are on the sheet. They all close in as the tweed
// shrinks.
import math { pi, tau }
import ./point { Point, at }

pub const centre = at(700, 356)

// `share` is the tweed's length, as a share of what it was at first.
pub data Layout { seats: Int, share: F64 }

// A place may be between two seats, so 2.5 is halfway from seat 2 to seat 3.
fn Layout.on_oval(self, place: F64, across: F64, down: F64) -> Point {
  even = tau * place / F64(@seats)

  // Equal angles would crowd the seats at the two ends of a long table.
  angle = pi + even + 0.17 * (2.0 * even).sin()
  centre + at(across * @share * angle.cos(), down * (1.0 + @share) / 2.0 * angle.sin())
}

pub fn Layout.chair(self, seat: Int) -> Point { @on_oval(F64(seat), 520, 232) + at(0, 6) }

// `outward` is measured from the middle of the band of cloth.
pub fn Layout.cloth(self, place: F64, outward: F64 = 0.0) -> Point {
  @on_oval(place, 385.0 + outward, 125.0 + outward)
}

// How far across and down the table reaches from its centre, up to this far inside the cloth.
pub fn Layout.inside_cloth(self, inward: F64) -> Point {
  at(
    centre.x - @cloth(0.0, outward: -inward).x,
    centre.y - @cloth(F64(@seats) / 4.0, outward: -inward).y,
  )
}

// Points all the way round the table, at the same distance from the cloth.
pub fn Layout.ring(self, outward: F64) -> List<Point> {
  List.filled_by(28, index => @cloth(F64(index * @seats) / 28.0, outward: outward))
}

pub fn Layout.is_far_side(self, seat: Int) -> Bool { 0 < seat < @seats / 2 }

test "as the tweed shrinks, every chair comes closer to every other, but none touch" {
  seats = each(8, 10, 12, 14)
  for percent in 78..100 {
    before = Layout { seats, share: F64(percent + 1) / 100.0 }
    after = Layout { seats, share: F64(percent) / 100.0 }
    for seat in 0..seats {
      for other in 0..seat {
        gap = (after.chair(seat) - after.chair(other)).length()
        expect 110.0 < gap < (before.chair(seat) - before.chair(other)).length()
      }
    }
  }
}
