// The table, with the loop of tweed and the lamp on it.
import ../rules/game { Game }
import ../rules/night { Night }
import ./colours {
  black, brown, green, grey, lilac, lime, maroon, navy, orange, paper, pink, purple, rust, silver,
  sky, tan, teal, yellow,
}
import ./crayon { faded, line, loop_through, oval, placed, shade, shape, solid }
import ./layout { Layout, centre }
import ./motion { layout_of }
import ./point { Point, at }
import ./surface { Pen }

const half_band = 21.0

// Each night's tweed has its own ground colour and fleck.
pub table dyes(night: Night) -> (Str, Str) {
  :monday    => (green, lime)
  :tuesday   => (purple, pink)
  :wednesday => (teal, sky)
  :thursday  => (brown, yellow)
  :friday    => (navy, lilac)
  :saturday  => (maroon, paper)
}

pub fn draw(pen: Pen, game: Game) {
  layout = layout_of(game)

  // A pencil line is left where the table's edge began, to show how far everything has drawn in.
  first_edge = loop_through(Layout { ..layout, share: 1.0 }.ring(46))
  faded(pen, 0.5, () => line(pen, first_edge, colour: grey, width: 1.5))
  edge = loop_through(layout.ring(46))
  shade(pen, edge, tan)
  line(pen, edge, colour: brown)
  draw_cloth(pen, layout, game.night(), F64(game.circle().travel) + motion.slide(game))
}

// The cloth is bunched into one stretch for each seat, and `travel` is how far they've all moved.
fn draw_cloth(pen: Pen, layout: Layout, night: Night, travel: F64) {
  (ground, fleck) = dyes(night)
  outer = cloth_edge(layout, travel, half_band)
  inner = cloth_edge(layout, travel, -half_band)
  band = loop_through(outer) + loop_through(inner.reversed())
  shape(pen, band, ground)

  rows = 80 / layout.seats
  var herringbone = "", folds = ""
  for row in 0..layout.seats * rows {
    place = travel + 0.5 + F64(row) / F64(rows)
    bend = layout.cloth(place + 0.45 / F64(rows)).xy()
    (top, foot) = (layout.cloth(place, outward: 13).xy(), layout.cloth(place, outward: -13).xy())
    if row % rows == 0 {
      folds.add("M{top}Q{bend} {foot}")
    } else {
      herringbone.add("M{top}L{bend}L{foot}")
    }
  }

  line(pen, herringbone, colour: fleck)
  line(pen, folds, width: 3.0)
}

fn cloth_edge(layout: Layout, travel: F64, outward: F64) -> List<Point> {
  List.filled_by(layout.seats * 6, index => {
    pinch = if index % 6 == 3 { 0.55 } else { 1.1 }
    layout.cloth(travel + F64(index) / 6.0, outward: outward * pinch)
  })
}

// Arrows point the way of the next pass. They're chalked between the seats and outside the loop,
// which leaves the inside to the trails.
pub fn draw_arrows(pen: Pen, game: Game) {
  layout = layout_of(game)
  reach = 0.012 * F64(layout.seats * motion.heading(game).step)
  for seat in 0..layout.seats {
    place = F64(seat) + 0.5
    (tail, tip) =
      (layout.cloth(place - reach, outward: 38), layout.cloth(place + reach, outward: 38))
    heading = tip - tail
    arrow = "M{-heading.length()} 0L0 0M-13 -9L0 0L-13 9"
    placed(pen, tip, tilt: heading.y.atan2(heading.x), () => {
      line(pen, arrow, colour: paper, width: 13.0)
      line(pen, "M{-heading.length()} 0L0 0", width: 5.0)
      line(pen, "M-13 -9L0 0L-13 9", width: 5.0)
    })
  }
}

// `flame` is the height of the flame, which is 1 when it burns well.
pub fn draw_lamp(pen: Pen, flame: F64, seconds: F64) {
  placed(pen, centre + at(0, 8), () => {
    faded(pen, flame, () => {
      shade(pen, oval(0, -22, 44, 42), yellow)
      line(
        pen,
        "M-30 -20h-22M30 -20h22M-25 -42l-17 -12M25 -42l17 -12M-28 0l-17 9M28 0l17 9",
        colour: orange,
      )
    })

    shape(pen, "M-20 44Q-4 38 -6 26H6Q4 38 20 44Z", rust)
    shape(pen, oval(0, 17, 22, 13), rust)
    shape(pen, "M-10 5C-30 -14 -9 -30 -9 -54H9C9 -30 30 -14 10 5Z", paper)
    placed(pen, at(0, 3), scale: 0.3 + 0.7 * flame, tilt: 0.09 * (seconds * 7.0).sin(), () => {
      shape(pen, "M0 0C-16 -6 -4 -20 0 -32C4 -20 16 -6 0 0Z", yellow, outline: orange)
    })
  })
}
