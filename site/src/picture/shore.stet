// The house by the sea: at night on the cover, and in the sun when the week is over.
import ../story/islanders { Islander }
import ../story/visitors { Visitor }
import ./colours {
  black, blue, brown, green, grey, ice, lime, navy, orange, paper, red, silver, sky, tan, teal,
  white, yellow,
}
import ./crayon { faded, line, oval, placed, shade, shape, solid }
import ./cutout { backdrop, paste }
import ./figure { Pose }
import ./lettering { write }
import ./point { Point, at, whole_sheet, wobble }
import ./surface { Pen }
import ./tabletop
import ./white_crayon

const sea = "M0 400Q350 386 700 398T1400 392V700H0Z"
const sand = "M0 420C300 380 620 420 690 520Q740 610 620 700H0Z"
const hill = "M0 350C200 310 470 370 560 470Q610 570 440 700H0Z"
const note = "M0 0c0 -9 -16 -6 -14 2s14 5 14 -2V-32q12 4 12 16"

pub fn draw_cover(pen: Pen, seconds: F64) {
  backdrop(pen, "night", draw_night)

  // Seven notes rise from the chimney in lamplight colours, and one more in white.
  for index in 0..8 {
    step = F64(index)
    place = at(130.0 + 58.0 * step, 236.0 - 17.0 * step + 12.0 * (seconds * 2.0 - step).sin())
    colour = if index == 7 { white } else { [yellow, orange][index % 2] }
    placed(pen, place, scale: if index == 7 { 1.6 } else { 1.0 }, tilt: 0.2 * wobble(step), () => {
      line(pen, note, colour: colour, width: 4.5)
    })
  }

  placed(pen, at(1060, 520.0 + 7.0 * seconds.sin()), scale: 1.5, () => {
    pose = Pose { place: at(0, 0), hands: [at(-92, 26), at(92, 26)], tilt: -0.12 }
    line(pen, "M-42 8Q-62 34 -84 28M42 8Q62 34 84 28", colour: white, width: 3.4)
    white_crayon.draw_visitor(pen, :seal_wife, pose, seconds)
  })
}

fn draw_night(pen: Pen) {
  solid(pen, whole_sheet, "#575a96")
  shade(pen, whole_sheet, navy)
  shade(pen, whole_sheet, "#191c4a")
  for star in 1..46 {
    place = at(700.0 + 690.0 * wobble(F64(star)), 190.0 + 180.0 * wobble(F64(star) + 0.4))
    if place.x < 620.0 or place.y > 320.0 {
      line(pen, "M{place.xy()}m-4 0h8m-4 -4v8", colour: ice, width: 1.8)
    }
  }

  shape(pen, "M130 36C50 36 50 140 134 132C92 114 92 56 130 36Z", yellow, outline: yellow)
  draw_land(pen, "#123f78")
  faded(pen, 0.5, () => shade(pen, sand + hill, navy))
  draw_house(pen)
  for step in 0..8 {
    place = at(668, 590).toward(at(300, 494), F64(step) / 7.0) + at(0, F64(step % 2) * 22.0)
    placed(pen, place, tilt: 0.25, () => line(pen, "M14 0L-14 -10l5 6l-9 4l9 4l-5 6Z", colour: ice))
  }

  write(pen, "One too many", at(990, 110), 68, colour: yellow)
  write(pen, "singing", at(990, 240), 104, colour: white)
}

fn draw_land(pen: Pen, water: Str) {
  solid(pen, sea, water)
  faded(pen, 0.35, () => shade(pen, sea, teal))
  for wave in 1..30 {
    place = at(1000.0 + 400.0 * wobble(F64(wave) + 0.2), 550.0 + 135.0 * wobble(F64(wave) + 0.7))
    faded(pen, 0.4, () => line(pen, "M{place.xy()}q12 12 24 0q12 12 24 0", colour: sky))
  }

  shape(pen, sand, tan, outline: white)
  shape(pen, hill, green, outline: green)
  for tuft in 1..24 {
    place = at(230.0 + 220.0 * wobble(F64(tuft) + 0.1), 590.0 + 100.0 * wobble(F64(tuft) + 0.6))
    line(pen, "M{place.xy()}m-8 -12l8 12v-16m0 16l8 -12", colour: lime)
  }
}

fn draw_house(pen: Pen) {
  placed(pen, at(250, 460), tilt: 0.02, () => {
    shape(pen, "M-136 -140v-62h34v62Z", grey)
    shape(pen, "M-170 0L-164 -104H164L172 0Z", silver)
    shape(pen, "M-186 -98C-160 -210 160 -210 186 -98Z", tan)
    line(
      pen,
      "M-110 -164l-26 78M-55 -178l-12 92M0 -182v96M55 -178l12 92M110 -164l26 78M-160 -132Q0 -150 160 -132",
      colour: brown,
    )
    shape(pen, "M-26 0V-76H26V0Z", red)
    shape(pen, "M-126 -28v-44h56v44ZM70 -28v-44h56v44Z", yellow)
    line(pen, "M-98 -72v44M-126 -50h56M98 -72v44M70 -50h56M15 -36h1", width: 3.5)
  })
}

pub fn draw_sunday(pen: Pen, seconds: F64) {
  backdrop(pen, "morning", draw_morning)
  placed(pen, at(1010, 420.0 + 5.0 * seconds.sin()), tilt: 0.03 * (seconds * 0.8).cos(), () => {
    placed(pen, at(70, -170), () => paste(pen, "sail", at(120, 170), draw_sail))
    draw_waving(pen, :dad, at(-90, -44), seconds)
    shape(pen, "M-190 -24Q0 6 190 -24Q160 56 110 58H-110Q-160 56 -190 -24Z", brown)
    shape(pen, "M30 10l62 -4l3 34l-62 5Z", tabletop.dyes(:friday).0)
  })

  for index, visitor in Visitor.all {
    bob = 6.0 * (seconds * 1.4 + F64(index)).sin()
    place = at(790.0 + 106.0 * F64(index), 570.0 + 72.0 * F64(index % 2) + bob)
    placed(pen, place, scale: 0.75, () => white_crayon.draw_head(pen, visitor, seconds))
  }

  for index, islander in [Islander.peigi, :angus, :morag, :calum, :ishbel] {
    draw_waving(
      pen,
      islander,
      at(70.0 + 112.0 * F64(index), 600.0 - 14.0 * F64(index % 2)),
      seconds,
    )
  }

  placed(pen, at(636, 590.0 - 16.0 * (seconds * 4.0).sin().abs()), scale: 0.75, () => {
    draw_waving(pen, :eilidh, at(0, 0), seconds)
  })
}

fn draw_morning(pen: Pen) {
  solid(pen, whole_sheet, paper)
  faded(pen, 0.6, () => shade(pen, whole_sheet, sky))
  for ray in 0..12 {
    placed(
      pen,
      at(1296, 96),
      tilt: F64(ray) * 0.524,
      () => line(pen, "M62 0h26", colour: orange, width: 5.0),
    )
  }

  shape(pen, oval(1296, 96, 50, 50), yellow, outline: orange)
  draw_land(pen, "#2a6fb8")
  draw_house(pen)
  write(pen, "Just enough", at(500, 84), 62, colour: red)
  write(pen, "singing", at(560, 184), 76, colour: blue)
}

fn draw_sail(pen: Pen) {
  (ground, fleck) = tabletop.dyes(:saturday)
  line(pen, "M-92 -164V168", colour: brown, width: 8.0)
  shape(pen, "M-86 -156Q60 -50 112 130Q0 112 -86 136Z", ground)
  for row in 1..10 {
    line(pen, "M-76 {27 * row - 132}{"l9 -9l9 9".repeat(row)}", colour: fleck)
  }
}

fn draw_waving(pen: Pen, islander: Islander, place: Point, seconds: F64) {
  wave = 10.0 * (seconds * 6.0 + place.x).sin()
  hands = [place + at(-46, 34), place + at(54.0 + wave, -54)]
  figure.draw(pen, islander, Pose { place, hands, tilt: wave / 120.0 })
}
