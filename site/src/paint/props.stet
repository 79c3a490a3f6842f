// The things that stand on the lawn, which crows and peanuts can pass behind.
import browser
import ../camera { Camera, Pixel, width }
import ../days { Day }
import ../yard { Screen, Spot }
import ./brush { Foliage, Pen, at, box, dot, foliage, hinged, line, oval, shadow, shape }

pub type Prop = scarecrow | washing | hedge | shrub | pumpkins

pub fn Prop.spot(self, day: Day) -> Spot {
  match self {
    :scarecrow => day.scarecrow
    :washing => middle_of(yard.washing)
    :hedge => middle_of(yard.hedge)
    :shrub => yard.shrub
    :pumpkins => yard.pumpkins
  }
}

fn middle_of(screen: Screen) -> Spot { Spot { x: (screen.left + screen.right) / 2, y: screen.y } }

fn half_width(screen: Screen) -> F64 { F64(screen.right - screen.left) / 2.0 }

pub fn paint(pen: Pen, camera: Camera, prop: Prop, day: Day, seconds: F64) {
  breeze = (seconds * 1.3).sin() * 0.6 + (seconds * 0.47).sin() * 0.4
  at(pen, camera.locate(prop.spot(day)), () => match prop {
    :scarecrow => scarecrow(pen, breeze)
    :washing => washing(pen, seconds)
    :hedge => hedge(pen)
    :shrub => shrub(pen)
    :pumpkins => pumpkins(pen)
  })
}

// These have hundreds of leaves and don't move, so they're painted once, on a sheet of their own.
pub const bushes = [Prop.hedge, Prop.shrub, Prop.pumpkins]

// Copies a bush from that sheet.
pub fn stamp(pen: Pen, camera: Camera, bush: Prop, day: Day, sheet: HTMLCanvasElement) {
  foot = camera.locate(bush.spot(day))
  reach = if bush == :hedge { half_width(yard.hedge) + 40.0 } else { 100.0 }
  pen.save()
  pen.begin_path()
  pen.rect(
    foot.x - reach * foot.scale,
    foot.y - 115.0 * foot.scale,
    2.0 * reach * foot.scale,
    135.0 * foot.scale,
  )
  pen.clip()
  pen.draw_image(sheet, 0, 0, width, camera.height)
  pen.restore()
}

// This is 1 if the scarecrow would cover some of a thing that's drawn within `radius` of the pixel,
// and falls to 0 a little way off.
pub fn scarecrow_overlap(camera: Camera, day: Day, middle: Pixel, radius: F64) -> F64 {
  foot = camera.locate(day.scarecrow)
  across = (middle.x - foot.x).abs() / foot.scale
  up = (foot.y - middle.y) / foot.scale
  off_body = max(across - 32.0, (up - 95.0).abs() - 95.0)
  off_arms = max(across - 80.0, (up - 118.0).abs() - 20.0)
  (1.0 - (min(off_body, off_arms) * foot.scale - radius * middle.scale) / 12.0).clamp(0.0, 1.0)
}

fn scarecrow(pen: Pen, breeze: F64) {
  shadow(pen, -24.0, 56.0, 10.0)
  line(pen, "#5e452e", 7.0, "M0 0V-70")
  hinged(pen, 0.0, -40.0, breeze * 0.03 - 0.03, () => {
    line(pen, "#5e452e", 5.0, "M-72 -80L72 -84")
    straw = "M-58 -78l-20 8m20 -10l-22 -6m22 8l-13 16M58 -82l20 9m-20 -11l22 -6m-22 8l13 17"
    line(pen, "#ecc95e", 2.4, "{straw}M-14 -22l-6 18m12 -18l-1 21m9 -21l3 19m6 -19l9 16")
    hem = breeze * 4.0
    shape(
      pen,
      "#9c3b2e",
      "M-60 -90L60 -94L62 -69L52 -73L46 -66L23 -68L{27.0 + hem} -16L14 -23L{5.0 + hem} -13L-6 -22L{-16.0 + hem} -14L-26 -20L-23 -65L-44 -62L-50 -69L-61 -65Z",
    )
    line(
      pen,
      "#742a24",
      2.5,
      "M-58 -80L59 -84M-22 -56H22M-23 -34H23M-11 -90V-24M11 -91V-24M-38 -89V-66M38 -91V-69",
    )
    shape(pen, "#4f6f8f", "M5 -62L19 -64L20 -50L6 -49Z")
    line(pen, "#d9b96c", 3.5, "M-23 -42Q0 -38 23 -43M-2 -40l-4 12")
    hinged(pen, 0.0, -92.0, 0.12 + breeze * 0.05, () => scarecrow_head(pen))
  })
}

fn scarecrow_head(pen: Pen) {
  line(pen, "#ecc95e", 2.2, "M-14 -28l-12 12m13 -13l-15 4M14 -28l12 12m-13 -13l15 4")
  shape(pen, "#c9a56c", "M-13 5L-7 -4H7L14 4L4 2L0 7L-5 2Z")
  oval(pen, "#e0c08a", 0.0, -17.0, 16.0, 17.0)
  dot(pen, "#33261e", -6.5, -19.0, 3.4)
  line(pen, "#33261e", 1.6, "M3.5 -22l6 6m0 -6l-6 6M-9 -10Q0 -4 9 -10M-5 -10v5M0 -9v5M5 -10v5")
  shape(
    pen,
    "#4a3a30",
    "M-31 -25Q-20 -33 -14 -33L-10 -54L11 -52L15 -33Q24 -32 31 -27Q0 -23 -31 -25Z",
  )
  line(pen, "#c2873a", 3.5, "M-13 -35H14")
}

fn washing(pen: Pen, seconds: F64) {
  (reach, top) = (half_width(yard.washing), F64(yard.washing.top))
  shadow(pen, -14.0, reach + 10.0, 11.0)
  line(pen, "#6b5238", 6.0, "M{-reach - 6.0} 0V{-top - 12.0}M{reach + 6.0} 0V{-top - 12.0}")
  line(
    pen,
    "#efe6d0",
    1.5,
    "M{-reach - 6.0} {-top - 6.0}Q0 {-top + 4.0} {reach + 6.0} {-top - 6.0}",
  )
  sheet(pen, ("#f8f2e2", "#e2d9c4"), -reach, 0.0, top, (seconds * 1.5).sin())
  sheet(pen, ("#c5d8e2", "#a9c2d2"), 0.0, reach, top, (seconds * 1.5 - 1.0).sin())
}

fn sheet(pen: Pen, colors: (Str, Str), left: F64, right: F64, top: F64, billow: F64) {
  (swing, middle) = (billow * 4.0, (left + right) / 2.0)
  shape(
    pen,
    colors.0,
    "M{left} {-top - 2.0}Q{middle} {-top + 4.0} {right} {-top - 2.0}Q{right - swing} -60 {right + swing} -7Q{middle + 30.0} {-2.0 + swing} {middle} -7T{left + swing} -6Q{left - swing} -60 {left} {-top - 2.0}",
  )
  for fold in 1..4 {
    x = left + (right - left) * F64(fold) / 4.0
    shape(
      pen,
      colors.1,
      "M{x} {-top + 12.0}Q{x - swing} -60 {x + swing - 4.0} -10h9Q{x - swing + 3.0} -60 {x} {-top + 12.0}",
    )
  }

  for x in [left + 7.0, middle, right - 7.0] { box(pen, "#b9834a", x - 1.5, -top - 7.0, 3.5, 13.0) }
}

const hedge_leaves = Foliage {
  shades: ["#35512f", "#456738", "#5f8342"],
  leaf_size: 11.0,
  leaves: 15,
}

fn hedge(pen: Pen) {
  (reach, top) = (half_width(yard.hedge), F64(yard.hedge.top))
  shadow(pen, -16.0, reach + 20.0, 13.0)
  box(pen, "#35512f", -reach + 8.0, -top + 14.0, reach * 2.0 - 16.0, top - 14.0)
  for i in 0..6 {
    foliage(pen, hedge_leaves, (F64(i) - 2.5) * (reach - 34.0) / 2.5, -top / 2.0, 38.0, top / 2.0)
  }
}

const shrub_leaves = Foliage {
  shades: ["#5a3446", "#7e4050", "#a5565a", "#c9785e"],
  leaf_size: 9.0,
  leaves: 44,
}

fn shrub(pen: Pen) {
  shadow(pen, -10.0, 75.0, 13.0)
  line(pen, "#4d3a2c", 4.0, "M0 0L-14 -30M2 0L4 -34M5 0L22 -28")
  foliage(pen, shrub_leaves, 0.0, -58.0, 66.0, 44.0)
}

const pumpkin_leaves = Foliage {
  shades: ["#3f5c30", "#55763a", "#789448"],
  leaf_size: 13.0,
  leaves: 20,
}

fn pumpkins(pen: Pen) {
  shadow(pen, -6.0, 85.0, 15.0)
  foliage(pen, pumpkin_leaves, 12.0, -30.0, 66.0, 28.0)
  for (x, y, size) in [(34.0, -2.0, 24.0), (-34.0, 2.0, 18.0), (-2.0, 12.0, 13.0)] {
    middle = y - size * 0.8
    line(
      pen,
      "#55602c",
      size * 0.2,
      "M{x} {y - size * 1.5}q0 {size * -0.35} {size * 0.25} {size * -0.4}",
    )
    oval(pen, "#c9601c", x, middle, size * 1.1, size * 0.82)
    oval(pen, "#e27c24", x + 1.0, middle, size * 0.76, size * 0.82)
    oval(pen, "#f29a38", x + 1.5, middle, size * 0.32, size * 0.82)
  }
}
