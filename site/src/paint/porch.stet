// The foreground. It's painted in the picture's own units, measured from the top of the railing.
import browser
import ../camera { Camera, Pixel, width }
import ../yard
import ./brush { Pen, at, box, dot, glow, line, oval, shape, wash }

const lantern_x = 118.0
const bulb_count = 9

fn rail_line(camera: Camera) -> F64 { camera.locate(yard.railing_spot(0)).y }

pub fn paint(pen: Pen, camera: Camera, seconds: F64) {
  rail = rail_line(camera)
  railing(pen, rail, camera.height)
  for x in [0.0, width - 26.0] {
    box(pen, "#d5c8ae", x, 0.0, 26.0, camera.height)
    box(pen, "#f3ead4", x + 18.0, 0.0, 8.0, camera.height)
  }

  line(pen, "#3a3028", 1.6, "M26 4Q600 76 1174 4")
  for i in 0..bulb_count {
    at(pen, bulb(i), () => {
      box(pen, "#3a3028", -2.5, -12.0, 5.0, 7.0)
      oval(pen, "#f7e3ae", 0.0, 0.0, 5.0, 6.5)
    })
  }

  at(pen, Pixel { x: lantern_x, y: rail + 4.0 }, () => lantern(pen))
  at(pen, Pixel { x: 205.0, y: rail + 5.0 }, () => mug(pen, seconds))
}

// The bulbs hang along the wire's curve.
fn bulb(i: Int) -> Pixel {
  along = (F64(i) + 0.5) / F64(bulb_count)
  Pixel { x: 26.0 + 1148.0 * along, y: 16.0 + 144.0 * along * (1.0 - along) }
}

fn railing(pen: Pen, rail: F64, bottom: F64) {
  wash(pen, ("rgb(30 36 20 / 0.2)", "rgb(30 30 20 / 0.6)"), 0.0, rail, width, bottom - rail)
  for i in 0..17 {
    x = 42.0 + F64(i) * 68.5
    box(pen, "#c4b79e", x, rail, 21.0, bottom - rail)
    box(pen, "#e6dbc2", x + 15.0, rail, 6.0, bottom - rail)
    box(pen, "#a39780", x, rail, 21.0, 40.0)
  }

  box(pen, "#f8f0dc", 0.0, rail - 12.0, width, 26.0)
  box(pen, "#d5c8ae", 0.0, rail + 14.0, width, 17.0)
  line(pen, "#e6dbc0", 1.2, "M40 {rail - 4.0}h260m90 7h310m60 -9h180m-700 15h120m560 -3h220")
}

fn lantern(pen: Pen) {
  line(pen, "#2f3436", 2.5, "M-12 -78Q0 -108 12 -78")
  box(pen, "rgb(255 240 200 / 0.45)", -19.0, -66.0, 38.0, 60.0)
  box(pen, "#f5ebd0", -6.0, -28.0, 12.0, 22.0)
  shape(pen, "#ffb63d", "M0 -44Q8 -32 0 -29Q-8 -32 0 -44")
  line(pen, "#2f3436", 3.5, "M-19 -6V-66M19 -6V-66")
  shape(pen, "#2f3436", "M-25 -64L-9 -82H9L25 -64ZM-24 0V-8H24V0Z")
}

fn mug(pen: Pen, seconds: F64) {
  oval(pen, "rgb(70 55 30 / 0.2)", -5.0, 0.0, 27.0, 5.0)
  line(pen, "#3f6f78", 6.0, "M18 -31C38 -33 36 -10 17 -11")
  shape(pen, "#4d838c", "M-20 -40H20V-8Q20 1 0 1T-20 -8Z")
  oval(pen, "#e9e2cf", 0.0, -40.0, 20.0, 5.0)
  oval(pen, "#7a4a26", 0.0, -39.5, 16.5, 3.2)
  for x in [-6.0, 6.0] {
    curl = (seconds * 1.6 + x).sin() * 9.0
    line(pen, "rgb(255 255 255 / 0.3)", 3.5, "M{x} -49q{curl} -9 0 -18t0 -18")
  }
}

// The lights come up as the sun goes down. They're painted after the tint, so that they shine.
pub fn paint_lights(pen: Pen, camera: Camera, dusk: F64, seconds: F64) {
  strength = (dusk * 1.6 - 0.6).clamp(0.0, 1.0)
  if strength == 0.0 { return }
  flicker = 0.92 + 0.08 * (seconds * 9.0).sin() * (seconds * 2.3).sin()
  glow(pen, "255 200 110", 0.7 * strength * flicker, lantern_x, rail_line(camera) - 32.0, 190.0)
  for i in 0..bulb_count {
    Pixel { x, y, .. } = bulb(i)
    glow(pen, "255 214 130", 0.8 * strength, x, y, 42.0)
    dot(pen, "rgb(255 248 214 / {strength})", x, y, 5.0)
  }
}
