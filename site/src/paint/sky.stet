// The sky and the light. `dusk` runs from 0, in the late afternoon, to 1, after sunset.
import browser
import ../camera { Camera, width }
import ./brush { Pen, box, dot, glow, oval, scatter, wash }

// How far on the dusk is as the last of the sun goes behind the hills.
pub const sunset = 0.75

data Color { red: F64, green: F64, blue: F64 }
Color is vector

fn color(red: F64, green: F64, blue: F64) -> Color { Color { red, green, blue } }

// Each list has a color for the afternoon, the sunset and the dusk.
const zenith = [color(140, 184, 208), color(142, 160, 204), color(92, 96, 164)]
const horizon = [color(255, 238, 196), color(255, 206, 140), color(255, 168, 118)]
const cloud = [color(255, 250, 236), color(255, 222, 196), color(226, 156, 168)]
const daylight = [color(255, 253, 246), color(255, 234, 210), color(196, 176, 204)]

fn blend(colors: [Color], dusk: F64) -> Text {
  (from, to) = if dusk < 0.5 { (colors[0], colors[1]) } else { (colors[1], colors[2]) }
  mixed = from + (to - from) * (if dusk < 0.5 { dusk * 2.0 } else { dusk * 2.0 - 1.0 })
  "rgb({mixed.red} {mixed.green} {mixed.blue})"
}

pub fn paint(pen: Pen, camera: Camera, dusk: F64, seconds: F64) {
  skyline = camera.ground(0.0, 1250.0).y - 90.0
  wash(pen, (blend(zenith, dusk), blend(horizon, dusk)), 0.0, 0.0, width, skyline + 20.0)
  sun_y = skyline - 105.0 + dusk * 120.0
  glow(pen, "255 240 190", 0.9, 880.0, sun_y, 260.0)
  dot(pen, "#fff8dc", 880.0, sun_y, 27.0)
  for i in 0..5 {
    drift = F64(i) * 330.0 + seconds * scatter(i, 1, 2.0, 4.5)
    x = drift.floor_mod(width + 400.0) - 200.0
    paint_cloud(
      pen,
      blend(cloud, dusk),
      x,
      skyline * scatter(i, 7, 0.12, 0.6),
      scatter(i, 3, 0.6, 1.1),
    )
  }
}

fn paint_cloud(pen: Pen, shade: Str, x: F64, y: F64, size: F64) {
  oval(pen, shade, x, y, 95.0 * size, 9.0 * size)
  oval(pen, shade, x - 22.0 * size, y - 9.0 * size, 42.0 * size, 13.0 * size)
  oval(pen, shade, x + 22.0 * size, y - 12.0 * size, 32.0 * size, 17.0 * size)
}

// Colors everything that has been painted so far by the light of the hour.
pub fn tint(pen: Pen, camera: Camera, dusk: F64) {
  pen.save()
  pen.global_composite_operation = :multiply
  box(pen, blend(daylight, dusk), 0.0, 0.0, width, camera.height)
  pen.restore()
}
