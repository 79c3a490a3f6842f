// Peanuts, in the bag, in the hand, in the air and on the ground.
import browser
import ../camera { Camera, Pixel }
import ../flight { Flight }
import ../point { Point }
import ../toss
import ../yard { Spot }
import ./brush { Pen, at, hinged, line, oval, scatter, shadow, shape }

const shell = "M0 -3.2C4 -6.5 10 -5 10 0S4 6.5 0 3.2C-4 6.5 -10 5 -10 0S-4 -6.5 0 -3.2Z"

pub fn peanut(pen: Pen, size: F64) {
  pen.save()
  pen.scale(size, size)
  line(pen, "#5e3f1e", 2.2, shell)
  shape(pen, "#f6dca4", shell)
  line(pen, "#c79c5c", 0.9, "M-7 -1.5h4M-6.5 1.5h4M3 -1.5h4M2.5 1.5h4")
  pen.restore()
}

pub fn paint_lying(pen: Pen, camera: Camera, id: Int, spot: Spot) {
  at(pen, camera.locate(spot), () => {
    shadow(pen, -1.0, 13.0, 3.5)
    hinged(pen, 0.0, -4.0, scatter(id, 1, -0.4, 0.4), () => peanut(pen, 1.15))
  })
}

// A hidden peanut leaves a little heap of leaves.
pub fn paint_hidden(pen: Pen, camera: Camera, id: Int, spot: Spot) {
  heap = Point.at(spot) + Point { x: scatter(id, 1, -45.0, 45.0), y: scatter(id, 2, -35.0, 20.0) }
  at(pen, camera.project(heap), () => {
    shape(pen, "#6b4c2c", "M-16 0Q0 -17 16 0Z")
    oval(pen, "#d9822e", 1.0, -8.0, 9.0, 3.5, tilt: -0.3)
  })
}

pub fn paint_flying(pen: Pen, camera: Camera, flight: Flight) {
  position = flight.toss.position(flight.seconds)
  below = Point { ..position, z: F64(flight.toss.rest().z) }
  at(pen, camera.project(below), () => shadow(pen, -1.0, 11.0, 3.5))
  spin = (position.x + position.y) / 22.0
  at(pen, camera.project(position), () => hinged(pen, 0.0, -4.0, spin, () => peanut(pen, 1.15)))
}

// The heap in the bag sinks as it's used up.
pub fn paint_bag(pen: Pen, camera: Camera, left: Int) {
  at(pen, Pixel { x: 1072.0, y: camera.locate(yard.railing_spot(0)).y + 7.0 }, () => {
    oval(pen, "rgb(70 55 30 / 0.2)", -6.0, 0.0, 54.0, 6.0)
    shape(pen, "#7d5a32", "M-42 -72L-36 -88L38 -90L44 -72Z")
    for i in reverse 0..left {
      x = F64(i % 5 - 2) * 13.5 + scatter(i, 1, -4.0, 4.0)
      y = -77.0 - F64(i / 5) * 4.6 + x.abs() * 0.14
      hinged(pen, x, y, scatter(i, 2, -1.0, 1.0), () => peanut(pen, 1.1))
    }

    shape(pen, "#c99d62", "M-43 -74l11 -4l10 5l11 -5l11 5l11 -5l11 5l11 -5l11 4L40 0H-39Z")
    shape(pen, "#b0834a", "M-43 -74l11 -4L-28 -14L-39 0Z")
    line(pen, "#9c3b2e", 2.0, "M-22 -60H34M-21 -13H32")
    pen.font = "bold 36px Georgia, serif"
    pen.text_align = :center
    pen.fill_style = "#5e2c1e"
    pen.fill_text("{left}", 6, -25)
  })
}

// The thrower's mitten flicks up as a peanut leaves it.
pub fn paint_hand(pen: Pen, camera: Camera, flight: Flight?, is_holding: Bool) {
  since_toss = flight?.seconds else 9.0
  flick = since_toss * 9.0 * (1.0 - since_toss * 9.0).exp()
  palm = camera.project(toss.hand)
  at(pen, Pixel { x: palm.x, y: min(palm.y, camera.height - 40.0) - flick * 34.0 }, () => {
    hinged(pen, 0.0, 0.0, -0.3, () => {
      shape(pen, "#33475a", "M-31 44H33L42 130H-40Z")
      shape(
        pen,
        "#a83f30",
        "M-25 36C-36 -10 -30 -46 -2 -46S28 -20 27 -6C42 -26 58 -12 46 6Q38 22 26 36Z",
      )
      line(pen, "#f1e3c4", 2.5, "M-24 19l6 -6l6 6l6 -6l6 6l6 -6l6 6l6 -6l6 6")
      shape(pen, "#f1e3c4", "M-29 30H30V48H-29Z")
      oval(pen, "#8c3126", -1.0, -13.0, 20.0, 16.0)
      if is_holding { hinged(pen, -1.0, -14.0, -0.3, () => peanut(pen, 1.7)) }
    })
  })
}
