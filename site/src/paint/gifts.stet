// A crow that comes to the railing leaves a present there.
import browser
import ../camera { Camera, Pixel }
import ../flock { Name }
import ../yard
import ./brush { Pen, at, dot, line, oval, shape }

pub fn paint(pen: Pen, camera: Camera, visitors: [Name]) {
  rail = camera.locate(yard.railing_spot(0)).y
  for i, name in visitors {
    x = [275.0, 935.0, 975.0, 62.0, 1148.0][i]
    at(pen, Pixel { x, y: rail + 7.0, scale: 1.25 }, () => {
      oval(pen, "rgb(70 55 30 / 0.2)", -1.0, 0.0, 13.0, 3.0)
      gift(pen, name)
    })
  }
}

fn gift(pen: Pen, name: Name) {
  match name {
    :pepper => {
      dot(pen, "#a87820", 0.0, -9.0, 10.0)
      dot(pen, "#e6b848", 0.0, -9.0, 7.5)
      line(pen, "#6b4a14", 2.4, "M-2.5 -11.5h0M2.5 -11.5h0M-2.5 -6.5h0M2.5 -6.5h0")
    }
    :bramble => {
      shape(pen, "#4fae9c", "M-12 -2Q-10 -15 0 -16Q12 -10 12 -1Q0 2 -12 -2")
      line(pen, "#c9f2e4", 2.0, "M-6 -7Q-5 -11 0 -12")
    }
    :soot => line(pen, "#6a625c", 2.8, "M-4 -6a5 5 0 1 0 0 0.1H14v5M9 -6v4")
    :parson => {
      dot(pen, "#2f62b8", 0.0, -8.0, 8.5)
      line(pen, "#cfe2ff", 2.0, "M-5 -5Q0 -5 0 -8T5 -12")
    }
    :mote => {
      shape(pen, "#c4332a", "M-9 -9H9L12 0L8 -1.5L5 1L2 -1L-2 1L-5 -1L-8 0.5L-12 -1Z")
      oval(pen, "#e9604f", 0.0, -9.0, 9.0, 3.0)
    }
  }
}
