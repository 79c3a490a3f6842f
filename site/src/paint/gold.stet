// The whole lawn as golden grass. It's painted once for each size of canvas, and shows wherever a
// crow would stay and eat.
import browser
import ../camera { Camera, Pixel }
import ../point { Point }
import ../yard
import ./backdrop
import ./brush { Pen, scatter }

// The blades at the lawn's edge reach no further than this past it, in the picture's units.
const fringe = 20.0

const front = F64(yard.lawn_front)
const back = F64(yard.lawn_back)

// From the shade at the roots to the light on the tips. None is as pale as a peanut or the aim.
const shades: List<Text> = ["#cf9f2e", "#dcac32", "#ebbf42", "#f5cf58"]

fn half_width(y: F64) -> F64 { F64(yard.lawn_half_width(y.to_int_clamped())) }

pub fn paint(pen: Pen, camera: Camera) {
  for inset in [0.0, 12.0, 24.0, 36.0] { thatch(pen, camera, inset) }
  for layer in 0..shades.size { blades(pen, camera, layer) }
  pen.global_alpha = 0.55
  backdrop.stepping_stones(pen, camera)
  backdrop.leaf_litter(pen, camera)
}

// One thin coat of color, with a wandering edge. Several together fade out toward the long grass.
fn thatch(pen: Pen, camera: Camera, inset: F64) {
  corners = [
    (-1.0, front + inset),
    (1.0, front + inset),
    (1.0, back - inset),
    (-1.0, back - inset),
  ].map(((side, y)) => Point { x: side * (half_width(y) - inset), y })

  pen.begin_path()
  for i in 0..160 {
    point = corners[i / 40].toward(corners[(i / 40 + 1) % 4], F64(i % 40) / 40.0)
    use = inset.to_int_clamped()
    pixel = camera.ground(
      point.x + scatter(i, use, -16.0, 16.0),
      point.y + scatter(i, use + 1, -12.0, 12.0),
    )
    pen.line_to(pixel.x, pixel.y)
  }

  pen.fill_style = "rgb(246 194 56 / 0.3)"
  pen.fill()
}

// The grass grows in tufts, and leans a little with the wind.
fn blades(pen: Pen, camera: Camera, layer: Int) {
  pen.fill_style = shades[layer]
  for i in 0..1100 {
    y = scatter(i, layer + 30, front - 10.0, back + 10.0)
    root = camera.ground(scatter(i, layer + 40, -1.0, 1.0) * (half_width(y) + 6.0), y)
    tall = scatter(i, layer + 50, 8.0, 15.0) * root.scale
    pen.begin_path()
    for blade in -1..=1 {
      x = root.x + F64(blade) * 2.2 * root.scale
      lean = (F64(blade) * 0.36 + scatter(i, layer + blade + 60, -0.15, 0.3)) * tall
      pen.move_to(x - root.scale, root.y)
      pen.quadratic_curve_to(x - root.scale, root.y - tall * 0.6, x + lean, root.y - tall)
      pen.line_to(x + root.scale, root.y)
    }

    pen.fill()
  }
}

// Where a corner of the gold is drawn. One at the lawn's edge goes further out, to take in the
// fringe.
pub fn corner(camera: Camera, point: Point) -> Pixel {
  var pixel = camera.project(point)
  if point.x.abs() > half_width(point.y) - 2.0 {
    pixel.x += if point.x < 0.0 { -fringe } else { fringe }
  }

  if point.y == front { pixel.y += fringe }
  if point.y == back { pixel.y -= fringe }
  pixel
}
