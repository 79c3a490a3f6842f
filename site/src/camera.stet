// The view from the porch. The picture is always 1200 units wide, and as tall as its canvas's shape
// makes it.
import ./point { Point }
import ./yard { Spot }

pub const width = 1200.0

// How far behind the railing the eye is, and how far off a centimeter is drawn as one unit.
const setback = 1200.0
const focal_length = 1500.0

// How far down the picture the ground is, at the back of the lawn and under the railing.
const back_line = 0.35
const front_line = 0.93

pub data Camera { height: F64 }

// `scale` is the size of a centimeter there.
pub data Pixel { x: F64, y: F64, scale: F64 = 1.0 }

pub fn Camera.fitting(box_width: F64, box_height: F64) -> Camera {
  Camera { height: width * box_height / box_width }
}

fn scale_at(y: F64) -> F64 { focal_length / (y + setback) }

const back_scale = scale_at(F64(yard.lawn_back))
const front_scale = scale_at(0.0)

pub fn Camera.project(self, point: Point) -> Pixel {
  scale = scale_at(point.y)
  nearness = (scale - back_scale) / (front_scale - back_scale)
  ground = @height * (back_line + (front_line - back_line) * nearness)
  Pixel { x: width / 2.0 + point.x * scale, y: ground - point.z * scale, scale }
}

pub fn Camera.locate(self, spot: Spot) -> Pixel { @project(Point.at(spot)) }

pub fn Camera.ground(self, x: F64, y: F64) -> Pixel { @project(Point { x, y }) }

// The spot on the lawn or the railing that's nearest to a point of the picture.
pub fn Camera.spot_at(self, x: F64, y: F64) -> Spot {
  across = x - width / 2.0
  if y >= @locate(yard.railing_spot(0)).y - 30.0 {
    return yard.railing_spot(Point { x: across / front_scale }.spot().x)
  }

  nearness = max(0.0, (y / @height - back_line) / (front_line - back_line))
  scale = back_scale + (front_scale - back_scale) * nearness
  spot = Point { x: across / scale, y: focal_length / scale - setback }.spot()
  yard.lawn_spot(spot.x, spot.y)
}
