// Things move in floats, and the rules are decided on whole centimeters. This goes between the two.
import ./yard { Spot }

pub data Point { x: F64 = 0.0, y: F64 = 0.0, z: F64 = 0.0 }
pub Point is vector

pub fn Point.at(spot: Spot) -> Point {
  claim result.spot() == spot

  Point { x: F64(spot.x), y: F64(spot.y), z: F64(spot.z) }
}

pub fn Point.spot(self) -> Spot { Spot { x: whole(@x), y: whole(@y), z: whole(@z) } }

fn whole(length: F64) -> yard.Centimeters { length.round().to_int_clamped(-5000, 5000) }

// This is `identical`, for the claims that have to be tested as a kept evening is read.
pub spec fn Point.is_exactly(self, other: Point) -> Bool {
  @x.bits() == other.x.bits() and @y.bits() == other.y.bits() and @z.bits() == other.z.bits()
}

// Whether it's in the air over the yard or the porch, with room to spare.
pub fn Point.is_in_bounds(self) -> Bool {
  @x.abs() <= 1000.0 and -200.0 <= @y <= 1400.0 and -50.0 <= @z <= 1000.0
}

pub fn Point.length(self) -> F64 { (@x * @x + @y * @y + @z * @z).sqrt() }

pub fn Point.toward(self, other: Point, fraction: F64) -> Point { self + (other - self) * fraction }

pub fn Point.raised(self, height: F64) -> Point { Point { ..self, z: @z + height } }

// Turns it about the upright axis, by an angle in radians.
pub fn Point.turned(self, angle: F64) -> Point {
  Point { x: @x * angle.cos() - @y * angle.sin(), y: @x * angle.sin() + @y * angle.cos(), z: @z }
}
