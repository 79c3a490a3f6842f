// The layout of the yard, in whole centimeters. x runs to the right, y runs away from the porch
// railing, and z runs up.

pub type Centimeters = Int where -5000 <= it <= 5000
pub data Spot { x: Centimeters, y: Centimeters, z: Centimeters = 0 }

// A wall that faces the porch. Neither a look nor a peanut goes through it.
pub data Screen { left: Centimeters, right: Centimeters, y: Centimeters, top: Centimeters }

pub const lawn_front = 200
pub const lawn_back = 1200
pub const railing_height = 50
pub const railing_reach = 230  // How far to either side the thrower can lean.

pub const thrower = Spot { x: 0, y: -100 }

pub const washing = Screen { left: -560, right: -270, y: 640, top: 125 }
pub const hedge = Screen { left: 350, right: 690, y: 860, top: 85 }
pub const screens = [washing, hedge]

pub const oak = Spot { x: -690, y: 1210 }
pub const brambles = Spot { x: 130, y: 1225 }
pub const hedge_middle = Spot { x: 520, y: 860 }
pub const shrub = Spot { x: -560, y: 340 }
pub const pumpkins = Spot { x: 545, y: 400 }

// The places that a crow could duck into.
pub const cover = [oak, brambles, hedge_middle, shrub, pumpkins]

// The lawn fans out from the porch, so it's wider at the back.
pub fn lawn_half_width(y: Int) -> Int { 420 + y.clamp(lawn_front, lawn_back) / 3 }

pub fn railing_spot(x: Int) -> Spot {
  Spot { x: x.clamp(-railing_reach, railing_reach), y: 0, z: railing_height }
}

// The spot on the lawn that's nearest to x and y.
pub fn lawn_spot(x: Int, y: Int) -> Spot {
  claim result.is_on_lawn()

  half_width = lawn_half_width(y)
  Spot { x: x.clamp(-half_width, half_width), y: y.clamp(lawn_front, lawn_back) }
}

// Moves over the lawn, and between the front of it and the railing.
pub fn Spot.nudged(self, across: Int, along: Int) -> Spot {
  x = @x + across
  if @is_on_railing() {
    return if along > 0 { lawn_spot(x, lawn_front) } else { railing_spot(x) }
  }

  if @y == lawn_front and along < 0 { railing_spot(x) } else { lawn_spot(x, @y + along) }
}

pub fn Spot.is_on_railing(self) -> Bool { @y == 0 and @z == railing_height }

pub fn Spot.is_on_lawn(self) -> Bool {
  @z == 0 and lawn_front <= @y <= lawn_back and @x.abs() <= lawn_half_width(@y)
}

pub fn Spot.can_hold_peanut(self) -> Bool { @is_on_lawn() or self == railing_spot(@x) }

// The ground straight out from the stretch of railing that the thrower can reach, up to the lawn.
pub fn Spot.is_before_railing(self) -> Bool {
  @z == 0 and 0 <= @y < lawn_front and @x.abs() <= railing_reach
}

// Distances are measured along the ground.
pub fn Spot.squared_distance(self, other: Spot) -> Int {
  (across, along) = (@x - other.x, @y - other.y)
  across * across + along * along
}

pub fn Spot.distance(self, other: Spot) -> Int { @squared_distance(other).isqrt() }

pub fn Spot.distance_to_cover(self) -> Int {
  cover.map(shelter => @distance(shelter)).min() else panic("the yard has no cover")
}

// To the nearest part of the stretch that the thrower can reach.
pub fn Spot.distance_to_railing(self) -> Int {
  claim every x in -230..=230 { result <= @distance(Spot { x, y: 0 }) }
  claim any x in -230..=230 { result == @distance(Spot { x, y: 0 }) }

  @distance(railing_spot(@x))
}

// Two spots are no farther apart than two others, if that's so both across the yard and along it.
pub proof fn no_farther(from: Spot, to: Spot, other_from: Spot, other_to: Spot) {
  require (from.x - to.x).abs() <= (other_from.x - other_to.x).abs()
  require (from.y - to.y).abs() <= (other_from.y - other_to.y).abs()
  claim from.squared_distance(to) <= other_from.squared_distance(other_to)
  claim from.distance(to) <= other_from.distance(other_to)

  // Across the yard, and then along it.
  squares_in_order(from.x - to.x, other_from.x - other_to.x)
  squares_in_order(from.y - to.y, other_from.y - other_to.y)
}

proof fn squares_in_order(small: Int, large: Int) {
  require small.abs() <= large.abs()
  claim small * small <= large * large
}
