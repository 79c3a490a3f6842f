// The path of a peanut, from the hand until it stops rolling. It's all worked out as the peanut is
// thrown, so it's the same at any frame rate.
import json { Json }
import random { Rng }
import ./days { Day }
import ./point { Point }
import ./sight
import ./yard { Screen, Spot }

pub const hand = Point { x: 150.0, y: -110.0, z: 45.0 }

const steps_per_second = 120.0
const gravity = 980.0
const springiness = 0.38
const rolling_drag = 110.0
const weakest_bounce = 45.0

// The scarecrow's coat stops a peanut, though it's too thin to hide anything.
fn coat(day: Day) -> Screen {
  Screen { left: day.scarecrow.x - 25, right: day.scarecrow.x + 25, y: day.scarecrow.y, top: 165 }
}

pub data Bounce { seconds: F64, spot: Spot }

// The first bounce is the landing.
pub type Toss { pub readonly path: List<Point>, pub readonly bounces: List<Bounce> }

pub Toss is Json

// No arm is perfect, and a peanut is lumpy, so it misses a little and veers at each bounce.
pub fn Toss.thrown(aim: Spot, day: Day, edit rng: Rng) -> Toss {
  spread = aim.distance(yard.thrower) / 40
  (x, y) = (aim.x + rng.between(-spread, spread), aim.y + rng.between(-spread, spread))
  target = if aim.is_on_railing() { yard.railing_spot(x) } else { yard.lawn_spot(x, y) }
  follow(target, day, List.filled_by(4, _ => rng.float() - 0.5))
}

// The toss that the thrower has in mind.
pub fn Toss.intended(aim: Spot, day: Day) -> Toss { follow(aim, day, []) }

pub fn Toss.landing(self) -> Spot { @bounces[0].spot }
pub fn Toss.rest(self) -> Spot { @path[@path.size - 1].spot() }
pub fn Toss.seconds(self) -> F64 { F64(@path.size) / steps_per_second }

// Whether it lands, and then stops, on the lawn or the railing.
pub fn Toss.is_sound(self) -> Bool {
  not @path.is_empty()
    and not @bounces.is_empty()
    and @path.all(point => point.is_in_bounds())
    and @bounces.all(bounce => bounce.seconds <= @seconds() and bounce.spot.can_hold_peanut())
    and @rest().can_hold_peanut()
}

pub fn Toss.position(self, seconds: F64) -> Point {
  @path[(seconds * steps_per_second).to_int_clamped(0, @path.size - 1)]
}

data Motion { position: Point, velocity: Point }

fn follow(target: Spot, day: Day, veers: [F64]) -> Toss {
  obstacles = [yard.washing, yard.hedge, coat(day)]
  floor = F64(target.z)
  var motion = launch(Point.at(target))
  var toss = Toss { path: [hand], bounces: [] }
  loop {
    motion.fall(obstacles)
    is_landing = motion.position.z <= floor and motion.velocity.z < 0.0
    if is_landing {
      motion.position.z = floor
      motion.bounce(grip(target, toss.bounces.size), veer: veers.get(toss.bounces.size) else 0.0)
    }

    if is_landing or not toss.bounces.is_empty() { motion.keep_on_surface_of(target) }
    if is_landing {
      toss.bounces.push(Bounce { seconds: toss.seconds(), spot: motion.position.spot() })
    }

    toss.path.push(motion.position)
    if is_landing and motion.velocity.z < weakest_bounce { break }
  }

  motion.velocity.z = 0.0
  while motion.velocity.length() > 2.0 {
    motion.roll(obstacles)
    motion.keep_on_surface_of(target)
    toss.path.push(motion.position)
  }

  toss
}

fn launch(target: Point) -> Motion {
  seconds = 0.5 + (target - hand).length() / 1700.0
  Motion { position: hand, velocity: ((target - hand) / seconds).raised(gravity * seconds / 2.0) }
}

fn Motion.fall(edit self, obstacles: [Screen]) {
  half_pull = gravity / steps_per_second / 2.0
  @velocity.z -= half_pull
  @move(obstacles)
  @velocity.z -= half_pull
}

fn Motion.roll(edit self, obstacles: [Screen]) {
  speed = @velocity.length()
  @velocity = @velocity * ((speed - rolling_drag / steps_per_second) / speed)
  @move(obstacles)
}

fn Motion.move(edit self, obstacles: [Screen]) {
  next = @position + @velocity / steps_per_second
  (from, to) = (@position.spot(), next.spot())
  if @velocity.y > 0.0 and obstacles.any(obstacle => sight.blocks(obstacle, from, to)) {
    @velocity = Point { x: @velocity.x * 0.15, y: @velocity.y * -0.07, z: @velocity.z * 0.3 }
  } else {
    @position = next
  }
}

// The share of its speed that a peanut keeps at a bounce. The first impact takes the most, and a
// peanut for the railing is all but set down there.
fn grip(target: Spot, bounces_made: Int) -> F64 {
  if bounces_made > 0 { 0.6 } else if target.is_on_railing() { 0.06 } else { 0.16 }
}

fn Motion.bounce(edit self, kept: F64, veer: F64) {
  @velocity = Point { ..@velocity.turned(veer) * kept, z: -@velocity.z * springiness }
}

// The lawn ends in long grass, and the railing has a lip, so a peanut stays where it was sent.
fn Motion.keep_on_surface_of(edit self, target: Spot) {
  Spot { x, y, .. } = @position.spot()
  kept = if target.is_on_railing() { yard.railing_spot(x) } else { yard.lawn_spot(x, y) }
  if kept.x != x {
    (@position.x, @velocity.x) = (F64(kept.x), @velocity.x * -0.3)
  }

  if kept.y != y {
    (@position.y, @velocity.y) = (F64(kept.y), @velocity.y * -0.3)
  }
}
