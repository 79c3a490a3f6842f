// What can be seen from where.
import ./yard { Screen, Spot }

pub fn is_clear(eye: Spot, target: Spot) -> Bool {
  not yard.screens.any(screen => blocks(screen, eye, target))
}

// Whether the straight line between two spots passes through the screen.
pub fn blocks(screen: Screen, one: Spot, other: Spot) -> Bool {
  (near, far) = if one.y < other.y { (one, other) } else { (other, one) }
  if not (near.y < screen.y < far.y) { return false }

  // The line meets the screen's plane `part / whole` of the way along. Everything is multiplied by
  // `whole`, so that nothing is rounded.
  (part, whole) = (screen.y - near.y, far.y - near.y)
  x = near.x * whole + (far.x - near.x) * part
  z = near.z * whole + (far.z - near.z) * part
  screen.left * whole <= x <= screen.right * whole and z <= screen.top * whole
}

// Start at a point of a screen, and go some steps one way and some steps the opposite way. Neither
// end can be seen from the other.
pub proof fn nothing_shows_through(
  screen: Screen,
  point: Spot,
  step: Spot,
  steps_back: Int,
  steps_on: Int,
  eye: Spot,
  target: Spot,
) {
  require yard.screens.has(screen)
  require point.y == screen.y and screen.left <= point.x <= screen.right and point.z <= screen.top
  require steps_back > 0 and steps_on > 0 and step.y != 0
  require is_steps_from(point, step, -steps_back, eye)
  require is_steps_from(point, step, steps_on, target)
  claim not is_clear(eye, target)

  // `blocks` works out where the line crosses the screen, and that turns out to be `point`.
  (near, far) = if eye.y < target.y { (eye, target) } else { (target, eye) }
  (part, whole) = (screen.y - near.y, far.y - near.y)
  prove near.x * whole + (far.x - near.x) * part == point.x * whole
  prove near.z * whole + (far.z - near.z) * part == point.z * whole
  prove blocks(screen, eye, target)
}

spec fn is_steps_from(start: Spot, step: Spot, count: Int, end: Spot) -> Bool {
  end.x == start.x + step.x * count
    and end.y == start.y + step.y * count
    and end.z == start.z + step.z * count
}
