// What can be seen from where.
import ./yard { Screen, Spot }

pub fn is_clear(eye: Spot, target: Spot) -> Bool {
  not yard.screens.any(screen => blocks(screen, eye, target))
}

// Whether the straight line between two spots passes through the screen. A spot that's level with
// the screen is in front of it, which is how it's drawn.
pub fn blocks(screen: Screen, one: Spot, other: Spot) -> Bool {
  (near, far) = if one.y < other.y { (one, other) } else { (other, one) }
  if not (near.y <= screen.y < far.y) { return false }

  // The line meets the screen's plane `part / whole` of the way along. Everything is multiplied by
  // `whole`, so that nothing is rounded.
  (part, whole) = (screen.y - near.y, far.y - near.y)
  x = near.x * whole + (far.x - near.x) * part
  z = near.z * whole + (far.z - near.z) * part
  screen.left * whole <= x <= screen.right * whole and z <= screen.top * whole
}

// A look meets a screen's plane `gone / length` of the way to its target, which may be any
// fraction. It's blocked if that point is on the screen, and not if it's over the top or round
// either end.
pub proof fn only_a_screen_blocks(screen: Screen, eye: Spot, target: Spot, gone: Int, length: Int) {
  spec x = eye.x * length + (target.x - eye.x) * gone
  spec y = eye.y * length + (target.y - eye.y) * gone
  spec z = eye.z * length + (target.z - eye.z) * gone

  require 0 < gone < length and eye.y != target.y and y == screen.y * length

  claim blocks(screen, eye, target)
    == (screen.left * length <= x <= screen.right * length and z <= screen.top * length)

  // `blocks` works out the same point, from the nearer end and in other units.
  (near, far) = if eye.y < target.y { (eye, target) } else { (target, eye) }
  (part, whole) = (screen.y - near.y, far.y - near.y)
  crossing_x = near.x * whole + (far.x - near.x) * part
  crossing_z = near.z * whole + (far.z - near.z) * part
  compare_alike(crossing_x, whole, x, length, screen.left)
  compare_alike(crossing_x, whole, x, length, screen.right)
  compare_alike(crossing_z, whole, z, length, screen.top)
}

// Two equal fractions are on the same side of any limit.
proof fn compare_alike(one: Int, one_unit: Int, other: Int, other_unit: Int, limit: Int) {
  require one_unit > 0 and other_unit > 0 and one * other_unit == other * one_unit
  claim (one <= limit * one_unit) == (other <= limit * other_unit)
  claim (one >= limit * one_unit) == (other >= limit * other_unit)
}

// Nothing but the washing and the hedge hides anything, and then only what's on the other side.
pub proof fn nothing_else_blocks(screen: Screen, eye: Spot, target: Spot) {
  claim is_clear(eye, target)
    == not (blocks(yard.washing, eye, target) or blocks(yard.hedge, eye, target))
  claim if (eye.y > screen.y) == (target.y > screen.y) { not blocks(screen, eye, target) }
}

// Wherever a crow stands, short of the screen's ends and under its top, one side is hidden from it.
pub proof fn nobody_sees_both_sides(screen: Screen, eye: Spot, front: Spot, back: Spot) {
  require front.y < screen.y < back.y
  require every spot in [eye, front, back] {
    screen.left <= spot.x <= screen.right and spot.z <= screen.top
  }

  claim blocks(screen, eye, front) or blocks(screen, eye, back)
}
