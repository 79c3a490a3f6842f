// What a crow does when it has nothing in hand. These only make suggestions, since `Crow.approach`
// refuses any that the crow doesn't dare.
import random { Rng }
import ./crow { Crow, Goal }
import ./flock { Name, perch }
import ./peanuts { Peanuts }
import ./sight
import ./yard { Spot }

const personal_space = 140
const watching_distance = 330

// The least frightening peanut that the crow can see and dares to fetch. Two crows will race for
// one on the lawn, but they come to the railing one at a time.
pub fn best_peanut(crow: Crow, flock: [Crow], peanuts: Peanuts) -> Goal? {
  claim if result is some(goal) {
    goal.peanut is some(id) and peanuts.fates[id] == :lying(goal.spot) and crow.can_see(goal.spot)
  }

  var goals = List<Goal>()
  for id, fate in peanuts.fates {
    :lying(spot) = fate else continue
    has_place =
      flock.count(other => other.wanted() == id) < (if spot.is_on_railing() { 1 } else { 2 })
    if has_place and crow.can_see(spot) and crow.mind.dares(spot) {
      goals.push(Goal { spot, peanut: id })
    }
  }

  try goals.min_by(goal => crow.mind.fear(goal.spot))
}

// A crow that has been to the railing lets a newcomer have its turn there.
pub fn gives_way(crow: Crow, flock: [Crow], visitors: [Name], goal: Goal) -> Bool {
  goal.spot.is_on_railing() and visitors.has(crow.name()) and flock.any(other => {
    not visitors.has(other.name()) and other.can_see(goal.spot) and other.mind.dares(goal.spot)
  })
}

// A crow would rather not land right by a peanut. It comes down to one side, across from any rival,
// and sidles up.
pub fn halt_before(crow: Crow, flock: [Crow], goal: Goal, edit rng: Rng) -> Spot {
  peanut = goal.spot
  is_from_left = match flock.first_where(other => other.wanted() == goal.peanut) {
    some(rival) => rival.body.destination().x > F64(peanut.x)
    none => crow.spot().x < peanut.x
  }

  x = peanut.x + rng.between(70, 130) * (if is_from_left { -1 } else { 1 })
  halt = yard.lawn_spot(x, max(peanut.y, yard.lawn_front) + rng.between(0, 70))
  if sight.is_clear(halt, peanut) { halt } else { yard.lawn_spot(x, peanut.y) }
}

// Whether a crow that has had its rest moves on, or rests again where it is.
pub fn is_restless(crow: Crow, edit rng: Rng) -> Bool {
  here = crow.spot()
  if here == perch(crow.name()) { return rng.chance(0.2) }
  is_out_in_front = here.y < crow.mind.interest().y + 200
  not crow.mind.dares(here) or rng.chance(if is_out_in_front { 0.45 } else { 0.15 })
}

// Somewhere comfortable and uncrowded to watch from, a little way behind the latest landing that
// the crow saw.
pub fn lookout(crow: Crow, flock: [Crow], edit rng: Rng) -> Spot? {
  interest = crow.mind.interest()
  y = interest.y + watching_distance
  var spots = List.filled_by(10, _ => {
    yard.lawn_spot(interest.x + rng.between(-620, 620), y + rng.between(-60, 420))
  })

  spots.retain(spot => crow.mind.is_at_ease(spot) and has_room(spot, flock))
  try spots.min_by(spot => (not sight.is_clear(spot, interest), spot.distance(crow.spot())))
}

// A crow that's seeing peanuts land stays to watch. Each has its own patience, so that they don't
// all go at once.
pub fn is_due_to_peek(crow: Crow) -> Bool { crow.idle_seconds >= F64(16 + 2 * Int(crow.name())) }

// Somewhere that the crow dares on the other side of the washing or the hedge, which it takes in
// turn. From there it can see all that the screen hides from it now. It keeps to the side of the
// lawn, out of the way of a toss.
pub fn peeking_spot(crow: Crow, flock: [Crow], edit rng: Rng) -> Spot? {
  screen = yard.screens[(crow.peeks + Int(crow.name())) % yard.screens.size]
  side = if crow.spot().y > screen.y { -1 } else { 1 }
  var spots = List.filled_by(10, _ => {
    x = rng.between(screen.left - 150, screen.right + 150)
    yard.lawn_spot(x, screen.y + side * rng.between(20, 150))
  })

  spots.retain(spot => crow.mind.dares(spot))
  try spots.min_by(spot => (not has_room(spot, flock), -spot.x.abs()))
}

// A crow needs more room behind it than beside it, or they'd overlap as seen from the porch.
fn has_room(spot: Spot, flock: [Crow]) -> Bool {
  flock.all(other => {
    taken = other.body.destination().spot()
    (taken.x - spot.x).abs() > personal_space or (taken.y - spot.y).abs() > personal_space * 2
  })
}
