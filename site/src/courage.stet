// How a crow's courage is measured. It's always for the crow at its hungriest.
import ./fearmap { FearMap }
import ./mind { Mind }
import ./plot { Plot }
import ./yard { Spot }

const widest = yard.lawn_half_width(yard.lawn_back)
const whole_yard = Plot { left: -widest, right: widest, front: 0, back: yard.lawn_back }

// Any less would be shown as no distance at all.
const least_gap = 10

// The middles of squares that cover the lawn, so each stands for as much of it as any other.
const square_side = 20
const samples = lawn_samples()

fn lawn_samples() -> List<Spot> {
  var spots = List<Spot>()
  for y in yard.lawn_front + square_side / 2..yard.lawn_back by square_side {
    for x in -widest + square_side / 2..widest by square_side { spots.push(Spot { x, y }) }
  }

  spots.filter(spot => spot.is_on_lawn())
}

// A whole percentage of the lawn.
pub type Share = Int where 0 <= it <= 100

pub fn share_of(thinker: Mind) -> Share { share_from(samples.map(spot => thinker.fear(spot))) }

fn share_from(fears: [Int]) -> Share {
  dared = fears.count(fear => fear < mind.starving)
  (dared * 100 + samples.size / 2) / samples.size
}

// Gives the same shares, and is quick for a crow that it has already measured that day.
pub type Gauge { map: FearMap }
  claim @map.spots == samples

pub fn Gauge.new() -> Gauge { Gauge { map: FearMap(samples) } }

pub fn Gauge.share_of(edit self, thinker: Mind) -> Share {
  claim result == share_of(thinker)

  share_from(@map.fears_of(thinker))
}

fn would_dare(thinker: Mind, spot: Spot) -> Bool { thinker.fear(spot) < mind.starving }

spec fn is_dared_ground(thinker: Mind, spot: Spot) -> Bool {
  opaque
  (spot.is_on_lawn() or spot.is_before_railing()) and thinker.fear(spot) < 100
}

// How far it is from the railing to the nearest spot that the crow dares. It's 0 if the crow would
// come all the way, and none if it dares no spot at all.
pub fn gap_of(thinker: Mind) -> Int? {
  // It never has further to go than a spot that it dares, give or take 10 cm.
  claim every spot: Spot {
    if is_dared_ground(thinker, spot) {
      result is some(gap) and gap <= spot.distance_to_railing() + 10
    }
  }

  // Nor is it flattered, since it does dare a spot that's as near as that.
  claim if result is some(gap) {
    any spot: Spot {
      is_dared_ground(thinker, spot) and spot.distance_to_railing() <= gap
    }
  }

  for x in -yard.railing_reach..=yard.railing_reach by 23 {
    if would_dare(thinker, Spot { x, y: 0 }) { return 0 }
  }

  nearest = try nearest_dared(thinker, whole_yard, first_guess(thinker))
  max(nearest.distance_to_railing(), least_gap)
}

// Walks in toward the railing, in ever shorter steps, for as long as the crow dares. The search
// has far less to rule out if it starts with a spot that's nearly the nearest.
fn first_guess(thinker: Mind) -> Spot? {
  claim if result is some(spot) { is_dared_ground(thinker, spot) }

  var best: Spot? = none
  for step in [256, 64, 16, 4] {
    for x in -yard.railing_reach..=yard.railing_reach by yard.railing_reach / 2 {
      loop {
        y = (best?.y else yard.lawn_back) - step
        if y < 0 or not would_dare(thinker, Spot { x, y }) { break }
        best = Spot { x, y }
      }
    }
  }

  best
}

// Improves on `best`, if the plot has a nearer spot that the crow dares. A crow may dare just a few
// centimeters round some cover, which a grid would miss, so this halves the plot until each part
// can be ruled out.
fn nearest_dared(thinker: Mind, area: Plot, best: Spot?) -> Spot? {
  claim result == best or (result is some(found) and is_dared_ground(thinker, found))
  claim if best is some(spot) { is_as_near(result, spot) }
  claim every spot: Spot {
    if area.has(spot) and is_dared_ground(thinker, spot) { is_as_near(result, spot) }
  }

  closest = closest_in(area)
  if is_as_near(best, closest) or not has_ground(area) { return best }
  if area.is_one_spot() {
    return if would_dare(thinker, closest) { closest } else { best }
  }

  if dares_none_of(thinker, area) { return best }

  // The nearer half goes first, since a find there rules out most of the other.
  (one, other) = area.halves()
  (first, second) = if is_as_near(closest_in(one), closest) { (one, other) } else { (other, one) }

  // No spot falls between the halves.
  prove every spot: Spot { area.has(spot) == (first.has(spot) or second.has(spot)) }
  nearest_dared(thinker, second, nearest_dared(thinker, first, best))
}

// For a large plot, this may be false even though the crow dares none of it.
fn dares_none_of(thinker: Mind, area: Plot) -> Bool {
  claim every spot: Spot {
    if result and area.has(spot) { not is_dared_ground(thinker, spot) }
  }

  thinker.least_fear(area) >= mind.starving
}

fn is_as_near(found: Spot?, other: Spot) -> Bool {
  found is some(spot) and spot.distance_to_railing() <= other.distance_to_railing()
}

fn closest_in(area: Plot) -> Spot {
  claim area.has(result) and result.z == 0
  claim every spot: Spot {
    if area.has(spot) { is_as_near(result, spot) }
  } by {
    yard.no_farther(result, yard.railing_spot(result.x), spot, yard.railing_spot(spot.x))
  }

  area.nearest_to(yard.railing_spot(0))
}

// The ground that counts only gets wider toward the back.
fn has_ground(area: Plot) -> Bool {
  claim every spot: Spot {
    if area.has(spot) and (spot.is_on_lawn() or spot.is_before_railing()) { result }
  }

  likeliest = area.nearest_to(Spot { x: 0, y: yard.lawn_back })
  likeliest.is_on_lawn() or likeliest.is_before_railing()
}
