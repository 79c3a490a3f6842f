test "a peanut lands where it's aimed, and bounces and rolls on from there" {
  aim = Spot { x: 250, y: 1000 }
  toss = Toss.intended(aim, :monday)
  expect toss.landing().distance(aim) < 10
  expect toss.bounces.size >= 3 and toss.seconds() > toss.bounces[2].seconds
  expect 60 < toss.rest().y - aim.y < 140
}

test "a low toss is stopped by the washing, and a long one clears it" {
  expect Toss.intended(Spot { x: -420, y: 680 }, :monday).rest().y < 640
  expect Toss.intended(Spot { x: -600, y: 1000 }, :monday).rest().y > 1000
}

test "a low toss is stopped by the hedge" {
  expect Toss.intended(Spot { x: 520, y: 880 }, :monday).rest().y < 860
}

test "a peanut bounces back off the scarecrow" {
  expect Toss.intended(Spot { x: 15, y: 680 }, :monday).rest().y < 640
}

test "the coat moves with the scarecrow, so on Tuesday a peanut rolls through Monday's spot" {
  (to_monday, to_tuesday) = (Spot { x: 25, y: 610 }, Spot { x: 300, y: 540 })
  expect Toss.intended(to_monday, :monday).rest().y <= 640
  expect Toss.intended(to_monday, :tuesday).rest().y > 660
  expect Toss.intended(to_tuesday, :monday).rest().y > 540
  expect Toss.intended(to_tuesday, :tuesday).rest().y <= 500
}

type Across = Int where -900 <= it <= 900
type Along = Int where 0 <= it <= 1300

test "a peanut that's tossed at the lawn lands and stops on it" (x: Across, y: Along, seed: u16) {
  var rng = random.new(seed)
  toss = Toss.thrown(yard.lawn_spot(x, y), Day.all[each(0..5)], edit rng)
  expect toss.landing().is_on_lawn() and toss.rest().is_on_lawn()
  expect toss.seconds() < 4.0
}

test "a peanut that's tossed onto the railing stays there" (x: Across, seed: u16) {
  var rng = random.new(seed)
  toss = Toss.thrown(yard.railing_spot(x), Day.all[each(0..5)], edit rng)
  expect toss.landing().is_on_railing() and toss.rest().is_on_railing()
  expect toss.rest().distance(yard.railing_spot(x)) < 50
}

test "any toss is one that a kept evening may hold" (
  seed: Int,
  x: i16,
  y: i16,
  is_to_railing: Bool,
) {
  var rng = random.new(seed)
  aim = if is_to_railing {
    yard.railing_spot(x)
  } else {
    yard.lawn_spot(x % 900, Int(y).floor_mod(1300))
  }

  expect Toss.thrown(aim, Day.all[each(0..5)], edit rng).is_sound()
}
