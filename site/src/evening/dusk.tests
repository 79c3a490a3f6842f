import ../fixtures { crow_at, lay_peanut, witness }

// The bag is empty, and all of it is lying out of every crow's reach but for one peanut.
fn last_peanut_at(spot: Spot) -> Evening {
  var game = Evening(1)
  _ = lay_peanut(edit game.peanuts, spot)
  for _ in 0..29 { _ = lay_peanut(edit game.peanuts, yard.railing_spot(0)) }
  game
}

test "with no hope of another meal, the evening ends in three seconds, and the crows go to roost" {
  var game = last_peanut_at(yard.railing_spot(0))
  game.crows[Int(Name.pepper)] = crow_at(:pepper, beside_hedge)
  _ = game.advance(2.9)
  expect not game.is_over
  expect game.advance(0.2) == [:dusk] and game.is_over
  _ = game.advance(5.0)
  expect game.crows.all(crow => crow.spot() == flock.perch(crow.name()))
  expect not game.toss(near_cover)
}

test "the evening waits for a crow to get hungry enough for the last peanut" {
  var game = last_peanut_at(Spot { x: 200, y: 790 })
  _ = game.advance(10.0)
  expect not game.is_over and game.peanuts.tally().lying == 30
  _ = game.advance(60.0)
  expect game.is_over and game.peanuts.tally().lying == 29
}

test "dusk doesn't fall on a crow that's on its way to a peanut" {
  var game = last_peanut_at(near_cover)
  while game.crows.all(crow => crow.wanted() is none) { _ = game.advance(longest_step) }
  game.quiet_seconds = seconds_with_hope
  _ = game.advance(longest_step)
  expect not game.is_over
}

test "Monday has no sunset, and each later day has half a minute less than the one before" {
  var monday = Evening(1)
  expect monday.advance(400.0).is_empty() and monday.can_toss()

  var game = fresh_tuesday()
  for seconds in [210.0, 180.0, 150.0, 120.0] {
    expect game.advance(seconds - 30.1).is_empty()
    expect game.advance(0.2) == [:low_sun]
    expect game.advance(29.8).is_empty() and game.can_toss()
    expect game.advance(0.2) == [:dusk] and not game.toss(near_cover)
    expect game.peanuts.left() == 30 and game.visitors.is_empty()
    game = game.tomorrow() else break
  }
}

test "a peanut that's tossed just before sunset lands, is remembered, and is left lying" {
  var game = fresh_tuesday()
  for _ in 0..11 { _ = lay_peanut(edit game.peanuts, yard.railing_spot(0)) }
  _ = game.advance(209.5)
  expect game.toss(near_cover)
  _ = game.advance(0.6)
  expect game.has_sun_set() and not game.is_over

  expect game.advance(4.0).last() == News.dusk and not game.toss(near_cover)
  expect game.peanuts.tally() == peanuts.Tally { in_bag: 18, eaten: 0, hidden: 0, lying: 12 }
  expect game.peanuts.fates[11] is :lying(spot) and game.crow(:pepper).mind.is_at_ease(spot)
  expect game.crows.count(crow => crow.mind.memories.size == 1) >= 3
}

test "a crow that set off before sunset finishes, and its visit counts, but no other sets off" {
  var game = fresh_tuesday()
  spot = yard.railing_spot(0)
  edit pepper = game.crows[Int(Name.pepper)]
  while pepper.mind.fear(spot) > 20 {
    _ = witness(edit pepper, Event { what: :meal(:pepper), spot })
  }

  _ = lay_peanut(edit game.peanuts, spot)
  while game.crow(:pepper).wanted() is none { _ = game.advance(longest_step) }

  game.daylight = 0.01
  _ = lay_peanut(edit game.peanuts, flock.larder(:soot))
  _ = game.advance(1.0)
  expect game.has_sun_set() and not game.is_over and game.visitors.is_empty()
  _ = game.advance(15.0)
  expect game.is_over and game.visitors == [:pepper]
  expect game.peanuts.tally() == peanuts.Tally { in_bag: 28, eaten: 1, hidden: 0, lying: 1 }
}

test "an empty bag ends a later evening as it does Monday's, unless sunset comes first" {
  var hopeless = fresh_tuesday(), hopeful = fresh_tuesday()
  for _ in 0..30 { _ = lay_peanut(edit hopeless.peanuts, yard.railing_spot(0)) }
  expect hopeless.advance(3.1) == [:dusk] and not hopeless.has_sun_set()

  for _ in 0..30 {
    _ = lay_peanut(edit hopeful.peanuts, Spot { x: -100, y: 700 })
  }

  hopeful.daylight = 5.0
  expect hopeful.has_hope() and hopeful.advance(4.9).is_empty() and hopeful.advance(0.2) == [:dusk]
}
