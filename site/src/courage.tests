import random
import ./days { Day }
import ./evening { Evening }
import ./flock { Name }
import ./mind { Lesson }
import ./players

fn is_about(gap: Int?, centimeters: Int) -> Bool {
  gap is some(found) and (found - centimeters).abs() <= 5
}

test "each crow begins as far from the railing as its nature keeps it, however hungry it is" {
  for i, gap in [300, 360, 390, 460, 520] {
    expect is_about(gap_of(Mind(Name.all[i], 0)), gap)
    expect gap_of(Mind(Name.all[i], 0)) == gap_of(Mind(Name.all[i], 100))
  }
}

test "a crow with no memories dares more of the lawn as the scarecrow leaves the middle of it" {
  for (day, share) in [(Day.monday, 59), (:tuesday, 62), (:friday, 72)] {
    // A share is sampled, and may be a point out.
    expect (share_of(Mind(:soot, 50, day)) - share).abs() <= 1
    expect_true_measures(Mind(:soot, 50, day))
  }
}

test "the ground between the lawn and the railing counts, and then the crow comes all the way" {
  var pepper = Mind(:pepper, 0)
  for _ in 0..2 { pepper.learn(:own_meal, Spot { x: 0, y: 200 }) }
  expect gap_of(pepper) is some(gap) and 10 < gap < 200
  pepper.learn(:own_meal, Spot { x: 0, y: 200 })
  expect gap_of(pepper) == 0
}

test "a crow that has been startled everywhere has no spot to measure to" {
  var mote = Mind(:mote, 100)
  for i in 0..30 { mote.learn(:own_startle, yard.cover[i % 3]) }
  expect gap_of(mote) is none and share_of(mote) == 0
}

// This goes by the ticket's words, and tries a spot every 5 cm.
fn expect_true_measures(thinker: Mind) {
  var dared = 0, lawn = 0, nearest = 9999.0
  for y in 2..1200 by 5 {
    for x in -818..820 by 5 {
      is_lawn = y >= 200 and x.abs() <= 420 + y / 3
      if is_lawn { lawn += 1 }
      if not (is_lawn or x.abs() <= 230) or thinker.fear(Spot { x, y }) >= 100 { continue }
      if is_lawn { dared += 1 }
      nearest = min(nearest, F64(max(0, x.abs() - 230)).hypot(F64(y)))
    }
  }

  expect F64(share_of(thinker)).is_near(F64(dared) * 100.0 / F64(lawn), 1.0)
  expect F64(gap_of(thinker) else 9999).is_near(nearest, 15.0)
}

test "both measures agree with a fine grid, as a crow is won over" {
  set_time_limit(120s)
  name = Name.all[each(0..5)]
  var game = Evening(Int(name))
  while game.toss(players.careful_aim(game)) {
    players.let_settle(edit game, 3.0)
    if game.peanuts.left() % 8 == 4 { expect_true_measures(game.crow(name).mind) }
  }
}

test "both measures agree with a fine grid, after frights and meals all over the lawn" {
  set_time_limit(120s)
  var rng = random.new(each(0..10))
  var thinker = Mind(Name.all[rng.below(5)], 0)
  for _ in 0..rng.between(1, 40) {
    spot = yard.lawn_spot(rng.between(-820, 820), rng.between(200, 1200))
    thinker.learn(Lesson.all[rng.below(Lesson.all.size)], spot)
  }

  expect_true_measures(thinker)
}

test "both measures agree with a fine grid, as memories fade over a week" {
  set_time_limit(120s)
  var rng = random.new(each(0..4))
  var thinker = Mind(Name.all[rng.below(5)], 0)
  loop {
    for _ in 0..10 {
      spot = yard.lawn_spot(rng.between(-500, 500), rng.between(200, 800))
      thinker.learn(Lesson.all[rng.below(Lesson.all.size)], spot)
    }

    if thinker.day == :friday { break }
    thinker = thinker.after_night(0)
    if thinker.day is :tuesday | :friday { expect_true_measures(thinker) }
  }
}
