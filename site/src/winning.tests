// Whether the game can be won, and whether the golden grass keeps its promise.
import random
import ./evening { Evening }
import ./players { played_until_tuesday, toss_and_let_stop }
import ./week
import ./yard { Spot }

test "a careful player gets a crow onto the railing with peanuts to spare" {
  tossed = players.play(each(0..3), 3.0, game => players.careful_aim(game))
  expect tossed.first() is some(first) and 12 <= first <= 24
}

test "a careful player wins about twenty presents a week" {
  set_time_limit(120s)
  var presents = 0
  for seed in 0..10 {
    var game = Evening(seed)
    while not week.is_finished(game) {
      if game.tomorrow() is some(next) { game = copy next }
      _ = game.toss(players.aim_for(game, 5))
      _ = game.advance(10.0)
    }

    presents += week.presents(game)
  }

  expect 190 <= presents <= 220
}

test "a player who only ever offers the railing gets nobody, and the evening ends" {
  var game = Evening(1)
  while game.toss(yard.railing_spot(0)) { _ = game.advance(3.0) }
  _ = game.advance(70.0)
  expect game.is_over and game.visitors.is_empty() and game.peanuts.tally().lying == 30
}

// Whether a crow takes the peanut that has just stopped within a minute.
fn is_soon_taken(edit game: Evening) -> Bool {
  id = game.peanuts.tossed() - 1
  for _ in 0..60 {
    _ = game.advance(1.0)
    if game.peanuts.fates[id].owner() is not none { return true }
  }

  false
}

test "a peanut at the foot of the hedge or the washing is taken within a minute" {
  (pause, aim) = each((20.0, Spot { x: 520, y: 820 }), (60.0, Spot { x: -420, y: 600 }))
  var taken = 0
  for seed in 0..20 {
    var game = Evening(seed)
    _ = game.advance(pause)
    _ = toss_and_let_stop(edit game, aim)
    if is_soon_taken(edit game) { taken += 1 }
  }

  expect taken >= 19
}

test "wherever in the gold a peanut stops, it's nearly always taken within a minute" {
  set_time_limit(120s)
  start = if each(true, false) { Evening(1) } else { played_until_tuesday(1) }
  var rng = random.new(1), tossed = 0, taken = 0
  while tossed < 100 {
    var game = copy start
    _ = game.advance(rng.float() * 90.0)
    rest =
      toss_and_let_stop(edit game, yard.lawn_spot(rng.between(-800, 800), rng.between(200, 1200)))
    if not game.crows.any(crow => crow.mind.is_at_ease(rest)) { continue }
    tossed += 1
    if is_soon_taken(edit game) { taken += 1 }
  }

  expect taken >= 95
}
