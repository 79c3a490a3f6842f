import ../players { erratic_aim }
import ../referees { referee_step }

test "a second is a second, however it's cut into frames" {
  var game = Evening(1)
  hungers = game.crows.map(crow => crow.mind.hunger)
  frames = each(1, 82, 500, 1200)
  for _ in 0..frames { _ = game.advance(8.2 / F64(frames)) }

  // Hunger grows by one every 0.8 seconds.
  expect game.crows.map(crow => crow.mind.hunger) == hungers.map(hunger => hunger + 10)
}

fn next_step(game: Evening) -> F64 {
  if game.is_peanut_falling() { falling_step } else { longest_step }
}

// Referees every step, for as long as that many of the longest would take.
fn watch(edit game: Evening, steps: Int) {
  var seconds = 0.0
  while seconds < F64(steps) * longest_step {
    was = copy game
    seconds += next_step(was)
    news = game.advance(next_step(was))
    referee_step(was, game, news, next_step(was))
  }
}

test "however it's played, an evening keeps the rules and comes to an end" {
  set_time_limit(120s)
  seed = each(0..8)
  var game = Evening(seed), rng = random.new(seed)
  while game.peanuts.left() > 0 {
    _ = game.toss(erratic_aim(game, seed * 4, edit rng))
    watch(edit game, rng.between(20, 220))
  }

  for _ in 0..60 {
    if not game.is_over { watch(edit game, 200) }
  }

  tally = game.peanuts.tally()
  expect game.is_over and tally.eaten + tally.hidden + tally.lying == 30
}

test "however it's played, each later evening keeps the rules and ends soon after sunset" {
  set_time_limit(240s)
  seed = each(0..3)
  var game = Evening(seed), rng = random.new(seed)
  while game.toss(erratic_aim(game, 8, edit rng)) { players.let_settle(edit game, 0.0) }
  _ = game.advance(400.0)
  while game.tomorrow() is some(next) {
    expect next.crows.map(crow => crow.mind.memories) == game.crows.map(crow => crow.mind.memories)
    game = copy next
    while game.has_tosses_left() {
      _ = game.toss(erratic_aim(game, seed * 8, edit rng))
      watch(edit game, rng.between(20, 220))
    }

    while not game.is_over and not game.has_sun_set() { watch(edit game, 20) }
    watch(edit game, 400)
    tally = game.peanuts.tally()
    expect game.is_over and tally.in_bag + tally.eaten + tally.hidden + tally.lying == 30
  }

  expect week.is_finished(game)
}
