import ../players { erratic_aim }

test "an evening reads back as it was written, and goes on just as it would have" {
  set_time_limit(120s)
  seed = each(0..4)
  var game = Evening(seed), rng = random.new(seed)
  while not game.is_over {
    if rng.chance(0.3) { _ = game.toss(erratic_aim(game, seed * 8, edit rng)) }
    var resumed = json.decode<Evening>(json.encode(game))
    expect (resumed.peanuts, resumed.crows, resumed.flight)
      == (game.peanuts, game.crows, game.flight)
    seconds = rng.float() * 4.0
    expect resumed.advance(seconds) == game.advance(seconds)
    expect json.encode(resumed) == json.encode(game)
  }
}
