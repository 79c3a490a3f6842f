import ./players

test "the coach asks for a peanut on the railing when a crow is ready, and for just one" {
  var game = Evening(2)
  while not advice(game).ends_with("middle of the railing. Put a peanut on it!") {
    expect not game.crows.any(crow => crow.mind.dares(yard.railing_spot(0)))
    expect game.toss(players.careful_aim(game))
    players.let_settle(edit game, 3.0)
  }

  // A little more hunger makes up for the peanut's bounce.
  _ = game.advance(10.0)
  expect game.toss(yard.railing_spot(0))
  _ = game.advance(1.5)
  expect advice(game).starts_with("Sit still.")
  for _ in 0..40 {
    if game.visitors.is_empty() { _ = game.advance(0.25) }
  }

  expect advice(game) == "Sit still while {game.visitors[0].title} is on the railing."
}
