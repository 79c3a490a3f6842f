import ./players

test "the coach asks for a peanut on the railing when a crow is ready, and for just one" {
  var game = Evening(2)
  while not advice(game).ends_with("middle of the railing. Put a peanut on it!") {
    expect not game.crows.any(crow => crow.mind.dares(yard.railing_spot(0)))
    expect game.toss(players.careful_aim(game))
    players.let_settle(edit game, 3.0)
  }

  // A little more hunger makes up for the peanut's bounce.
  _ = game.advance(10.0)
  expect game.toss(yard.railing_spot(0))
  _ = game.advance(1.5)
  expect advice(game).starts_with("Sit still.")
  _ = game.advance(10.0)
  expect game.visitors.size == 1
}
