import ./notebook { Notebook }
import ./players

test "the coach asks for a peanut on the railing when a crow is ready, and for just one" {
  var game = Evening(2)
  while not advice(game).ends_with("middle of the railing. Put a peanut on it!") {
    expect not game.crows.any(crow => crow.mind.dares(yard.railing_spot(0)))
    expect game.toss(players.careful_aim(game))
    players.let_settle(edit game, 3.0)
  }

  // A little more hunger makes up for the peanut's bounce.
  _ = game.advance(10.0)
  expect game.toss(yard.railing_spot(0))
  _ = game.advance(1.5)
  expect advice(game).starts_with("Sit still.")
  for _ in 0..40 {
    if game.visitors.is_empty() { _ = game.advance(0.25) }
  }

  expect advice(game) == "Sit still while {game.visitors[0].title} is on the railing."
}

test "the advice follows a later evening from its start to its sunset" {
  set_time_limit(120s)
  var game = Evening(3)
  var book = Notebook(game)
  while game.visitors.size < 5 {
    expect game.toss(players.careful_aim(game))
    players.sit(edit game, edit book, 9.0)
  }

  expect advice(game).ends_with("will give you a start tomorrow.")
  players.play_out(edit game, edit book)
  expect advice(game) == "The crows have gone to roost until tomorrow."
  players.sleep(edit game, edit book)
  expect advice(game).starts_with("The scarecrow has moved")
  expect game.toss(yard.lawn_spot(120, 1000))
  expect advice(game).ends_with("mind the clock.")

  while game.day != :friday {
    _ = game.advance(220.0)
    players.sleep(edit game, edit book)
  }

  _ = game.advance(119.8)
  expect advice(game).starts_with("The light is going.") and game.toss(yard.lawn_spot(120, 1000))
  _ = game.advance(0.4)
  expect advice(game).starts_with("The sun has set.")
  _ = game.advance(5.0)
  expect advice(game) == "The crows have gone to roost, and the week is done."
}
