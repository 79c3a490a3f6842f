test "a fright that the hedge hides teaches nothing, though the landing is in plain view" {
  var alone = evening_with([(:soot, behind_hedge)])
  var with_pepper = evening_with([(:soot, behind_hedge), (:pepper, before_hedge)])
  alone.land(beside_hedge)
  with_pepper.land(beside_hedge)
  expect lessons(with_pepper, :pepper) == [:own_startle]
  expect lessons(with_pepper, :bramble) == [:others_startle]
  expect lessons(with_pepper, :soot) == [:gentle_landing]
  expect with_pepper.crow(:soot) == alone.crow(:soot)
}

test "of two crows that take fright, a watcher is only said to see the one in view" {
  var game = evening_with([(:soot, behind_hedge), (:pepper, before_hedge), (:parson, beside_hedge)])
  game.land(beside_hedge)
  [:happened(_, reactions)] = game.news else panic("there was no landing")
  expect reactions[Int(Name.soot)]
    == Reaction { name: :soot, lesson: :others_startle, frights_seen: [:parson] }
  expect reactions[Int(Name.bramble)].frights_seen == [:pepper, :parson]
}

test "a landing that a crow can't see doesn't turn its head, or draw it anywhere" {
  hidden = [(Name.soot, Spot { x: 520, y: 900 })]
  var left = evening_with(hidden), right = evening_with(hidden)
  left.land(Spot { x: 300, y: 500 })
  right.land(Spot { x: 580, y: 500 })
  expect lessons(left, :soot).is_empty() and lessons(right, :soot).is_empty()

  left.rest(Int(Name.soot))
  right.rest(Int(Name.soot))
  expect left.crow(:soot) == right.crow(:soot)
  for _ in 0..20 {
    expect habits.is_restless(left.crow(:soot), edit left.rng)
      == habits.is_restless(right.crow(:soot), edit right.rng)
    left.move_along(Int(Name.soot))
    right.move_along(Int(Name.soot))
    expect left.crow(:soot) == right.crow(:soot)
  }
}
