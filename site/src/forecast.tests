import ./fixtures { witness }

fn verdict_at(crows: [Crow], x: Int, y: Int) -> Text {
  spot = yard.lawn_spot(x, y)
  judge(crows, spot, spot).sentence()
}

// Pepper's fear at this spot is 28 for the open ground, none for the scarecrow and 27 for the
// thrower.
test "a hungry crow would eat, a less hungry one would snatch, and a full one would stay away" {
  expect verdict_at([Crow(:pepper, 68)], -300, 890) == "Pepper would stay and eat it there."
  expect verdict_at([Crow(:pepper, 67)], -300, 890) == "Pepper would only snatch it and fly."
  expect verdict_at([Crow(:pepper, 55)], -300, 890)
    == "Too far from cover. Pepper might, once hungrier."
}

test "a refusal names what stands in the way" {
  expect verdict_at([Crow(:soot, 100)], 20, 700) == "Too near the scarecrow."
  expect verdict_at([Crow(:mote, 100)], 0, 200) == "Too near you, for now."

  var scarred = Crow(:pepper, 30)
  _ = witness(edit scarred, crow.Event { what: :landing([]), spot: Spot { x: -130, y: 1190 } })
  expect verdict_at([scarred], -130, 1100)
    == "They remember a fright there. Pepper might, once hungrier."
}

test "a fright isn't blamed for a spot that's far from it" {
  var scarred = Crow(:pepper, 100)
  _ = witness(edit scarred, crow.Event { what: :landing([]), spot: Spot { x: -130, y: 1190 } })
  expect verdict_at([scarred], 40, 880) == "Too near the scarecrow."
}

test "the thrower isn't blamed for a spot that's too far off to be a worry" {
  expect verdict_at([Crow(:pepper, 0)], 400, 1200)
    == "They have no appetite for it. Pepper might, once hungrier."
}

test "a startle is warned of, even if another crow would eat" {
  crows = [Crow(:pepper, 90), Crow(:parson, 90)]
  expect verdict_at(crows, -130, 1180) == "Too close! That would startle Pepper."
  expect verdict_at(crows, -130, 1100) == "Pepper or Parson would stay and eat it there."
}

test "a spot that the hedge hides is no use" {
  expect verdict_at([Crow(:parson, 90)], 520, 820)
    == "Parson would dare, but can't see that spot just now."
}

test "a startle is judged where the peanut lands, and a meal where it stops" {
  // This lands 1.7 m short of Pepper, and rolls on to within a meter.
  rolled_near = Forecast([fixtures.crow_at(:pepper, Spot { x: -130, y: 1170 })], :monday, Spot {
    x: -100,
    y: 1000,
  })

  expect rolled_near.toss.rest().distance(Spot { x: -130, y: 1170 }) < 100
  expect rolled_near.verdict == :meal([:pepper])

  // Pepper would only snatch a peanut that stayed where this one lands.
  expect verdict_at([Crow(:pepper, 67)], -300, 890) == "Pepper would only snatch it and fly."
  expect Forecast([Crow(:pepper, 67)], :monday, Spot { x: -300, y: 890 }).verdict
    == :meal([:pepper])
}
