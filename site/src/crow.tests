import ./fixtures { crow_at, finish_moving, witness }

const behind_washing = Spot { x: -420, y: 760 }
const before_washing = Spot { x: -420, y: 520 }

// The crow goes for peanut 7, and takes it.
fn fetch(edit crow: Crow, spot: Spot) {
  expect crow.approach(Goal { spot, peanut: 7 }, spot)
  finish_moving(edit crow)
  crow.seize(7, spot)
}

// A crow that has watched just enough snatches to dare the spot, and has fetched a peanut there.
fn nervous_taker(spot: Spot) -> Crow {
  var crow = Crow(:mote, 100)
  while not crow.mind.dares(spot) { _ = witness(edit crow, Event { what: :snatch(:soot), spot }) }
  fetch(edit crow, spot)
  crow
}

test "a crow stays put unless it's hungrier than it's afraid" {
  fear = Mind(:pepper, 0).fear(behind_washing)
  var tied = Crow(:pepper, fear), hungrier = Crow(:pepper, fear + 1)
  expect not tied.approach(Goal { spot: behind_washing }, behind_washing)
  expect hungrier.approach(Goal { spot: behind_washing }, behind_washing)
}

test "a crow ends up at the place that it dared, and not where it halts on the way" {
  var crow = Crow(:pepper, 100)
  expect crow.approach(Goal { spot: behind_washing }, halt: Spot { x: 0, y: 900 })
  finish_moving(edit crow)
  expect crow.spot() == behind_washing
}

// The halt is a meter nearer to the scarecrow than the peanut is.
const past_scarecrow = Goal { spot: Spot { x: 330, y: 640 }, peanut: 7 }
const by_scarecrow = Spot { x: 230, y: 640 }

test "a crow that dares a peanut but not the halt on the way comes without halting there" {
  var crow = Crow(:soot, 100)
  while not crow.mind.dares(past_scarecrow.spot) {
    _ = witness(edit crow, Event { what: :snatch(:mote), spot: past_scarecrow.spot })
  }

  expect not crow.mind.dares(by_scarecrow) and crow.approach(past_scarecrow, by_scarecrow)
  while not crow.body.is_done() {
    crow.advance(0.05)
    expect crow.spot() != by_scarecrow
  }

  expect crow.spot() == Spot { x: 310, y: 640 }
}

test "a crow turns back if it sees another startled where it was going to halt" {
  var crow = Crow(:pepper, 100)
  while not crow.mind.dares(by_scarecrow) {
    _ = witness(edit crow, Event { what: :snatch(:mote), spot: by_scarecrow })
  }

  expect crow.approach(past_scarecrow, by_scarecrow)
  fright = Fright { name: :soot, spot: Spot { x: 130, y: 640 } }
  while crow.mind.dares(by_scarecrow) {
    _ = witness(edit crow, Event { what: :landing([fright]), spot: fright.spot })
  }

  expect crow.mind.dares(past_scarecrow.spot)
  expect crow.activity == :retreating
}

test "a crow learns nothing from a meal on the other side of the washing" {
  var crow = crow_at(:pepper, behind_washing)
  expect witness(edit crow, Event { what: :meal(:soot), spot: before_washing }) is none
  expect crow.mind.memories.is_empty()
  expect witness(edit crow, Event { what: :meal(:soot), spot: Spot { x: 0, y: 900 } })
    == Lesson.others_meal
}

test "a crow that stands right up against the washing doesn't see through it" {
  // It's level with the sheets, and so is drawn in front of them.
  var crow = crow_at(:pepper, Spot { x: -480, y: yard.washing.y })
  expect witness(edit crow, Event { what: :meal(:soot), spot: behind_washing }) is none
  expect witness(edit crow, Event { what: :meal(:soot), spot: before_washing })
    == Lesson.others_meal
}

test "a landing startles a crow within 115 cm, and builds the trust of one that's further off" {
  var near = crow_at(:pepper, behind_washing), far = crow_at(:pepper, behind_washing)
  expect witness(edit near, Event { what: :landing([]), spot: Spot { x: -306, y: 760 } })
    == Lesson.own_startle
  expect witness(edit far, Event { what: :landing([]), spot: Spot { x: -305, y: 760 } })
    == Lesson.gentle_landing
  finish_moving(edit near)
  expect near.spot() == flock.perch(:pepper) and far.activity == :resting
}

test "a landing just the other side of the washing startles nobody" {
  var crow = crow_at(:pepper, Spot { x: -420, y: 690 })
  landing = Event { what: :landing([]), spot: Spot { x: -420, y: 600 } }
  expect not crow.would_startle_at(landing.spot)
  expect witness(edit crow, landing) is none and crow.activity == :resting
}

test "a crow that's high in the oak isn't startled by a landing right below it" {
  var soot = Crow(:soot, 50)
  expect witness(edit soot, Event { what: :landing([]), spot: Spot { x: -470, y: 1200 } })
    == Lesson.gentle_landing
}

test "a crow looks from 25 cm above its feet" {
  // The hedge is 85 cm high, and halfway between the two.
  crow = crow_at(:pepper, Spot { x: 500, y: 900 })
  expect not crow.can_see(Spot { x: 500, y: 820, z: 145 })
  expect crow.can_see(Spot { x: 500, y: 820, z: 146 })
}

test "a crow that sees a fright but not the landing makes nothing of it" {
  var crow = crow_at(:pepper, behind_washing)
  fright = Fright { name: :soot, spot: Spot { x: -270, y: 660 } }
  landing = Event { what: :landing([fright]), spot: Spot { x: -280, y: 630 } }
  expect crow.can_see(fright.spot) and crow.vantage().frights_seen(landing).is_empty()
  expect witness(edit crow, landing) is none
}

test "a crow that's hungry enough keeps coming, though it sees another startled" {
  var crow = Crow(:pepper, 100)
  goal = Goal { spot: behind_washing, peanut: 0 }
  expect crow.approach(goal, behind_washing)
  fright = Fright { name: :soot, spot: behind_washing }
  expect witness(edit crow, Event { what: :landing([fright]), spot: behind_washing })
    == Lesson.others_startle
  expect crow.activity == :approaching(goal)
}

test "a crow turns back if it sees another startled where it was going" {
  var crow = Crow(:pepper, Mind(:pepper, 0).fear(behind_washing) + 1)
  expect crow.approach(Goal { spot: behind_washing, peanut: 0 }, behind_washing)
  fright = Fright { name: :soot, spot: behind_washing }
  expect witness(edit crow, Event { what: :landing([fright]), spot: behind_washing })
    == Lesson.others_startle
  expect crow.activity == :retreating
}

test "a crow that's startled at its meal takes the peanut along" {
  spot = Spot { x: 100, y: 1100 }
  var crow = crow_at(:pepper, spot)
  fetch(edit crow, spot)
  expect crow.activity == :eating(7)
  _ = witness(edit crow, Event { what: :landing([]), spot })
  expect crow.activity == :carrying(7)
}

test "a crow with its head down misses a meal in plain view" {
  var crow = nervous_taker(Spot { x: 0, y: 300 })
  finish_moving(edit crow)
  meal = Event { what: :meal(:soot), spot: Spot { x: 0, y: 900 } }
  expect crow.can_see(meal.spot)
  crow.start_burying(7)
  expect witness(edit crow, meal) is none

  // It still sees what lands right beside it.
  larder = flock.larder(:mote)
  expect witness(edit crow, Event {
    what: :landing([]),
    spot: Spot { ..larder, x: larder.x + 115 },
  }) is none

  expect witness(edit crow, Event {
    what: :landing([]),
    spot: Spot { ..larder, x: larder.x + 114 },
  }) == Lesson.own_startle
}

test "a resting crow faces the latest landing that it saw" {
  var crow = crow_at(:pepper, behind_washing)
  for (x, faces_right) in [(-700, false), (0, true), (-700, false)] {
    _ = witness(edit crow, Event { what: :landing([]), spot: Spot { x, y: 900 } })
    _ = witness(edit crow, Event { what: :meal(:soot), spot: Spot { x: 0, y: 1000 } })
    _ = witness(edit crow, Event { what: :landing([]), spot: Spot { ..before_washing, x: -400 } })
    crow.rest(1.0)
    expect crow.body.faces_right == faces_right
  }
}

test "a nervous crow leaves the lawn at once, but stays a moment on the railing" {
  on_lawn = nervous_taker(Spot { x: 0, y: 300 })
  on_railing = nervous_taker(yard.railing_spot(0))
  expect on_lawn.activity == :carrying(7) and on_lawn.body.gait() == :flying
  expect on_railing.activity == :carrying(7) and on_railing.body.gait() == :standing
}
