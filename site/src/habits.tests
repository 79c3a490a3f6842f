import ./crow { Event, Fright }
import ./evening { Evening }
import ./flock { Name }
import ./fixtures { crow_at, lay_peanut, tame_crow, witness }

const far_back = Spot { x: 130, y: 1150 }
const in_the_open = Spot { x: -100, y: 900 }

test "a crow picks the least frightening peanut that it can see and dares" {
  crow = crow_at(:pepper, Spot { x: 380, y: 780 })
  var peanuts = Peanuts()
  _ = lay_peanut(edit peanuts, yard.railing_spot(0))
  _ = lay_peanut(edit peanuts, Spot { x: 520, y: 1000 })  // This is behind the hedge.
  expect best_peanut(crow, [crow], peanuts) is none

  _ = lay_peanut(edit peanuts, in_the_open)
  safest = lay_peanut(edit peanuts, far_back)
  _ = lay_peanut(edit peanuts, in_the_open)
  expect best_peanut(crow, [crow], peanuts) == Goal { spot: far_back, peanut: safest }
}

// How many crows set off for one peanut, when all five would dare it.
fn racers_for(spot: Spot) -> Int {
  var peanuts = Peanuts(), crows = Name.all.map(name => tame_crow(name))
  _ = lay_peanut(edit peanuts, spot)
  for i in 0..crows.size {
    if best_peanut(crows[i], crows, peanuts) is some(goal) { expect crows[i].approach(goal, spot) }
  }

  crows.count(crow => crow.wanted() is not none)
}

test "two crows race for a peanut on the lawn, and only one comes for one on the railing" {
  expect racers_for(far_back) == 2
  expect racers_for(yard.railing_spot(0)) == 1
}

test "a crow doesn't linger where it no longer dares to be" {
  beside_hedge = Spot { x: 300, y: 780 }
  var rng = random.new(1), pepper = crow_at(:pepper, beside_hedge)
  while pepper.mind.dares(beside_hedge) {
    fright = Fright { name: :soot, spot: Spot { x: 170, y: 780 } }
    _ = witness(edit pepper, Event { what: :landing([fright]), spot: fright.spot })
  }

  expect pepper.activity == :resting
  for _ in 0..20 { expect is_restless(pepper, edit rng) }
}

test "a crow watches from behind the latest landing that it saw, at ease and with room" {
  var rng = random.new(each(0..20)), crow = Crow(:parson, 100)
  landing = Spot { x: 200, y: 400 }
  _ = witness(edit crow, Event { what: :landing([]), spot: landing })
  neighbor = crow_at(:pepper, Spot { x: 370, y: 1000 })
  spots = List.filled_by(5, _ => lookout(crow, [neighbor], edit rng)).filter_map(spot => spot)
  expect not spots.is_empty()
  for spot in spots {
    expect 670 <= spot.y <= 1150 and crow.mind.is_at_ease(spot)
    expect (spot.x - 370).abs() > 140 or (spot.y - 1000).abs() > 280
  }
}

test "a crow that's at ease nowhere has nowhere to watch from" (seed: u16) {
  var rng = random.new(seed)
  expect lookout(Crow(:mote, 0), [], edit rng) is none
}

test "a crow peeks round each screen in turn, from whichever side it's on" {
  var rng = random.new(each(0..10))
  var crow = crow_at(:pepper, each(far_back, Spot { x: 400, y: 560 }))
  hidden = if crow.spot() == far_back {
    [Spot { x: -420, y: 640 }, Spot { x: 520, y: 860 }]
  } else {
    [Spot { x: -420, y: 645 }, Spot { x: 520, y: 865 }]
  }

  for foot in hidden {
    spot = peeking_spot(crow, [crow], edit rng) else panic("it dares nowhere")
    expect not crow.can_see(foot) and sight.is_clear(spot, foot) and crow.mind.dares(spot)
    crow.count_peek()
  }
}

test "a crow doesn't peek where it doesn't dare" (seed: u16) {
  var rng = random.new(seed)
  expect peeking_spot(Crow(:mote, 0), [], edit rng) is none
}

test "with no toss, Pepper is first due to peek after 16 seconds, and each next crow two later" {
  (name, seconds) = each(
    (Name.pepper, 16.0),
    (Name.bramble, 18.0),
    (Name.soot, 20.0),
    (Name.parson, 22.0),
    (Name.mote, 24.0),
  )
  var game = Evening(1)
  _ = game.advance(seconds - 0.01)
  var crow = copy game.crow(name)
  expect crow.peeks == 0 and not is_due_to_peek(crow)
  crow.advance(0.02)
  expect is_due_to_peek(crow)
}

test "a landing that a crow sees puts off its next peek, and one that it misses doesn't" {
  var crow = Crow(:pepper, 100)
  crow.advance(15.9)
  expect not is_due_to_peek(crow)
  crow.advance(0.2)
  _ = witness(edit crow, Event { what: :landing([]), spot: Spot { x: -420, y: 635 } })
  expect is_due_to_peek(crow)
  _ = witness(edit crow, Event { what: :landing([]), spot: in_the_open })
  expect not is_due_to_peek(crow)
}
