import random

const sheltered = Spot { x: 130, y: 1145 }
const mid_lawn = Spot { x: 20, y: 400 }

test "a crow weighs cover, the scarecrow and the thrower" {
  // This is 5.25 m from the pumpkins, 2.4 m from the scarecrow and 5 m from the thrower.
  expect worries_at(:soot, :monday, mid_lawn)
    == Worries { open_ground: 25, scarecrow: 76, thrower: 117 }
  expect worries_at(:parson, :monday, mid_lawn)
    == Worries { open_ground: 31, scarecrow: 10, thrower: 133 }
}

test "fear of the scarecrow moves with it" {
  spots = [Spot { x: 20, y: 640 }, Spot { x: 300, y: 500 }]
  expect spots.map(spot => Mind(:soot, 50, :monday).fear(spot)) == [294, 144]
  expect spots.map(spot => Mind(:soot, 50, :tuesday).fear(spot)) == [145, 293]
}

test "hunger has to outweigh fear, so a tie isn't enough" {
  expect Mind(:parson, 5).fear(sheltered) == 5
  expect not Mind(:parson, 5).dares(sheltered)
  expect Mind(:parson, 6).dares(sheltered)
}

test "no crow dares the railing at first, however hungry" (name: Name, day: Day, x: i16) {
  expect not Mind(name, starving, day).dares(yard.railing_spot(x))
}

test "a meal counts most where it was eaten, and not at all far away" {
  fresh = Mind(:mote, 50)
  var fed = copy fresh
  fed.learn(:own_meal, mid_lawn)
  for (across, relief) in [(0, 36), (210, 27), (420, 0)] {
    place = yard.lawn_spot(20 + across, 400)
    expect fresh.fear(place) - fed.fear(place) == relief
  }
}

test "a startle is held against the thrower everywhere, and a gentle landing makes up for some" {
  var mind = Mind(:parson, 50)
  mind.learn(:own_startle, mid_lawn)
  expect mind.fear(mid_lawn) == 174 + 33 and mind.fear(sheltered) == 5 + 3
  mind.learn(:gentle_landing, mid_lawn)
  expect mind.fear(sheltered) == 5 + 2
}

// How the lesson changes a crow's fear at its spot, and at 1.5 m, 3 m and 4.2 m from there.
fn effect_of(lesson: Lesson) -> List<Int> {
  fresh = Mind(:mote, 50)
  var wiser = copy fresh
  wiser.learn(lesson, mid_lawn)
  places = [0, 150, 300, 420].map(across => yard.lawn_spot(20 + across, 400))
  places.map(place => wiser.fear(place) - fresh.fear(place))
}

test effect_of {
  :gentle_landing => [-1, -1, -1, -1]
  :own_startle    => [33, 25, 3, 3]
  :others_startle => [11, 8, 1, 1]
  :own_meal       => [-36, -31, -17, 0]
  :others_meal    => [-22, -19, -10, 0]
  :own_snatch     => [-18, -15, -8, 0]
  :others_snatch  => [-12, -10, -5, 0]
}

test "the first memory of an evening still counts after the last" {
  var mind = Mind(:parson, 50)
  mind.learn(:own_startle, mid_lawn)

  // Each of thirty peanuts lands, and may be eaten.
  for _ in 0..29 { mind.learn(:gentle_landing, sheltered) }
  for _ in 0..30 { mind.learn(:others_meal, sheltered) }
  expect mind.fear(mid_lawn) == 174 + 33 - 29
}

test "a crow expects a peanut where it last saw one land, however that went" {
  var mind = Mind(:mote, 50)
  mind.learn(:gentle_landing, sheltered)
  mind.learn(each(Lesson.gentle_landing, Lesson.own_startle, Lesson.others_startle), mid_lawn)
  mind.learn(each(Lesson.own_meal, Lesson.others_snatch), sheltered)
  expect mind.interest() == mid_lawn
}

test "hunger stays between full and starving" {
  var mind = Mind(:pepper, 99)
  for _ in 0..3 { mind.grow_hungrier() }
  expect mind.hunger == 100
  for _ in 0..4 { mind.eat() }
  expect mind.hunger == 0
}

const mid_railing = yard.railing_spot(0)

// Pepper after a Monday of twenty gentle landings, and four meals in the middle of the railing.
fn well_fed_pepper() -> Mind {
  var pepper = Mind(:pepper, 50)
  for _ in 0..20 { pepper.learn(:gentle_landing, sheltered) }
  for _ in 0..4 { pepper.learn(:own_meal, mid_railing) }
  pepper
}

// Its fear of the middle of the railing on each day that's left, if it sees nothing more.
fn fears_ahead(take thinker: Mind) -> List<Int> {
  var fears: List<Int> = [thinker.fear(mid_railing)]
  while thinker.day != :friday {
    thinker = thinker.after_night(50)
    fears.push(thinker.fear(mid_railing))
  }

  fears
}

test "each night leaves a quarter of the comfort, and only the total is rounded" {
  expect Mind(:pepper, 50).fear(mid_railing) == 175
  expect fears_ahead(well_fed_pepper()) == [11, 134, 165, 172, 201]
}

test "a fright counts in full all week, whether it was felt or watched" {
  var startled = well_fed_pepper(), worried = well_fed_pepper()
  startled.learn(:own_startle, mid_railing)
  worried.learn(:others_startle, mid_railing)
  expect fears_ahead(startled) == [44, 167, 198, 205, 234]
  expect fears_ahead(worried) == [22, 145, 176, 183, 212]
}

test "each memory fades from its own day" {
  var pepper = well_fed_pepper().after_night(50)
  pepper.learn(:others_meal, mid_railing)
  expect fears_ahead(pepper)[..2] == [112, 159]
}

test "a crow doesn't expect a peanut where yesterday's landed" {
  expect well_fed_pepper().interest() == sheltered
  expect well_fed_pepper().after_night(50).interest() == Mind(:pepper, 50).interest()
}

test "fear agrees with a plain tally that's quartered each night" (seed: u16) {
  var rng = random.new(seed)
  var thinker = Mind(Name.all[rng.below(5)], 50), comfort = 0.0, grudge = 0.0
  place = yard.lawn_spot(rng.between(-400, 400), rng.between(200, 500))
  for day in Day.all {
    for _ in 0..rng.below(12) {
      lesson = Lesson.all[rng.below(Lesson.all.size)]
      spot = yard.lawn_spot(rng.between(-500, 500), rng.between(200, 700))
      thinker.learn(lesson, spot)
      count = F64(Memory { lesson, spot }.fear_at(place))
      if lesson is :own_startle | :others_startle { grudge += count } else { comfort += count }
    }

    exact = F64(worries_at(thinker.name, day, place).total()) + grudge + comfort
    expect F64(thinker.fear(place)).is_near(max(0.0, exact), 0.5)
    if day != :friday { thinker = thinker.after_night(50) }
    comfort /= 4.0
  }
}
