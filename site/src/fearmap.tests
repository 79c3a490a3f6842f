import ./mind { Lesson }

type Step = learn(Lesson, x: i8, y: i8) | sleep | start_over | look

test "a map agrees with the mind, as it learns, sleeps and starts over" (steps: List<Step>) {
  spots = [yard.lawn_spot(0, 400), yard.lawn_spot(300, 500), yard.railing_spot(0)]
  var map = FearMap(spots), soot = Mind(:soot, 50)
  for step in steps + [:look] {
    match step {
      :learn(lesson, x, y) => soot.learn(lesson, yard.lawn_spot(Int(x) * 3, 400 + Int(y)))
      :sleep => if soot.day != :friday { soot = soot.after_night(50) }
      :start_over => soot = Mind(:soot, 50)
      :look => expect map.fears_of(soot) == spots.map(spot => soot.fear(spot))
    }
  }
}
