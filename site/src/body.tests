import ./sight

fn gait_between(from: Point, to: Point) -> Gait {
  var body = Body(from)
  body.go_to(to)
  body.gait()
}

test "a crow hops a short way, and flies a long way or over the washing" {
  start = Point { x: -400.0, y: 700.0 }
  expect gait_between(start, Point { x: -400.0, y: 800.0 }) == :hopping
  expect gait_between(start, Point { x: -400.0, y: 1100.0 }) == :flying
  expect gait_between(start, Point { x: -400.0, y: 600.0 }) == :flying
}

test "a crow that takes off right by the washing gets over it" {
  var body = Body(Point { x: -400.0, y: 620.0 })
  body.go_to(Point { x: -400.0, y: 900.0 })
  while body.position.spot().y <= 640 { body.advance(0.001) }
  expect body.position.z > 125.0
}

type Across = Int where -800 <= it <= 800
type Depth = Int where 0 <= it <= 600
type Height = Int where 0 <= it <= 150

test "wherever a crow starts and ends, it gets there without going through a screen" (
  front: (Across, Depth),
  back: (Across, Depth),
  height: Height,
) {
  screen = each(yard.washing, yard.hedge)
  middle = (screen.left + screen.right) / 2
  ends = [
    Point.at(yard.lawn_spot(middle + front.0, screen.y - front.1)),
    Point.at(yard.lawn_spot(middle + back.0, screen.y + 1 + back.1)),
  ]

  // A crow may change its mind in the air.
  for (start, goal) in [(ends[0], ends[1]), (ends[1], ends[0])] {
    var body = Body(start.raised(F64(height)))
    body.go_to(goal)
    while not body.is_done() {
      was = body.position.spot()
      body.advance(0.001)
      expect sight.is_clear(was, body.position.spot())
    }

    expect body.position == goal
  }
}

test "a hop or a flight keeps to the straight way there, and never turns back" {
  (start, goal) = (Point { x: -100.0, y: 900.0 }, Point { x: each(20.0, 500.0), y: 900.0 })
  var body = Body(start)
  body.go_to(goal)
  for _ in 0..100 {
    last_x = body.position.x
    body.advance(0.05)
    expect last_x <= body.position.x <= goal.x and body.position.x - last_x < 40.0
    expect body.position.y == 900.0 and body.position.z >= 0.0
  }

  expect body.is_done() and body.position == goal
}

test "a flight leaves the ground, and ends just where it was meant to" {
  goal = Point { x: -500.0, y: 900.0 }
  var body = Body(Point { x: -10.0, y: 900.0 })
  body.fly_to(goal)
  body.advance(0.5)
  expect body.position.z > 50.0 and not body.faces_right
  body.advance(2.0)
  expect body.position == goal and body.is_done()
}
