fn gait_between(from: Point, to: Point) -> Gait {
  var body = Body(from)
  body.go_to(to)
  body.gait()
}

test "a crow hops a short way, and flies a long way or over the washing" {
  start = Point { x: -400.0, y: 700.0 }
  expect gait_between(start, Point { x: -400.0, y: 800.0 }) == :hopping
  expect gait_between(start, Point { x: -400.0, y: 1100.0 }) == :flying
  expect gait_between(start, Point { x: -400.0, y: 600.0 }) == :flying
}

test "a crow that takes off right by the washing gets over it" {
  var body = Body(Point { x: -400.0, y: 620.0 })
  body.go_to(Point { x: -400.0, y: 900.0 })
  while body.position.spot().y <= 640 { body.advance(0.001) }
  expect body.position.z > 125.0
}

test "a hop or a flight keeps to the straight way there, and never turns back" {
  (start, goal) = (Point { x: -100.0, y: 900.0 }, Point { x: each(20.0, 500.0), y: 900.0 })
  var body = Body(start)
  body.go_to(goal)
  for _ in 0..100 {
    last_x = body.position.x
    body.advance(0.05)
    expect last_x <= body.position.x <= goal.x and body.position.x - last_x < 40.0
    expect body.position.y == 900.0 and body.position.z >= 0.0
  }

  expect body.is_done() and body.position == goal
}

test "a flight leaves the ground, and ends just where it was meant to" {
  goal = Point { x: -500.0, y: 900.0 }
  var body = Body(Point { x: -10.0, y: 900.0 })
  body.fly_to(goal)
  body.advance(0.5)
  expect body.position.z > 50.0 and not body.faces_right
  body.advance(2.0)
  expect body.position == goal and body.is_done()
}
