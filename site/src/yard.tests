test "distances are measured along the ground" {
  expect Spot { x: 0, y: 0 }.distance(Spot { x: -300, y: 400, z: 90 }) == 500
}

test "the nearest cover is the one that counts" {
  expect Spot { x: -460, y: 340 }.distance_to_cover() == 100
  expect Spot { x: 130, y: 1165 }.distance_to_cover() == 60
  expect Spot { x: -690, y: 1140 }.distance_to_cover() == 70
  expect Spot { x: 520, y: 940 }.distance_to_cover() == 80
  expect Spot { x: 455, y: 400 }.distance_to_cover() == 90
}

test "a spot that's out of reach is brought in" {
  expect lawn_spot(2000, 600) == Spot { x: 620, y: 600 }
  expect lawn_spot(-10, 0) == Spot { x: -10, y: 200 }
  expect railing_spot(-900) == Spot { x: -230, y: 0, z: 50 }
  expect railing_spot(0).is_on_railing() and not railing_spot(0).is_on_lawn()
}

test "nudging stops at the front of the lawn before it steps onto the railing" {
  front = lawn_spot(50, 210).nudged(0, -30)
  expect front == Spot { x: 50, y: 200 }
  expect front.nudged(0, -30) == railing_spot(50)
  expect railing_spot(50).nudged(30, 0) == railing_spot(80)
  expect railing_spot(50).nudged(0, 30) == front
}
