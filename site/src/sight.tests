const before_washing = Spot { x: -400, y: 540 }

test "the washing hides what's behind it" {
  expect not is_clear(Spot { x: -400, y: 900, z: 25 }, before_washing)
  expect is_clear(Spot { x: -400, y: 630, z: 25 }, before_washing)
}

test "a look goes round the end of the washing" {
  expect not is_clear(Spot { x: -140, y: 740 }, before_washing)
  expect is_clear(Spot { x: -139, y: 740 }, before_washing)
}

test "a high perch looks over the washing" {
  expect not is_clear(Spot { x: -400, y: 740, z: 250 }, before_washing)
  expect is_clear(Spot { x: -400, y: 740, z: 251 }, before_washing)
}

test "the hedge hides things too" {
  expect not is_clear(Spot { x: 500, y: 1100, z: 25 }, Spot { x: 500, y: 700 })
}

test "sight goes both ways" (one: Spot, other: Spot) {
  expect is_clear(one, other) == is_clear(other, one)
}
