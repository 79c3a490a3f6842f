type Across = Int where -900 <= it <= 900
type Along = Int where 0 <= it <= 1300
type Height = Int where 700 <= it <= 1300

test "every spot is in the picture, and pointing at it picks it" (
  x: Across,
  y: Along,
  height: Height,
) {
  camera = Camera { height: F64(height) }
  for spot in [yard.lawn_spot(x, y), yard.railing_spot(x)] {
    pixel = camera.locate(spot)
    expect 0.0 < pixel.x < width and 0.0 < pixel.y < camera.height
    expect camera.spot_at(pixel.x, pixel.y) == spot
  }
}

test "pointing at the sky picks the back of the lawn" {
  expect Camera { height: 800.0 }.spot_at(600.0, 0.0) == Spot { x: 0, y: 1200 }
}
