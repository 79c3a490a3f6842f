// The land that never changes and that nothing passes behind. It's painted once for each size of
// canvas, so it can afford some detail.
import browser
import ../camera { Camera, width }
import ../yard
import ./brush { Foliage, Pen, at, box, dot, foliage, line, oval, scatter, shadow, shape, wash }

const fence_y = 1252.0
const fallen_leaves: List<Text> = ["#c8642a", "#e09a38", "#a94a26", "#e8b84e"]

pub fn paint(pen: Pen, camera: Camera) {
  fence_line = camera.ground(0.0, fence_y).y
  hills(pen, fence_line)
  lawn(pen, camera, fence_line)
  at(pen, camera.ground(0.0, fence_y), () => fence(pen))
  grass(pen, camera)
  stepping_stones(pen, camera)
  at(pen, camera.locate(yard.brambles), () => brambles(pen))
  leaf_litter(pen, camera)
  at(pen, camera.locate(yard.oak), () => oak(pen))
}

fn hills(pen: Pen, fence_line: F64) {
  brush.hinged(pen, 0.0, fence_line, 0.0, () => {
    shape(pen, "#b3b3ad", "M0 -120Q170 -165 400 -122T800 -118T1200 -140V0H0Z")
    shape(pen, "#a3a888", "M0 -92Q260 -128 520 -96T960 -96T1200 -104V0H0Z")
    for i in 0..46 {
      x = scatter(i, 1, 330.0, 1220.0)
      size = scatter(i, 2, 6.0, 14.0)
      shade = ["#8c9268", "#b08c55", "#7e8a62", "#ad7a4e"][i % 4]
      if (x - 880.0).abs() > 70.0 { oval(pen, shade, x, -78.0 - size * 0.6, size * 1.2, size) }
    }

    barn(pen)
    shape(pen, "#d8bb6c", "M0 -70Q300 -86 620 -78T1200 -76V0H0Z")
    for row in 1..6 {
      y = -78.0 + F64(row * row) * 2.4
      line(pen, "#c4a457", 1.5, "M0 {y + 8.0}Q600 {y - 6.0} 1200 {y + 3.0}")
    }
  })
}

fn barn(pen: Pen) {
  shape(pen, "#a8604a", "M1064 -76V-101L1079 -114L1094 -101H1124V-76Z")
  shape(pen, "#6f5a55", "M1079 -114H1110L1127 -100H1094Z")
  box(pen, "#ecdcb8", 1074.0, -93.0, 10.0, 17.0)
}

fn lawn(pen: Pen, camera: Camera, top: F64) {
  wash(pen, ("#a9ad5c", "#6f8c42"), 0.0, top, width, camera.height - top)
  for stripe in -5..5 {
    left = F64(stripe) * 240.0 + 60.0
    (a, b) = (camera.ground(left, fence_y), camera.ground(left + 120.0, fence_y))
    (c, d) = (camera.ground(left + 120.0, -200.0), camera.ground(left, -200.0))
    shape(pen, "rgb(255 250 190 / 0.07)", "M{a.x} {a.y}L{b.x} {b.y}L{c.x} {c.y}L{d.x} {d.y}Z")
  }

  wash(pen, ("rgb(50 60 30 / 0.3)", "rgb(50 60 30 / 0)"), 0.0, top, width, 26.0)
}

fn fence(pen: Pen) {
  box(pen, "#9c8465", -1000.0, -76.0, 2000.0, 9.0)
  box(pen, "#9c8465", -1000.0, -32.0, 2000.0, 9.0)
  for i in -40..=40 {
    x = F64(i * 25 - 5)
    top = -95.0 + scatter(i, 1, -2.0, 2.0)
    shade = ["#e6d8b8", "#dccca8", "#ede1c4"][scatter(i, 2, 0.0, 3.0).to_int_clamped(0, 2)]
    shape(pen, shade, "M{x - 8.0} 2V{top + 7.0}L{x} {top}L{x + 8.0} {top + 7.0}V2Z")
  }
}

// The grass grows long where the lawn ends, which shows how far a peanut can go.
fn grass(pen: Pen, camera: Camera) {
  for i in 0..2600 {
    y = scatter(i, 1, -90.0, fence_y)
    x = scatter(i, 2, -1.0, 1.0) * (500.0 + y * 0.42)
    whole_y = y.to_int_clamped()
    is_mown = x.abs() < F64(yard.lawn_half_width(whole_y)) + 15.0 and 170.0 < y < 1235.0
    if is_mown and i % 4 != 0 { continue }
    tall = scatter(i, 3, 5.0, 9.0) * (if is_mown { 1.0 } else { 2.4 })
    shade = ["#67833c", "#b9b866", "#5d7a3a"][i % 3]
    at(pen, camera.ground(x, y), () => {
      line(
        pen,
        shade,
        1.4,
        "M-2 0q0 -4 -4 {tall * -0.8}M0 0q0 -5 1 {-tall}M2 0q0 -3 5 {tall * -0.7}",
      )
    })
  }
}

pub fn stepping_stones(pen: Pen, camera: Camera) {
  for i in 0..12 {
    y = 110.0 + F64(i) * 96.0
    x = -40.0 - 110.0 * (y / 400.0).sin() + scatter(i, 1, -12.0, 12.0)
    depth = (camera.ground(x, y - 26.0).y - camera.ground(x, y).y) / camera.ground(x, y).scale
    at(pen, camera.ground(x, y), () => {
      across = scatter(i, 2, 28.0, 36.0)
      oval(pen, "#7d8555", -1.0, 2.5, across + 1.0, depth)
      oval(pen, "#bdb68f", 0.0, 0.0, across, depth)
    })
  }
}

fn brambles(pen: Pen) {
  leaves = Foliage {
    shades: ["#4c5434", "#67683a", "#8a6a44", "#a8814a"],
    leaf_size: 11.0,
    leaves: 80,
  }

  shadow(pen, -20.0, 150.0, 16.0)
  line(pen, "#5c3d3a", 2.5, "M-60 -30q-30 -70 -85 -30M50 -40q40 -65 90 0M0 -50q10 -60 50 -48")
  foliage(pen, leaves, 0.0, -34.0, 115.0, 38.0)
  for i in 0..22 {
    dot(pen, "#3a2240", scatter(i, 4, -90.0, 90.0), scatter(i, 5, -58.0, -12.0), 3.4)
  }
}

pub fn leaf_litter(pen: Pen, camera: Camera) {
  for i in 0..520 {
    spread = scatter(i, 1, 0.0, 1.0).powi(3)
    x = F64(yard.oak.x) + scatter(i, 2, -1.0, 1.0) * (280.0 + spread * 1300.0)
    y = 1240.0 - scatter(i, 3, 0.0, 1.0) * (190.0 + spread * 1000.0)
    at(pen, camera.ground(x, y), () => {
      oval(pen, fallen_leaves[i % 4], 0.0, 0.0, 5.0, 2.0, tilt: scatter(i, 4, -0.5, 0.5))
    })
  }
}

fn oak(pen: Pen) {
  leaves = Foliage {
    shades: ["#8f3f22", "#b85a26", "#d9822e", "#eeae45"],
    leaf_size: 17.0,
    leaves: 95,
  }

  shadow(pen, -50.0, 230.0, 26.0)
  foliage(pen, leaves, -190.0, -285.0, 135.0, 85.0)
  shape(pen, "#54402f", "M-58 6Q-30 -20 -32 -130Q-34 -230 -70 -330H50Q24 -230 30 -130Q30 -20 62 6Z")
  shape(pen, "#6d5339", "M12 4Q14 -120 10 -200L50 -330Q24 -230 30 -130Q30 -20 62 6Z")
  line(pen, "#433225", 3.0, "M-16 -10Q-8 -80 -14 -150M0 -60Q4 -120 -2 -210")
  line(pen, "#54402f", 17.0, "M-20 -180Q-80 -210 -150 -275")

  // This bough is Soot's perch.
  shape(pen, "#54402f", "M20 -215Q90 -240 220 -232L300 -246L222 -223Q100 -222 22 -180Z")
  foliage(pen, leaves, -70.0, -400.0, 190.0, 115.0)
  foliage(pen, leaves, 150.0, -425.0, 165.0, 82.0)
  foliage(pen, leaves, 30.0, -325.0, 115.0, 62.0)
}
