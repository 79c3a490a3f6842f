import test_tabs { css, wait }
import ./camera { Camera }
import ./crow { Crow }
import ./evening { Evening }
import ./flock
import ./notebook { Notebook }
import ./paint/birds
import ./players
import ./porch { aim_at, by_brambles, color_of, near_porch, on_canvas, sit_down, tally, toss_at }
import ./toss
import ./yard { Spot }

with test_tabs

test "the yard has a green lawn, and each crow is on its perch" {
  tab = sit_down()
  lawn = color_of(tab, near_porch)
  expect lawn.g > lawn.r > lawn.b
  for name in flock.Name.all {
    perch = flock.perch(name)
    breast = color_of(tab, Spot { ..perch, z: perch.z + 21 })
    expect breast.r < 90 and breast.g < 90
  }
}

test "the lawn glows where a crow would eat, and the glow spreads as they get hungry" {
  set_time_limit(120s)
  tab = sit_down()
  (far, middle) = (Spot { x: 230, y: 1080 }, Spot { x: 400, y: 720 })
  expect color_of(tab, far).r > 190 and color_of(tab, middle).r < 175
  wait(50s)
  expect color_of(tab, middle).r > 190 and color_of(tab, near_porch).r < 175
}

test "a crow that sees a startle shows it for a moment" {
  tab = sit_down()
  perch = flock.perch(:bramble)
  above_head = Spot { ..perch, x: perch.x + 8, z: perch.z + 118 }
  expect color_of(tab, above_head).b < 190
  toss_at(tab, Spot { x: -130, y: 1200 })
  wait(1500ms)
  expect tab.texts(css(".crow-bramble .note")) == ["Saw Pepper take fright."]
  expect color_of(tab, above_head).b > 190
  wait(3s)
  expect color_of(tab, above_head).b < 190
}

test "a peanut that's left lying is drawn where it stopped" {
  tab = sit_down()
  stretch = List.filled_by(8, i => Spot { x: -190 + i * 10, y: 0, z: 54 })
  expect stretch.all(spot => color_of(tab, spot).b > 180)
  toss_at(tab, yard.railing_spot(-140))
  tab.hover(css("h1"))
  wait(3s)
  expect stretch.any(spot => color_of(tab, spot).b < 165)
}

test "aiming says what would come of the toss, and marks where the peanut would stop" {
  tab = sit_down()
  rest = toss.Toss.intended(near_porch, :monday).rest()
  expect color_of(tab, rest).g > 120
  aim_at(tab, near_porch)
  wait(250ms)
  expect tab.texts(css(".forecast")) == ["Too near you, for now."]
  expect color_of(tab, rest).g < 80

  aim_at(tab, Spot { x: -130, y: 1190 })
  expect tab.texts(css(".forecast")) == ["Too close! That would startle Pepper."]
}

test "an aim that's left where a good toss went stays calm, until it moves" {
  tab = sit_down()
  rest = toss.Toss.intended(by_brambles, :monday).rest()
  toss_at(tab, by_brambles)
  for awaited in ["29 0 0 1", "29 0 0 0"] {
    while tally(tab) != awaited {
      wait(250ms)
      expect tab.count(css(".outlook-harmful")) == 0
    }
  }

  // A browser may report a pointer that hasn't moved.
  aim_at(tab, by_brambles)
  wait(250ms)
  expect tab.texts(css(".outlook-calm"))[0].starts_with("Another toss there would startle ")
  expect color_of(tab, rest).g > 200

  aim_at(tab, Spot { ..by_brambles, y: by_brambles.y + 15 })
  wait(250ms)
  expect tab.texts(css(".outlook-harmful"))[0].starts_with("Too close! That would startle ")
}

test "a crow carries its name as it flies" {
  var evening = Evening(1)
  while evening.crow(:pepper).body.gait() != :flying or evening.crow(:pepper).body.elapsed < 0.4 {
    _ = evening.advance(0.05)
  }

  tab = porch.sit_down_to(evening, Notebook(evening))
  box = tab.bounding_box(css("canvas"))
  zoom = box.width / camera.width
  crown = birds.crown(Camera.fitting(box.width, box.height), evening.crow(:pepper))
  across_name = List.filled_by(30, i => {
    tab.color_at(css("canvas"), crown.x * zoom + F64(i - 15), (crown.y - 6.0) * zoom)
  })

  // Pepper's name is in red.
  expect across_name.count(color => color.r - color.g > 70) >= 5
}

test "a crow has a pale edge against the hedge" {
  tab = sit_down()
  perch = flock.perch(:bramble)

  // This runs down through Bramble's tail.
  (x, y) = on_canvas(tab, Spot { ..perch, x: perch.x + 45, z: perch.z + 14 })
  colors = List.filled_by(10, i => tab.color_at(css("canvas"), x, y + F64(i)))
  tail = colors.find_where(color => color.g < 60) else panic("there's no tail")
  expect colors[tail..].any(color => color.g > 228 and color.b > 200)
}

test "the first golden grass is plainly gold, and not a paler green" {
  tab = sit_down()
  (gold, green) = (color_of(tab, Spot { x: 230, y: 1080 }), color_of(tab, Spot { x: 200, y: 800 }))
  expect green.g > green.r and gold.r > gold.g + 25 and gold.r > green.r + 50
}

fn is_coat(color: test_tabs.TestColor) -> Bool { color.r > color.g + 50 and color.g < 90 }

test "the scarecrow stands at the day's spot, and fades while the aim is behind it" {
  set_time_limit(120s)
  (evening, book) = porch.week_until(:friday)
  tab = porch.sit_down_to(evening, book)
  wait(250ms)
  coat = Spot { x: -20, y: 300, z: 115 }
  expect is_coat(color_of(tab, coat)) and not is_coat(color_of(tab, Spot { ..coat, x: 0, y: 640 }))
  aim_at(tab, Spot { x: -40, y: 760 })
  wait(250ms)
  expect not is_coat(color_of(tab, coat))
  aim_at(tab, Spot { x: 400, y: 400 })
  wait(250ms)
  expect is_coat(color_of(tab, coat))
}

// Whether the spot is drawn in the middle of the Monday scarecrow's coat, from behind it.
fn is_behind_coat(spot: Spot) -> Bool {
  view = Camera.fitting(3.0, 2.0)
  (pixel, coat) = (view.locate(spot), view.locate(Spot { x: 20, y: 640, z: 95 }))
  spot.y > 640 and (pixel.x - coat.x).abs() < 12.0 and (pixel.y - coat.y).abs() < 22.0
}

fn breast_of(crow: Crow) -> Spot { Spot { ..crow.spot(), z: crow.spot().z + 30 } }

// Opens the page at that moment of a Monday on which hungry crows are fed behind the scarecrow.
fn sit_down_when(has_come: fn(Evening) -> Bool) -> (test_tabs.BrowserTab, Evening) {
  var evening = Evening(1)
  var book = Notebook(evening)
  players.sit(edit evening, edit book, 80.0)
  for tenth in 0..3000 {
    if has_come(evening) { return (porch.sit_down_to(evening, book), evening) }
    if tenth % 100 == 0 { _ = evening.toss(Spot { x: 10, y: 830 }) }
    players.sit(edit evening, edit book, 0.1)
  }

  panic("it never came")
}

fn peanut_behind_coat(evening: Evening) -> Spot? {
  spots = evening.peanuts.fates.filter_map(fate => if fate is :lying(spot) { spot } else { none })
  try spots.first_where(spot => is_behind_coat(spot))
}

test "a peanut that's right behind the scarecrow's coat shows in full" {
  set_time_limit(120s)
  (tab, evening) = sit_down_when(game => peanut_behind_coat(game) is not none)
  spot = peanut_behind_coat(evening) else panic("it has gone")
  shell = List.filled_by(9, i => color_of(tab, Spot { ..spot, x: spot.x + i * 2 - 8, z: 4 }))
  expect shell.any(color => color.g > 190 and color.b > 125)
}

test "a crow that's right behind the scarecrow's coat shows in full" {
  set_time_limit(120s)
  (tab, evening) = sit_down_when(game => game.crows.any(crow => stands_behind_coat(crow)))
  crow = evening.crows.first_where(other => stands_behind_coat(other)) else panic("it has gone")
  feathers = color_of(tab, breast_of(crow))
  expect feathers.r < 60 and feathers.b >= feathers.r
}

fn stands_behind_coat(crow: Crow) -> Bool {
  crow.body.gait() == :standing and is_behind_coat(breast_of(crow))
}

test "late gold has blades, and a ragged edge at the side of the lawn" {
  set_time_limit(120s)
  var (evening, book) = porch.week_until(:tuesday)
  players.sit(edit evening, edit book, 90.0)
  tab = porch.sit_down_to(evening, book)
  wait(250ms)
  across = List.filled_by(30, i => color_of(tab, Spot { x: 60 + i * 5, y: 950 }))
  greens = across.map(color => color.g).sorted()
  expect across.all(color => color.r > 190 and color.r > color.g + 25)
  expect greens[26] - greens[3] > 15

  edge = List.filled_by(30, i => {
    y = 600 + i * 5
    color_of(tab, Spot { x: yard.lawn_half_width(y) - 4, y })
  })

  expect 3 <= edge.count(color => color.r > 190) <= 27
}
