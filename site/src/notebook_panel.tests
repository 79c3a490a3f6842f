import test_tabs { BrowserTab, becomes_true, css, wait }
import ./porch { by_brambles, color_of, sit_down, tally, toss_at }
import ./yard { Spot }

with test_tabs

test "each crow starts out as far from the railing as its nature keeps it" {
  tab = sit_down()
  expect tab.texts(css(".entry h3 button")) == ["Pepper", "Bramble", "Soot", "Parson", "Mote"]
  expect tab.texts(css(".gap"))
    == ["3.0 m to go", "3.6 m to go", "3.9 m to go", "4.6 m to go", "5.2 m to go"]
  expect tab.texts(css(".share")) == [68, 61, 59, 62, 52].map(share => "dares {share}% of the lawn")
}

fn shares(tab: BrowserTab) -> List<Int> {
  tab.texts(css(".share")).map(text => {
    text.replace("dares ", "").cut('%').0.to_int() else panic("no figure")
  })
}

test "a meal by the pumpkins is noted by its distance from the railing, and lifts its watchers' lines" {
  set_time_limit(120s)
  tab = sit_down()
  wait(63s)
  (before, dots) = (shares(tab), tab.bounding_boxes(css(".courage circle")))
  toss_at(tab, Spot { x: 480, y: 330 })
  expect becomes_true(20s, () => tally(tab) == "29 1 0 0")
  expect tab.count(css(".note"), showing: "m from the railing.") == 1

  // Each point that's gained lifts the end of the line by three pixels or more.
  for i, dot in tab.bounding_boxes(css(".courage circle")) {
    gain = shares(tab)[i] - before[i]
    expect (gain >= 3) == not tab.texts(css(".note"))[i].starts_with("Couldn’t see")
    expect dots[i].y - dot.y >= 3.0 * F64(gain) and dot.x > dots[i].x
  }
}

fn hungers(tab: BrowserTab) -> List<Int> { Name.all.map(name => porch.hunger(tab, name)) }

test "a meal takes 30 from the eater's hunger, and the others note it" {
  tab = sit_down()
  before = hungers(tab)
  toss_at(tab, by_brambles)
  wait(8s)
  notes = tab.texts(css(".note"))
  eater = notes.find_where(note => note.starts_with("Ate a peanut")) else panic("nobody ate")

  // Hunger grows by one every 0.8 seconds.
  for i, hunger in hungers(tab) {
    expect hunger - before[i] == (if i == eater { -20 } else { 10 })
    if i != eater {
      expect notes[i] == "Watched {Name.all[eater].title} eat in peace."
    }
  }

  bar = tab.bounding_box(css(".crow-mote .bar"))
  filled = tab.bounding_box(css(".crow-mote .bar span"))
  expect (filled.width / bar.width * 100.0).is_near(F64(hungers(tab)[4]), 1.5)

  // The line has a second point, 4 further on, and 4 higher for each point that Soot has gained.
  gain = shares(tab)[Int(Name.soot)] - 59
  expect gain > 0
  expect tab.attribute(css(".crow-soot polyline"), "points") == "0,60 4,{60 - gain * 4}"
}

test "a close landing is noted for the crow that it startled, and for those who saw" {
  tab = sit_down()
  toss_at(tab, Spot { x: -130, y: 1200 })
  wait(1500ms)
  expect tab.texts(css(".crow-pepper .note")) == ["Startled by a close landing!"]
  expect tab.texts(css(".crow-parson .note")) == ["Saw Pepper take fright."]
}

test "a followed crow's notes are numbered by peanut, with the newest first" {
  tab = sit_down()
  toss_at(tab, Spot { x: -130, y: 1200 })
  tab.click("Pepper")
  wait(2500ms)
  toss_at(tab, yard.railing_spot(0))
  wait(1s)
  expect tab.texts(css(".notes li small")) == ["2", "1"]
  expect tab.has_text(css(".notes li:last-child"), "Startled by a close landing!")
}

test "following a crow shows all its notes, and shades the lawn for it alone" {
  set_time_limit(120s)
  tab = sit_down()
  wait(80s)
  toss_at(tab, Spot { x: 100, y: 260 })
  wait(3s)

  // Only Parson would eat this near the scarecrow.
  spot = Spot { x: 130, y: 790 }
  expect color_of(tab, spot).r > 190
  tab.click("Soot")
  wait(250ms)
  expect color_of(tab, spot).r < 175
  expect tab.count(css(".crow-soot .notes li")) == 1
  tab.click("Soot")
  wait(250ms)
  expect color_of(tab, spot).r > 190 and tab.count(css(".notes")) == 0
}

test "the notes are kept under their days, and the chart spans them" {
  set_time_limit(120s)
  (evening, book) = porch.week_until(:wednesday)
  tab = porch.sit_down_to(evening, book)
  expect tab.count(css(".note"), showing: "Overnight: courage") == 5
  tab.click("Soot")
  logs = book.entries[Int(Name.soot)].logs()
  expect tab.texts(css(".notes h4")) == ["Wednesday", "Tuesday", "Monday"]
  for i, log in logs.reversed() {
    expect tab.texts(css(".notes section:nth-child({i + 1}) li"))
      == log.notes.reversed().map(note => "{note.peanut}{note.text}")
  }

  // The line starts at its lowest, and steps down at each night, a third and two thirds along.
  line = tab.attribute(css(".crow-soot polyline"), "points") else panic("there's no line")
  points = line.split(' ').list().map(point => point.split(',').list().filter_map(n => n.to_int()))
  expect points[0] == [0, 60] and points[points.size - 1][0] == 80
  for x in [40, 80] {
    [.., dusk, dawn] = points.filter(point => point[0] == x) else panic("there's no night")
    expect dawn[1] > dusk[1]
  }
}

test "picking a crow brings its newest note into view, and doesn't move the yard" {
  set_time_limit(120s)
  (evening, book) = porch.week_until(each(Day.tuesday, Day.friday))
  tab = porch.sit_down_to(evening, book)
  tab.resize(1280, 800)
  (list, canvas) = (tab.bounding_box(css(".notebook ul")), tab.bounding_box(css("canvas")))
  expect tab.bounding_box(css(".crow-mote .note")).y > list.y + list.height
  for name in [Name.mote, :pepper, :parson, :mote] {
    tab.click(name.title)
    newest = tab.bounding_boxes(css(".notes li"))[0]
    expect tab.texts(css(".notes li"))[0].contains("Overnight")
    expect list.y <= newest.y and newest.y + newest.height <= list.y + list.height
    expect tab.bounding_box(css("canvas")) == canvas
  }
}
