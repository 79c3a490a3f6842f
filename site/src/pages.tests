import test_tabs { BrowserTab, css, wait }
import ./porch { by_brambles, color_of, sit_down, toss_at }
import ./yard { Spot }

with test_tabs

fn hungers(tab: BrowserTab) -> List<Int> {
  tab.texts(css(".hunger")).map(text => text.replace("%", "").to_int() else panic("no figure"))
}

test "each crow starts out as far from the railing as its nature keeps it" {
  tab = sit_down()
  expect tab.texts(css(".entry h3 button")) == ["Pepper", "Bramble", "Soot", "Parson", "Mote"]
  expect tab.texts(css(".courage"))
    == ["3.0 m to go", "3.6 m to go", "3.9 m to go", "4.6 m to go", "5.2 m to go"]

  // The chart is 36 high for 9 m, and the railing is at its top.
  expect tab.attribute(css(".crow-parson polyline"), "points") == "0,18"
}

test "a meal takes 30 from the eater's hunger, and the others note it" {
  tab = sit_down()
  before = hungers(tab)
  toss_at(tab, by_brambles)
  wait(8s)
  notes = tab.texts(css(".note"))
  eater = notes.find_where(note => note.starts_with("Ate a peanut")) else panic("nobody ate")

  // Hunger grows by one every 0.8 seconds.
  for i, hunger in hungers(tab) {
    expect hunger - before[i] == (if i == eater { -20 } else { 10 })
    if i != eater {
      expect notes[i] == "Watched {Name.all[eater].title} eat in peace."
    }
  }

  bar = tab.bounding_box(css(".crow-mote .bar"))
  filled = tab.bounding_box(css(".crow-mote .bar span"))
  expect (filled.width / bar.width * 100.0).is_near(F64(hungers(tab)[4]), 1.5)

  // The line has a second point, 4 further on and higher up.
  gap = tab.texts(css(".crow-parson .courage"))[0].replace(" m to go", "").to_float() else 0.0
  expect 4.4 < gap <= 4.6
  expect tab.attribute(css(".crow-parson polyline"), "points")
    == "0,18 4,{(gap * 4.0).floor().to_fixed(0)}"
}

test "a close landing is noted for the crow that it startled, and for those who saw" {
  tab = sit_down()
  toss_at(tab, Spot { x: -130, y: 1200 })
  wait(1500ms)
  expect tab.texts(css(".crow-pepper .note")) == ["Startled by a close landing!"]
  expect tab.texts(css(".crow-parson .note")) == ["Saw Pepper take fright."]
}

test "a followed crow's notes are numbered by peanut, with the newest first" {
  tab = sit_down()
  toss_at(tab, Spot { x: -130, y: 1200 })
  tab.click("Pepper")
  wait(2500ms)
  toss_at(tab, yard.railing_spot(0))
  wait(1s)
  expect tab.texts(css(".notes li small")) == ["2", "1"]
  expect tab.has_text(css(".notes li:last-child"), "Startled by a close landing!")
}

test "following a crow shows all its notes, and shades the lawn for it alone" {
  set_time_limit(120s)
  tab = sit_down()
  wait(80s)
  toss_at(tab, Spot { x: 100, y: 260 })
  wait(3s)

  // Only Parson would eat this near the scarecrow.
  spot = Spot { x: 130, y: 790 }
  expect color_of(tab, spot).r > 190
  tab.click("Soot")
  wait(250ms)
  expect color_of(tab, spot).r < 175
  expect tab.count(css(".crow-soot .notes li")) == 1
  tab.click("Soot")
  wait(250ms)
  expect color_of(tab, spot).r > 190 and tab.count(css(".notes")) == 0
}
