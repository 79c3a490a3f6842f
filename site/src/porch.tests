// What the page's tests do at the porch.
import test_tabs { BrowserTab, TestColor, css, open_blank_tab, open_tab, wait }
import ./camera { Camera }
import ./days { Day }
import ./evening { Evening }
import ./flock { Name }
import ./kept { Kept }
import ./notebook { Notebook }
import ./players
import ./yard { Spot }

// Some crow soon eats a peanut at the first of these, and none comes for one at the second.
pub const by_brambles = Spot { x: 170, y: 960 }
pub const near_porch = Spot { x: 200, y: 260 }

pub fn sit_down() -> BrowserTab {
  tab = open_tab("/")
  tab.set_frame_rate(4)
  wait(500ms)
  tab
}

// A small canvas is quicker to paint, which tells in a long test.
pub fn shrink(tab: BrowserTab) { tab.resize(400, 900) }

pub fn sit_down_in_small_tab() -> BrowserTab {
  tab = sit_down()
  shrink(tab)
  wait(250ms)
  tab
}

pub fn sit_down_at_touch_screen(width: Int, height: Int) -> BrowserTab {
  tab = open_blank_tab()
  tab.add_touch_screen()
  tab.resize(width, height)
  tab.visit("/")
  tab.set_frame_rate(4)
  tab
}

// Opens the page on an evening that's already under way.
pub fn sit_down_to(evening: Evening, notebook: Notebook) -> BrowserTab {
  tab = open_blank_tab()
  tab.store(:local, "evening", Kept { stamp: [1], evening, notebook }.text())
  tab.visit("/")
  tab.set_frame_rate(4)
  tab
}

// The start of that day, in a week that has been played with care. The tests count on a seed in
// which all five crows come on Monday.
pub fn week_until(day: Day) -> (Evening, Notebook) {
  var evening = Evening(3)
  var notebook = Notebook(evening)
  while evening.day != day {
    players.play_out(edit evening, edit notebook)
    players.sleep(edit evening, edit notebook)
  }

  (evening, notebook)
}

// Opens the page on that day, with nothing tossed yet and that many seconds until sunset.
pub fn sit_down_with(day: Day, seconds_left: F64) -> BrowserTab {
  var (evening, notebook) = week_until(day)
  players.sit(
    edit evening,
    edit notebook,
    (evening.daylight else panic("it's Monday")) - seconds_left,
  )
  tab = sit_down_to(evening, notebook)
  shrink(tab)
  tab
}

pub fn sit_down_to_results(day: Day) -> BrowserTab {
  var (evening, notebook) = week_until(day)
  players.play_out(edit evening, edit notebook)
  tab = sit_down_to(evening, notebook)
  shrink(tab)
  wait(1s)
  tab
}

// Where a spot is on the canvas, in the screen's pixels.
pub fn on_canvas(tab: BrowserTab, spot: Spot) -> (F64, F64) {
  box = tab.bounding_box(css("canvas"))
  pixel = Camera.fitting(box.width, box.height).locate(spot)
  (pixel.x * box.width / camera.width, pixel.y * box.width / camera.width)
}

pub fn aim_at(tab: BrowserTab, spot: Spot) {
  (x, y) = on_canvas(tab, spot)
  tab.point_at(css("canvas"), x, y)
}

pub fn toss_at(tab: BrowserTab, spot: Spot) {
  aim_at(tab, spot)
  tab.pointer_down()
  tab.pointer_up()
}

pub fn go_indoors(tab: BrowserTab) {
  tab.click("Call it a night")
  tab.click("Go indoors")
}

// The results ignore a press in their first second.
pub fn answer_results(tab: BrowserTab, button: Str) {
  wait(1s)
  tab.click(button)
}

pub fn color_of(tab: BrowserTab, spot: Spot) -> TestColor {
  (x, y) = on_canvas(tab, spot)
  tab.color_at(css("canvas"), x, y)
}

// How many peanuts are in the bag, eaten, hidden and lying.
pub fn tally(tab: BrowserTab) -> Text { tab.texts(css(".tally dd")).join(" ") }

pub fn in_bag(tab: BrowserTab) -> Int {
  tab.texts(css(".tally dd"))[0].to_int() else panic("no figure")
}

pub fn hunger(tab: BrowserTab, name: Name) -> Int {
  tab.texts(css(".crow-{name.name} .hunger"))[0].replace("%", "").to_int() else panic("no figure")
}

pub fn clock(tab: BrowserTab) -> Text { tab.texts(css(".clock"))[0] }

// The line of the results that says what came of the peanuts.
pub fn totals(tab: BrowserTab) -> Text { tab.texts(css(".totals")).join("") }
