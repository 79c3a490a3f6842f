import test_tabs { BrowserTab, css, wait }
import ./porch {
  aim_at, by_brambles, in_bag, near_porch, on_canvas, sit_down, sit_down_at_touch_screen, tally,
  toss_at,
}

with test_tabs

test "a peanut by the brambles is eaten, and one by the porch is left lying" {
  tab = sit_down()
  expect tally(tab) == "30 0 0 0"
  toss_at(tab, by_brambles)
  expect tally(tab) == "29 0 0 0"
  wait(10s)
  toss_at(tab, near_porch)
  wait(8s)
  expect tally(tab) == "28 1 0 1"
}

test "a double click tosses one peanut, and a right click none" {
  tab = sit_down()
  tab.right_click(css("canvas"))
  expect tally(tab) == "30 0 0 0"
  tab.double_click(css("canvas"))
  expect tally(tab) == "29 0 0 0"
}

test "letting go outside the yard keeps the peanut" {
  tab = sit_down()
  aim_at(tab, by_brambles)
  tab.pointer_down()
  tab.point_at(css("h1"), 5.0, 5.0)
  tab.pointer_up()
  expect tally(tab) == "30 0 0 0"
  toss_at(tab, by_brambles)
  expect tally(tab) == "29 0 0 0"
}

test "a finger tosses when it lifts, and a second finger does nothing" {
  tab = sit_down_at_touch_screen(1280, 800)
  (x, y) = on_canvas(tab, by_brambles)
  tab.finger_down(css("canvas"), x, y + 80.0)
  tab.finger_move(css("canvas"), x, y)
  tab.finger_down(css("canvas"), 50.0, 200.0, finger: 2)
  tab.finger_up(finger: 2)
  expect tally(tab) == "30 0 0 0"
  tab.finger_up()
  expect tally(tab) == "29 0 0 0"
}

test "a double click on Stay out tosses nothing" {
  tab = sit_down()
  tab.resize(1280, 800)
  toss_at(tab, by_brambles)
  wait(10s)
  tab.click("Call it a night")
  tab.double_click("Stay out")
  expect tally(tab) == "29 1 0 0"
  toss_at(tab, by_brambles)
  expect tally(tab) == "28 1 0 0"
}

fn tap_at(tab: BrowserTab, target: Str, point: (F64, F64)) {
  tab.finger_down(target, point.0, point.1)
  tab.finger_up()
}

test "a double tap on Stay out tosses nothing" {
  tab = sit_down_at_touch_screen(390, 664)
  tab.tap("Call it a night")
  (button, yard) = (tab.bounding_box("Stay out"), tab.bounding_box(css("canvas")))
  tap_at(tab, "Stay out", (10.0, 10.0))
  wait(each(80ms, 250ms))
  tap_at(tab, css("canvas"), (button.x - yard.x + 10.0, button.y - yard.y + 10.0))
  expect tally(tab) == "30 0 0 0"
}

type Asking = help | night | new_week | results

fn tap_lawn(tab: BrowserTab) { tap_at(tab, css("canvas"), on_canvas(tab, near_porch)) }

fn bring_up(tab: BrowserTab, asking: Asking) {
  match asking {
    :help => tab.tap("How to play")
    :night => tab.tap("Call it a night")
    :new_week => tab.tap("Start over")
    :results => {
      tab.tap("Call it a night")
      tab.tap("Go indoors")
      wait(1s)
    }
  }
}

test "after any dialog's button, a tap within half a second tosses nothing, and a later one does" {
  set_time_limit(120s)
  (width, height) = each((390, 664), (844, 390))
  tab = sit_down_at_touch_screen(width, height)
  tap_lawn(tab)
  wait(3s)
  bring_up(tab, Asking.all[each(0..Asking.all.size)])
  buttons = tab.texts(css("dialog button"))
  button = buttons[each(0..buttons.size)]
  tab.tap(button)

  // The results cover the yard.
  if button == "Go indoors" { return }
  bag = if button is "Back to Monday" | "Come back tomorrow" { 30 } else { 29 }
  for pause in [80ms, 170ms, 250ms] {
    wait(pause)
    tap_lawn(tab)
    expect (button, in_bag(tab)) == (button, bag)
  }

  wait(500ms)
  tap_lawn(tab)
  expect in_bag(tab) == (if button == "Sit a while" { bag } else { bag - 1 })
}
