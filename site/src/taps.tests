// A finger that taps a dialog's button twice, when the second tap falls on the yard.
import test_tabs { BrowserTab, css, wait }
import ./porch { in_bag, near_porch, on_canvas, sit_down_at_touch_screen, tally }

with test_tabs

fn tap_at(tab: BrowserTab, target: Str, point: (F64, F64)) {
  tab.finger_down(target, point.0, point.1)
  tab.finger_up()
}

test "a double tap on Stay out tosses nothing" {
  tab = sit_down_at_touch_screen(390, 664)
  tab.tap("Call it a night")
  (button, yard) = (tab.bounding_box("Stay out"), tab.bounding_box(css("canvas")))
  tap_at(tab, "Stay out", (10.0, 10.0))
  wait(each(80ms, 250ms))
  tap_at(tab, css("canvas"), (button.x - yard.x + 10.0, button.y - yard.y + 10.0))
  expect tally(tab) == "30 0 0 0"
}

type Asking = help | night | new_week | results

fn tap_lawn(tab: BrowserTab) { tap_at(tab, css("canvas"), on_canvas(tab, near_porch)) }

fn bring_up(tab: BrowserTab, asking: Asking) {
  match asking {
    :help => tab.tap("How to play")
    :night => tab.tap("Call it a night")
    :new_week => tab.tap("Start over")
    :results => {
      tab.tap("Call it a night")
      tab.tap("Go indoors")
      wait(1s)
    }
  }
}

test "after any dialog's button, a tap within half a second tosses nothing, and a later one does" {
  set_time_limit(120s)
  (width, height) = each((390, 664), (844, 390))
  tab = sit_down_at_touch_screen(width, height)
  tap_lawn(tab)
  wait(3s)
  bring_up(tab, Asking.all[each(0..Asking.all.size)])
  buttons = tab.texts(css("dialog button"))
  button = buttons[each(0..buttons.size)]
  tab.tap(button)

  // The results cover the yard.
  if button == "Go indoors" { return }
  bag = if button is "Back to Monday" | "Come back tomorrow" { 30 } else { 29 }
  for pause in [80ms, 170ms, 250ms] {
    wait(pause)
    tap_lawn(tab)
    expect (button, in_bag(tab)) == (button, bag)
  }

  wait(500ms)
  tap_lawn(tab)
  expect in_bag(tab) == (if button == "Sit a while" { bag } else { bag - 1 })
}
