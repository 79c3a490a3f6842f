// A finger that taps a dialog's button twice, when the second tap falls on the yard.
import test_tabs { BrowserTab, css, open_blank_tab, wait }
import ./porch { by_brambles, on_canvas, tally }

with test_tabs

fn open_on_phone(width: Int, height: Int) -> BrowserTab {
  tab = open_blank_tab()
  tab.add_touch_screen()
  tab.resize(width, height)
  tab.visit("/")
  tab.set_frame_rate(4)
  tab
}

fn tap_at(tab: BrowserTab, target: Str, point: (F64, F64)) {
  tab.finger_down(target, point.0, point.1)
  tab.finger_up()
}

test "a double tap on Stay out tosses nothing" {
  tab = open_on_phone(390, 664)
  tab.tap("Call it a night")
  (button, yard) = (tab.bounding_box("Stay out"), tab.bounding_box(css("canvas")))
  tap_at(tab, "Stay out", (10.0, 10.0))
  wait(each(80ms, 250ms))
  tap_at(tab, css("canvas"), (button.x - yard.x + 10.0, button.y - yard.y + 10.0))
  expect tally(tab) == "30 0 0 0"
}
