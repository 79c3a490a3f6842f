// Playing with a mouse, a finger or a pen. A press on the yard is a toss when it's let go, unless:
// - it isn't of the main button, or another pointer was down there first;
// - it has left the yard, or the browser has canceled it;
// - or it's a stray.
import browser
import ./camera { Camera }
import ./session
import ./yard { Spot }

const double_tap_time = 750ms

// The pointer that will toss when it's let go.
var pressed: Int? = none

var did_clicks_begin_here = false

pub fn press(event: PointerEvent) {
  if event.button != 0 or @pressed is not none or is_stray(event) { return }
  @pressed = event.id
  session.aim_at(spot_under(event))
}

// A browser only gives a press its click count in a second event, so it's judged again then.
pub fn count_click(event: PointerEvent) {
  if event.click_count <= 1 { @did_clicks_begin_here = true }
  if is_stray(event) { @pressed = none }
}

pub fn move(event: PointerEvent) {
  if not is_other_pressed(event) { session.aim_at(spot_under(event)) }
}

pub fn release(event: PointerEvent) {
  if @pressed != event.id { return }
  @pressed = none
  session.aim_at(spot_under(event))
  session.toss()
}

pub fn abandon(event: PointerEvent) {
  if is_other_pressed(event) { return }
  @pressed = none
  @did_clicks_begin_here = false
  session.aim_at(none)
}

fn is_other_pressed(event: PointerEvent) -> Bool { @pressed is some(id) and id != event.id }

// A stray is the rest of a double press that closed a dialog, and so falls on the yard. A mouse's
// is known by its click count. A finger or a pen has none, so theirs is known by its timing.
fn is_stray(event: PointerEvent) -> Bool {
  if event.touch or event.pen { return wait_out_double_tap.running }
  event.click_count > 1 and not @did_clicks_begin_here
}

task listen_to_dialogs {
  document.on_pointerup(lift => {
    if lift.target_element?.closest("dialog") is not none { wait_out_double_tap() }
  })
}

action wait_out_double_tap() {
  restart if running

  await sleep(double_tap_time)
}

fn spot_under(event: PointerEvent) -> Spot? {
  if not (0.0 <= event.x < event.width and 0.0 <= event.y < event.height) { return none }
  zoom = camera.width / event.width
  Camera.fitting(event.width, event.height).spot_at(event.x * zoom, event.y * zoom)
}
