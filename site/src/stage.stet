// The canvas, and the pointer on it.
import browser
import ./camera { Camera }
import ./keys
import ./paint/scene { Easel, Scene }
import ./session
import ./yard { Spot }

// A finger has no click count, so a double tap is known by its timing.
const double_tap_time = 750ms

pub view Stage() {
  // The pointer that's down. Its peanut is tossed when it's let go, unless it has left the canvas.
  var pressed: Int? = none
  var did_clicks_begin_here = false

  // The rest of a double tap that closes a dialog falls on the yard, and isn't meant as a toss.
  action ignore_taps() {
    restart if running

    await sleep(double_tap_time)
  }

  fn listen_to_dialogs() {
    document.on_pointerup(lift => {
      if lift.target_element?.closest("dialog") is not none { ignore_taps() }
    })
  }

  fn press(event: PointerEvent) {
    if event.button != 0 or @pressed is not none { return }
    if ignore_taps.running and (event.touch or event.pen) { return }
    @pressed = event.id
    session.aim_at(spot_under(event))
  }

  // The rest of a double click that closes a dialog falls on the yard, and isn't meant as a toss.
  fn screen_click(event: PointerEvent) {
    if event.click_count <= 1 { @did_clicks_begin_here = true }
    if not @did_clicks_begin_here { @pressed = none }
  }

  fn release(event: PointerEvent) {
    if @pressed != event.id { return }
    @pressed = none
    session.aim_at(spot_under(event))
    session.toss()
  }

  fn abandon(event: PointerEvent) {
    if @pressed is some(id) and id != event.id { return }
    @pressed = none
    @did_clicks_begin_here = false
    session.aim_at(none)
  }

  <canvas
    id="yard"
    role="application"
    tabindex="0"
    aria-label="The yard. Aim with the arrow keys, and toss with Space."
    on.keydown={keys.press(event, is_in_yard: true)}
    on.pointerdown={press(event)}
    on.mousedown={screen_click(event)}
    on.pointermove={if (@pressed else event.id) == event.id { session.aim_at(spot_under(event)) }}
    on.pointerup={release(event)}
    on.pointercancel={abandon(event)}
    on.pointerleave={abandon(event)}
    on.mount={
      listen_to_dialogs()
      keep_painted(element)

      // After the browser has reset its graphics, the next frame may be a second or more away.
      element.on_contextrestored(_ => keep_painted(element))
    }
  ></canvas>
}

fn spot_under(event: PointerEvent) -> Spot? {
  if not (0.0 <= event.x < event.width and 0.0 <= event.y < event.height) { return none }
  zoom = camera.width / event.width
  Camera.fitting(event.width, event.height).spot_at(event.x * zoom, event.y * zoom)
}

action keep_painted(canvas: HTMLCanvasElement) {
  restart if running

  var size = (0, 0), easel: Easel? = none
  loop {
    wanted = device_pixels(canvas)
    is_spoiled = easel is some(current) and current.is_wiped()
    if (wanted != size or is_spoiled) and wanted.0 > 0 and wanted.1 > 0 {
      size = wanted
      easel = Easel.set_up(canvas, size.0, size.1)
    }

    if edit easel is some(ready) { paint(edit ready) }
    _ = await Window.next_frame()
  }
}

fn paint(edit easel: Easel) {
  easel.paint(Scene {
    evening: session.evening,
    survey: session.survey,
    forecast: session.forecast,
    effects: session.recent,
    dusk: session.dusk,
    seconds: session.seconds,
  })
}

// More than two pixels to the point would cost a lot and show little.
fn device_pixels(canvas: HTMLCanvasElement) -> (Int, Int) {
  density = min(window.device_pixel_ratio, 2.0)
  (
    (F64(canvas.client_width) * density).round().to_int_clamped(),
    (F64(canvas.client_height) * density).round().to_int_clamped(),
  )
}
