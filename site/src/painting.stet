// Paints the yard at every frame, and starts afresh when the canvas is resized or wiped.
import browser
import ./paint/scene { Easel, Scene }
import ./session

pub fn begin(canvas: HTMLCanvasElement) {
  keep_painted(canvas)

  // After the browser has reset its graphics, the next frame may be a second or more away.
  canvas.on_contextrestored(_ => keep_painted(canvas))
}

action keep_painted(canvas: HTMLCanvasElement) {
  restart if running

  var size = (0, 0), easel: Easel? = none
  loop {
    wanted = device_pixels(canvas)
    is_spoiled = easel is some(current) and current.is_wiped()
    if (wanted != size or is_spoiled) and wanted.0 > 0 and wanted.1 > 0 {
      size = wanted
      easel = Easel.set_up(canvas, size.0, size.1)
    }

    if edit easel is some(ready) { paint(edit ready) }
    _ = await Window.next_frame()
  }
}

fn paint(edit easel: Easel) {
  easel.paint(Scene {
    evening: session.evening,
    survey: session.survey,
    forecast: session.forecast,
    effects: session.recent,
    dusk: session.dusk,
    seconds: session.seconds,
  })
}

// More than two pixels to the point would cost a lot and show little.
fn device_pixels(canvas: HTMLCanvasElement) -> (Int, Int) {
  density = min(window.device_pixel_ratio, 2.0)
  (
    (F64(canvas.client_width) * density).round().to_int_clamped(),
    (F64(canvas.client_height) * density).round().to_int_clamped(),
  )
}
