// The canvas.
import browser
import ./paint/scene { Easel }

pub view Stage() {
  <canvas role="img" aria-label="The yard" on.mount={await keep_painted(element)}></canvas>
}

fn keep_painted(canvas: HTMLCanvasElement) {
  var size = (0, 0), easel: Easel? = none
  loop {
    wanted = device_pixels(canvas)
    if wanted != size and wanted.0 > 0 and wanted.1 > 0 {
      size = wanted
      easel = Easel.set_up(canvas, size.0, size.1)
    }

    if easel is some(ready) { ready.paint(0.0, 0.0) }
    _ = await Window.next_frame()
  }
}

// More than two pixels to the point would cost a lot and show little.
fn device_pixels(canvas: HTMLCanvasElement) -> (Int, Int) {
  density = min(window.device_pixel_ratio, 2.0)
  (
    (F64(canvas.client_width) * density).round().to_int_clamped(),
    (F64(canvas.client_height) * density).round().to_int_clamped(),
  )
}
