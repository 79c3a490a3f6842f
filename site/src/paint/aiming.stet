// The toss that the thrower has in mind.
import browser
import ../camera { Camera }
import ../crow
import ../forecast { Forecast, Outlook }
import ../point { Point }
import ./brush { Pen, at, dot, line }

table ink(outlook: Outlook) -> Str {
  :good    => "#ffffff"
  :fair    => "#ffe08a"
  :poor    => "#2f3a26"
  :calm    => "#f6ecd4"
  :harmful => "#e0301e"
}

pub fn paint(pen: Pen, camera: Camera, forecast: Forecast, is_ready: Bool) {
  color = ink(forecast.verdict.outlook())
  pen.global_alpha = if is_ready { 0.95 } else { 0.3 }
  for i in 8..forecast.toss.path.size by 5 {
    pixel = camera.project(forecast.toss.path[i])
    dot(pen, color, pixel.x, pixel.y, 2.3 * pixel.scale)
  }

  landing = Point.at(forecast.toss.landing())
  if not forecast.toss.landing().is_on_railing() {
    // Any crow inside this ring would be startled.
    brush.ring(pen, camera, landing, F64(crow.startle_distance), "rgb(30 30 20 / 0.25)", 4.5)
    brush.ring(pen, camera, landing, F64(crow.startle_distance), color, 2.0)
  }

  at(pen, camera.locate(forecast.toss.rest()), () => {
    line(pen, "rgb(30 30 20 / 0.35)", 7.0, "M-11 -6L11 6M11 -6L-11 6")
    line(pen, color, 4.0, "M-11 -6L11 6M11 -6L-11 6")
  })

  pen.global_alpha = 1
}
