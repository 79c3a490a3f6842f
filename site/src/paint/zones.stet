// The glow on the lawn where a crow would stay and eat, and the dotted line that none would cross.
import browser
import math { tau }
import ../camera { Camera }
import ../survey { Survey }
import ./brush { Pen, glow }
import ./gold

// Tracing the zones is slow, so this is kept for as long as they stay the same.
pub type Tracing { pub readonly revision: Int, glow: Path2D, border: Path2D, dots: Path2D }

pub fn Tracing.new(camera: Camera, survey: Survey) -> Tracing {
  tracing = Tracing { revision: survey.revision, glow: Path2D(), border: Path2D(), dots: Path2D() }
  for patch in survey.at_ease.patches {
    trace_line(tracing.glow, patch.map(at => gold.corner(camera, at)))
  }

  for (from, to) in survey.at_ease.border {
    trace_line(tracing.border, [camera.project(from), camera.project(to)])
  }

  for (from, to) in survey.daring.border {
    middle = camera.project(from.toward(to, 0.5))
    tracing.dots.move_to(middle.x, middle.y)
    tracing.dots.ellipse(middle.x, middle.y, 3.4, 2.2, 0, 0, tau)
  }

  tracing
}

fn trace_line(path: Path2D, pixels: [camera.Pixel]) {
  path.move_to(pixels[0].x, pixels[0].y)
  for pixel in pixels[1..] { path.line_to(pixel.x, pixel.y) }
}

pub fn Tracing.paint_glow(self, pen: Pen, golden_grass: CanvasPattern) {
  pen.fill_style = golden_grass
  pen.fill(@glow)
}

pub fn Tracing.paint_edges(self, pen: Pen) {
  pen.stroke_style = "#fff3c0"
  pen.line_width = 2
  pen.stroke(@border)
  pen.fill_style = "#fff3c0"
  pen.fill(@dots)
}

pub fn paint_railing(pen: Pen, camera: Camera, survey: Survey, seconds: F64) {
  for spot in survey.railing {
    pixel = camera.locate(spot)
    glow(pen, "255 190 50", 0.5 + 0.12 * (seconds * 3.0).sin(), pixel.x, pixel.y, 52.0)
  }
}
