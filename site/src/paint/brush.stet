// The few strokes that everything is painted with. Outlines are written as SVG paths.
import browser
import math { tau }
import ../camera { Camera, Pixel }
import ../point { Point }

pub type Pen = CanvasRenderingContext2D

pub fn shape(pen: Pen, color: Str, outline: Str) {
  pen.fill_style = color
  pen.fill(Path2D(outline))
}

pub fn line(pen: Pen, color: Str, width: F64, path: Str) {
  pen.stroke_style = color
  pen.line_width = width
  pen.stroke(Path2D(path))
}

pub fn oval(pen: Pen, color: Str, x: F64, y: F64, across: F64, down: F64, tilt: F64 = 0.0) {
  pen.fill_style = color
  pen.begin_path()
  pen.ellipse(x, y, across, down, tilt, 0, tau)
  pen.fill()
}

pub fn dot(pen: Pen, color: Str, x: F64, y: F64, radius: F64) {
  oval(pen, color, x, y, radius, radius)
}

pub fn box(pen: Pen, color: Str, x: F64, y: F64, width: F64, height: F64) {
  pen.fill_style = color
  pen.fill_rect(x, y, width, height)
}

// A box that fades from one color at the top to another at the bottom.
pub fn wash(pen: Pen, colors: (Str, Str), x: F64, y: F64, width: F64, height: F64) {
  fade = pen.create_linear_gradient(0, y, 0, y + height)
  fade.add_color_stop(0, colors.0)
  fade.add_color_stop(1, colors.1)
  pen.fill_style = fade
  pen.fill_rect(x, y, width, height)
}

// `rgb` is three numbers, such as "255 200 90".
pub fn glow(pen: Pen, rgb: Str, strength: F64, x: F64, y: F64, radius: F64) {
  fade = pen.create_radial_gradient(x, y, 0, x, y, radius)
  fade.add_color_stop(0, "rgb({rgb} / {strength})")
  fade.add_color_stop(0.35, "rgb({rgb} / {strength * 0.35})")
  fade.add_color_stop(1, "rgb({rgb} / 0)")
  pen.fill_style = fade
  pen.fill_rect(x - radius, y - radius, radius * 2.0, radius * 2.0)
}

pub fn shadow(pen: Pen, x: F64, across: F64, down: F64) {
  oval(pen, "rgb(45 55 25 / 0.26)", x, 0.0, across, down)
}

// A circle that lies flat in the yard.
pub fn ring(pen: Pen, camera: Camera, center: Point, radius: F64, color: Str, width: F64) {
  pen.begin_path()
  for i in 0..48 {
    pixel = camera.project(center + Point { x: radius }.turned(F64(i) * tau / 48.0))
    pen.line_to(pixel.x, pixel.y)
  }

  pen.close_path()
  pen.stroke_style = color
  pen.line_width = width
  pen.stroke()
}

// Paints with the origin at a pixel, and with a centimeter there as the unit.
pub fn at(pen: Pen, pixel: Pixel, paint: fn()) {
  pen.save()
  pen.translate(pixel.x, pixel.y)
  pen.scale(pixel.scale, pixel.scale)
  paint()
  pen.restore()
}

// Paints with the origin moved to a joint, and turned about it.
pub fn hinged(pen: Pen, x: F64, y: F64, angle: F64, paint: fn()) {
  pen.save()
  pen.translate(x, y)
  pen.rotate(angle)
  paint()
  pen.restore()
}

// A number from `low` to `high` that looks random, but is always the same for an item and a use.
pub fn scatter(item: Int, use: Int, low: F64, high: F64) -> F64 {
  noise = ((F64(item) * 12.9898 + F64(use) * 78.233).sin() * 43758.5453).floor_mod(1.0)
  low + (high - low) * noise
}

pub data Foliage { shades: List<Text>, leaf_size: F64, leaves: Int }

// A mass of leaves that fills an oval. The shades go from dark to light, and the lighter ones
// gather at the upper right, toward the sun.
pub fn foliage(pen: Pen, kind: Foliage, x: F64, y: F64, across: F64, down: F64) {
  oval(pen, kind.shades[0], x, y, across * 0.92, down * 0.92)
  for layer, shade in kind.shades {
    sunward = F64(layer) / F64(kind.shades.size) * 0.42
    for i in 0..kind.leaves {
      angle = scatter(i, layer, 0.0, tau) + x
      reach = scatter(i, layer + 10, 0.0, 1.0).sqrt() * (1.0 - sunward * 0.9)
      size = kind.leaf_size * scatter(i, layer + 20, 0.7, 1.3) * (1.0 - sunward)
      leaf_x = x + across * (reach * angle.cos() + sunward * 0.5)
      leaf_y = y + down * (reach * angle.sin() - sunward * 0.8)
      oval(pen, shade, leaf_x, leaf_y, size, size * 0.62, tilt: angle * 3.0)
    }
  }
}

// Words with a pale edge, so that they can be read on anything.
pub fn label(pen: Pen, text: Str, color: Str, x: F64, y: F64, size: F64) {
  pen.font = "italic bold {size}px Georgia, serif"
  pen.text_align = :center
  pen.line_width = size * 0.26
  pen.stroke_style = "#fbf3dc"
  pen.stroke_text(text, x, y)
  pen.fill_style = color
  pen.fill_text(text, x, y)
}
