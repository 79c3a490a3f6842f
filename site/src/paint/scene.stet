// Puts the picture together, from the back to the front.
import browser
import ../camera { Camera, width }
import ./backdrop
import ./brush { Pen }
import ./porch
import ./props { Prop }
import ./sky

// A canvas, with its backdrop painted ahead of time on a second one of the same size.
pub type Easel { pen: Pen, backdrop: HTMLCanvasElement, camera: Camera }

pub fn Easel.set_up(canvas: HTMLCanvasElement, pixels_wide: Int, pixels_high: Int) -> Easel? {
  spare = try document.create_element("canvas").as<HTMLCanvasElement>()
  camera = Camera.fitting(F64(pixels_wide), F64(pixels_high))
  backdrop.paint(try fit(spare, pixels_wide, pixels_high), camera)
  Easel { pen: try fit(canvas, pixels_wide, pixels_high), backdrop: spare, camera }
}

fn fit(canvas: HTMLCanvasElement, pixels_wide: Int, pixels_high: Int) -> Pen? {
  canvas.width = pixels_wide
  canvas.height = pixels_high
  pen = try canvas.get_context("2d")
  pen.scale(F64(pixels_wide) / width, F64(pixels_wide) / width)
  pen.line_cap = :round
  pen.line_join = :round
  pen
}

pub fn Easel.paint(self, dusk: F64, seconds: F64) {
  sky.paint(@pen, @camera, dusk, seconds)
  @pen.draw_image(@backdrop, 0, 0, width, @camera.height)
  for prop in Prop.all.sorted_by(prop => -prop.spot().y) {
    props.paint(@pen, @camera, prop, seconds)
  }

  porch.paint(@pen, @camera, seconds)
  sky.tint(@pen, @camera, dusk)
  porch.paint_lights(@pen, @camera, dusk, seconds)
}
