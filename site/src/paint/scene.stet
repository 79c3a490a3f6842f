// Puts the picture together, from the back to the front.
import browser
import ../camera { Camera, width }
import ../evening { Evening }
import ../flock { Name }
import ../forecast { Forecast }
import ../sight
import ../survey { Survey }
import ../yard { Spot }
import ./aiming
import ./backdrop
import ./birds
import ./brush { Pen }
import ./effects { Effect }
import ./gifts
import ./gold
import ./nuts
import ./porch
import ./props { Prop }
import ./sky
import ./zones { Tracing }

// About where the picture is seen from.
const viewpoint = Spot { x: 0, y: -1200, z: 740 }

// About how large a peanut is drawn, or the cross of the aim.
const mark_radius = 12.0

// A canvas, with what's slow to paint done ahead of time on others of the same size.
pub type Easel {
  pen: Pen,
  backdrop: Pen,
  meadow: Pen,
  golden_grass: CanvasPattern,
  bushes: Pen,
  land: Pen,  // The backdrop, with the gold where it is just now.
  camera: Camera,
  text_size: F64,
  tracing: Tracing? = none,
}

pub fn Easel.set_up(canvas: HTMLCanvasElement, pixels_wide: Int, pixels_high: Int) -> Easel? {
  camera = Camera.fitting(F64(pixels_wide), F64(pixels_high))
  (scenery, meadow) = (try spare(pixels_wide, pixels_high), try spare(pixels_wide, pixels_high))
  backdrop.paint(scenery, camera)
  gold.paint(meadow, camera)
  bushes = try spare(pixels_wide, pixels_high)
  for bush in props.bushes { props.paint(bushes, camera, bush, :monday, 0.0) }
  land = try spare(pixels_wide, pixels_high)
  golden_grass = try land.create_pattern(meadow.canvas, "no-repeat")
  golden_grass.set_transform(a: width / F64(pixels_wide), d: width / F64(pixels_wide))

  // Words stay readable on a small screen.
  text_size = max(14.0, 10.0 * width / F64(canvas.client_width))
  pen = try fit(canvas, pixels_wide, pixels_high)
  Easel { pen, backdrop: scenery, meadow, golden_grass, bushes, land, camera, text_size }
}

// When the browser resets its graphics, a canvas comes back blank, and its pen has forgotten all
// that `fit` set.
pub fn Easel.is_wiped(self) -> Bool {
  [@pen, @backdrop, @meadow, @bushes, @land].any(pen => pen.line_cap != :round)
}

fn spare(pixels_wide: Int, pixels_high: Int) -> Pen? {
  fit(try document.create_element("canvas").as<HTMLCanvasElement>(), pixels_wide, pixels_high)
}

fn fit(canvas: HTMLCanvasElement, pixels_wide: Int, pixels_high: Int) -> Pen? {
  canvas.width = pixels_wide
  canvas.height = pixels_high
  pen = try canvas.get_context("2d")
  pen.scale(F64(pixels_wide) / width, F64(pixels_wide) / width)
  pen.line_cap = :round
  pen.line_join = :round
  pen
}

pub data Scene {
  evening: read Evening,
  survey: read Survey,
  forecast: Forecast?,
  effects: [Effect],
  dusk: F64,
  seconds: F64,
}

pub fn Easel.paint(edit self, scene: Scene) {
  Scene { evening, dusk, seconds, .. } = scene
  sky.paint(@pen, @camera, dusk, seconds)
  if @tracing?.revision != scene.survey.revision { @paint_land(scene.survey) }
  @pen.draw_image(@land.canvas, 0, 0, width, @camera.height)
  for id, fate in evening.peanuts.fates {
    if fate is :hidden(_, spot) { nuts.paint_hidden(@pen, @camera, id, spot) }
  }

  for crow in evening.crows { birds.paint_shadow(@pen, @camera, crow) }
  @paint_figures(scene)
  nuts.paint_hand(@pen, @camera, evening.flight, is_holding: evening.can_toss())
  sky.tint(@pen, @camera, dusk)
  porch.paint_lights(@pen, @camera, dusk, seconds)
  effects.paint_air(@pen, @camera, dusk, seconds)
  if scene.forecast is some(forecast) {
    aiming.paint(@pen, @camera, forecast, is_ready: evening.can_toss())
  }

  birds.paint_names(@pen, @camera, evening.crows, @text_size)
  for effect in scene.effects { effects.paint(@pen, @camera, evening, effect) }
}

fn Easel.paint_land(edit self, survey: Survey) {
  tracing = Tracing(@camera, survey)
  @land.clear_rect(0, 0, width, @camera.height)
  @land.draw_image(@backdrop.canvas, 0, 0, width, @camera.height)
  tracing.paint_glow(@land, @golden_grass)
  tracing.paint_edges(@land)
  @tracing = tracing
}

// Anything that can be in front of or behind something else.
type Figure = prop(Prop) | porch | crow(Name) | lying(id: Int, spot: Spot) | flying

fn Easel.paint_figures(self, scene: Scene) {
  figures = back_to_front(scene.evening)
  for i, figure in figures {
    if figure == :prop(:scarecrow) {
      @paint_scarecrow(scene, behind: figures[..i])
    } else {
      @paint_figure(scene, figure)
    }
  }

  // Whatever the player needs to see shows faintly through what's in front of it.
  @pen.global_alpha = 0.3
  if @tracing is some(tracing) { tracing.paint_edges(@pen) }
  for figure in figures {
    if figure is :lying(_, _) { @paint_figure(scene, figure) }
    if figure is :crow(name) {
      birds.paint(@pen, @camera, scene.evening.crow(name), scene.seconds, has_rim: false)
    }
  }

  // The hedge is too dark for a faint crow to show through it.
  @pen.global_alpha = 0.6
  for crow in scene.evening.crows {
    if sight.blocks(yard.hedge, viewpoint, crow.spot()) {
      birds.paint(@pen, @camera, crow, scene.seconds)
    }
  }

  @pen.global_alpha = 1
}

// The scarecrow fades while it's in the way, and whatever it would hide is painted over it.
fn Easel.paint_scarecrow(self, scene: Scene, behind: [Figure]) {
  overlaps = behind.map(figure => @overlap_of(scene.evening, figure))
  var most = 0.0
  for overlap in overlaps + @overlaps_of_aim(scene) { most = max(most, overlap) }
  @pen.global_alpha = 1.0 - 0.6 * most
  @paint_figure(scene, :prop(:scarecrow))
  @pen.global_alpha = 1
  for i, figure in behind {
    if overlaps[i] > 0.0 { @paint_figure(scene, figure) }
  }
}

fn Easel.overlap_of(self, evening: Evening, figure: Figure) -> F64 {
  (middle, radius) = match figure {
    :crow(name) => (birds.middle(@camera, evening.crow(name)), birds.radius)
    :lying(_, spot) => (@camera.locate(spot), mark_radius)
    :flying if evening.flight is some(flight) => {
      (@camera.project(flight.toss.position(flight.seconds)), mark_radius)
    }
    else => return 0.0
  }

  props.scarecrow_overlap(@camera, evening.day, middle, radius)
}

fn Easel.overlaps_of_aim(self, scene: Scene) -> List<F64> {
  toss = scene.forecast?.toss else return []
  day = scene.evening.day
  [toss.landing(), toss.rest()]
    .filter(spot => spot.y > day.scarecrow.y)
    .map(spot => props.scarecrow_overlap(@camera, day, @camera.locate(spot), mark_radius))
}

fn back_to_front(evening: Evening) -> List<Figure> {
  var figures: List<(Int, Figure)> = [(60, :porch)]
  for prop in Prop.all { figures.push((prop.spot(evening.day).y, :prop(prop))) }
  for id, fate in evening.peanuts.fates {
    if fate is :lying(spot) { figures.push((spot.y, :lying(id, spot))) }
  }

  for crow in evening.crows { figures.push((crow.spot().y, :crow(crow.name()))) }
  if evening.flight is some(flight) {
    figures.push((flight.toss.position(flight.seconds).spot().y, :flying))
  }

  figures.sorted_by(((y, _)) => -y).map(((_, figure)) => figure)
}

fn Easel.paint_figure(self, scene: Scene, figure: Figure) {
  Scene { evening, seconds, .. } = scene
  match figure {
    :prop(prop) if props.bushes.has(prop) =>
      props.stamp(@pen, @camera, prop, evening.day, @bushes.canvas)
    :prop(prop) => props.paint(@pen, @camera, prop, evening.day, seconds)
    :porch => {
      porch.paint(@pen, @camera, seconds)
      zones.paint_railing(@pen, @camera, scene.survey, seconds)
      nuts.paint_bag(@pen, @camera, evening.peanuts.left())
      gifts.paint(@pen, @camera, evening.visitors)
    }
    :crow(name) => birds.paint(@pen, @camera, evening.crow(name), seconds)
    :lying(id, spot) => nuts.paint_lying(@pen, @camera, id, spot)
    :flying => if evening.flight is some(flight) { nuts.paint_flying(@pen, @camera, flight) }
  }
}
