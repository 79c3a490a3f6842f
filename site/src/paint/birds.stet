// The crows, posed by what they're doing.
import browser
import math { pi }
import ../camera { Camera, Pixel }
import ../crow { Crow }
import ../point { Point }
import ./brush { Pen, at, dot, hinged, line, shadow, shape }
import ./nuts
import ./plumage { Look, black, horn, sheen }

// The crows are larger than life so that they can be made out, and larger still on the railing.
fn locate(camera: Camera, crow: Crow, position: Point) -> Pixel {
  pixel = camera.project(position)
  closeness = (1.0 - position.y / 220.0).clamp(0.0, 1.0)
  Pixel { ..pixel, scale: pixel.scale * plumage.look(crow.name()).size * (1.6 + 0.75 * closeness) }
}

// Just above the crow's head.
pub fn crown(camera: Camera, crow: Crow) -> Pixel {
  feet = locate(camera, crow, crow.body.position)
  Pixel { x: feet.x, y: feet.y - 48.0 * feet.scale }
}

// The crow is drawn within `radius` of its middle, at that pixel's scale.
pub const radius = 30.0

pub fn middle(camera: Camera, crow: Crow) -> Pixel {
  feet = locate(camera, crow, crow.body.position)
  Pixel { ..feet, y: feet.y - 22.0 * feet.scale }
}

pub fn paint_shadow(pen: Pen, camera: Camera, crow: Crow) {
  below = Point { ..crow.body.position, z: 0.0 }
  if crow.body.position.z > 0.0 and crow.body.gait() != :flying { return }
  at(pen, locate(camera, crow, below), () => shadow(pen, -4.0, 20.0, 4.0))
}

// The angles are in radians, and tip the crow forward.
data Pose { lean: F64 = 0.0, nod: F64 = 0.0, hop: F64 = 0.0, flap: F64? = none }

fn pose(crow: Crow, seconds: F64) -> Pose {
  elapsed = crow.body.elapsed
  own_time = seconds + F64(Int(crow.name())) * 1.7
  match (crow.body.gait(), crow.activity) {
    (:flying, _) => Pose { lean: 0.42, nod: -0.35, flap: (own_time * 21.0).sin() }
    (:hopping, _) => Pose { lean: 0.15, hop: (elapsed * pi * 4.0).sin().abs() * 6.0 }
    (_, :eating(_) | :burying(_)) => Pose { lean: 0.7 + 0.24 * (elapsed * 15.0).sin(), nod: 0.35 }
    (_, :approaching(_)) => Pose { lean: 0.3, nod: 0.1 * (elapsed * 7.0).sin() }
    else => Pose { nod: 0.14 * ((own_time * 1.1).sin() * 6.0).tanh() }
  }
}

pub fn paint(pen: Pen, camera: Camera, crow: Crow, seconds: F64, has_rim: Bool = true) {
  Pose { lean, nod, hop, flap } = pose(crow, seconds)
  at(pen, locate(camera, crow, crow.body.position), () => {
    pen.translate(0, -hop)
    if not crow.body.faces_right { pen.scale(-1, 1) }
    if flap is none {
      line(pen, "#2a2830", 1.4, "M-1 -10L-3 -5L-2 0h4M4 -10L3 -5L4 0h4")
    }

    bend(pen, 0.0, -11.0, lean, () => {
      if has_rim { rim(pen, nod, flap) }
      if flap is some(beat) {
        far_wing(pen, beat, () => shape(pen, black, plumage.spread_wing))
      }

      shape(pen, black, plumage.body)
      bend(pen, 10.0, -29.0, nod, () => head(pen, is_holding: crow.held() is not none))
      markings(pen, plumage.look(crow.name()), flap)
    })
  })
}

// A pale edge, which sets a crow off from the brambles and the hedge.
fn rim(pen: Pen, nod: F64, flap: F64?) {
  edge(pen, plumage.body)
  bend(pen, 10.0, -29.0, nod, () => edge(pen, plumage.head + plumage.beak))
  beat = flap else return
  far_wing(pen, beat, () => edge(pen, plumage.spread_wing))
  near_wing(pen, beat, () => edge(pen, plumage.spread_wing))
}

fn edge(pen: Pen, outline: Str) { line(pen, "#fbf3dc", 3.4, outline) }

// Turns about a joint, and leaves the origin where it was.
fn bend(pen: Pen, x: F64, y: F64, angle: F64, paint_part: fn()) {
  hinged(pen, x, y, angle, () => {
    pen.translate(-x, -y)
    paint_part()
  })
}

fn head(pen: Pen, is_holding: Bool) {
  if is_holding { hinged(pen, 29.0, -30.0, 1.2, () => nuts.peanut(pen, 0.6)) }
  shape(pen, horn, plumage.beak)
  shape(pen, black, plumage.head)
  dot(pen, "#d9dce6", 14.5, -35.0, 1.5)
  dot(pen, "#0c0b10", 14.8, -35.0, 0.85)
}

fn markings(pen: Pen, look: Look, flap: F64?) {
  if flap is none { shape(pen, sheen, plumage.folded_wing) }
  shape(pen, look.mark_color, look.mark)
  if flap is some(beat) {
    near_wing(pen, beat, () => shape(pen, sheen, plumage.spread_wing))
  }
}

fn near_wing(pen: Pen, beat: F64, paint_wing: fn()) {
  spread_wing(pen, 0.0, beat * 0.9, paint_wing)
}

fn far_wing(pen: Pen, beat: F64, paint_wing: fn()) {
  spread_wing(pen, 5.0, beat * 0.8 + 0.1, paint_wing)
}

fn spread_wing(pen: Pen, x: F64, lift: F64, paint_wing: fn()) {
  hinged(pen, x, -22.0, -0.45, () => {
    pen.scale(1, lift)
    paint_wing()
  })
}

pub fn paint_names(pen: Pen, camera: Camera, crows: [Crow], text_size: F64) {
  places = kept_apart(crows.map(crow => crown(camera, crow)), text_size)
  for i, crow in crows {
    Pixel { x, y, .. } = places[i]
    brush.label(pen, crow.name().title, plumage.look(crow.name()).color, x, y - 3.0, text_size)
  }
}

// A name that would cover another, as in a close race, goes just above it.
fn kept_apart(crowns: [Pixel], text_size: F64) -> List<Pixel> {
  var places = List<Pixel>()
  for wanted in crowns {
    var y = wanted.y
    for taken in places.sorted_by(place => -place.y.to_int_clamped()) {
      if (taken.x - wanted.x).abs() < text_size * 3.5 and (taken.y - y).abs() < text_size {
        y = taken.y - text_size
      }
    }

    places.push(Pixel { ..wanted, y })
  }

  places
}

test "names that would overlap are stacked, and the rest stay with their crows" {
  crowns = [(100.0, 300.0), (120.0, 305.0), (110.0, 298.0), (300.0, 300.0)]
  places = kept_apart(crowns.map(((x, y)) => Pixel { x, y }), 14.0)
  expect places.map(place => place.y) == [300.0, 286.0, 272.0, 300.0]
}
