// A map of where the crows would go just now, for shading the lawn.
import ./fearmap { FearMap }
import ./mind { Mind }
import ./point { Point }
import ./yard { Spot }

const columns = 37
const rows = 26

// Row by row, from the front of the lawn to the back.
const stations = List.filled_by(columns * rows, i => station(i % columns, i / columns))

const railing_stations =
  List.filled_by(21, i => yard.railing_spot((i - 10) * yard.railing_reach / 10))

fn station(column: Int, row: Int) -> Spot {
  y = yard.lawn_front + (yard.lawn_back - yard.lawn_front) * row / (rows - 1)
  yard.lawn_spot(yard.lawn_half_width(y) * (2 * column - (columns - 1)) / (columns - 1), y)
}

// A part of the lawn, as the patches that fill it and the lines along its border.
pub data Zone { patches: List<List<Point>> = [], border: List<(Point, Point)> = [] }

pub type Survey {
  pub readonly at_ease: Zone = Zone {},
  pub readonly daring: Zone = Zone {},
  pub readonly railing: List<Spot> = [],  // The places on the railing that some crow dares.
  pub readonly revision: Int = 0,
  minds: List<Mind> = [],
  map: FearMap,
}

pub fn Survey.new() -> Survey { Survey { map: FearMap(stations) } }

pub fn Survey.is_of(self, minds: [Mind]) -> Bool { @minds == minds }

pub fn Survey.update(edit self, minds: [Mind]) {
  var fears = List<List<Int>>()
  for thinker in minds { fears.push(@map.fears_of(thinker)) }
  margins = List.filled_by(stations.size, i => {
    List.filled_by(minds.size, crow => minds[crow].hunger - fears[crow][i]).max() else 0
  })

  @minds = minds
  @revision += 1
  @at_ease = zone_above(margins, mind.ease_margin)
  @daring = zone_above(margins, 0)
  @railing = railing_stations.filter(spot => minds.any(thinker => thinker.dares(spot)))
}

fn zone_above(margins: [Int], level: Int) -> Zone {
  var zone = Zone {}
  for row in 0..rows - 1 {
    for column in 0..columns - 1 {
      i = row * columns + column
      zone.add_cell([i, i + 1, i + columns + 1, i + columns], margins, level)
    }
  }

  zone
}

// Goes round a cell, and keeps the corners that are above the level and the points where its sides
// cross it. This is the method known as marching squares.
fn Zone.add_cell(edit self, corners: [Int], margins: [Int], level: Int) {
  var patch = List<Point>(), crossings = List<Point>()
  for i, here in corners {
    next = corners[(i + 1) % corners.size]
    if margins[here] > level { patch.push(Point.at(stations[here])) }
    if (margins[here] > level) == (margins[next] > level) { continue }
    fraction = (F64(level - margins[here]) + 0.5) / F64(margins[next] - margins[here])
    crossing = Point.at(stations[here]).toward(Point.at(stations[next]), fraction)
    patch.push(crossing)
    crossings.push(crossing)
  }

  if not patch.is_empty() { @patches.push(patch) }
  for pair in crossings.chunks(2) { @border.push((pair[0], pair[1])) }
}
