// A rectangle of ground, for judging many spots at once.
import ./yard { Centimeters, Spot }

// Its edges are part of it.
pub data Plot { left: Centimeters, right: Centimeters, front: Centimeters, back: Centimeters }
  where left <= right and front <= back

pub spec fn Plot.has(self, spot: Spot) -> Bool {
  @left <= spot.x <= @right and @front <= spot.y <= @back
}

pub fn Plot.is_one_spot(self) -> Bool { @left == @right and @front == @back }

pub fn Plot.nearest_to(self, target: Spot) -> Spot {
  Spot { x: target.x.clamp(@left, @right), y: target.y.clamp(@front, @back) }
}

pub fn Plot.farthest_from(self, target: Spot) -> Spot {
  Spot {
    x: if target.x - @left > @right - target.x { @left } else { @right },
    y: if target.y - @front > @back - target.y { @front } else { @back },
  }
}

pub fn Plot.distance_to_cover(self) -> Int {
  distances = yard.cover.map(shelter => @nearest_to(shelter).distance(shelter))
  distances.min() else panic("the yard has no cover")
}

// Cuts across its longer side.
pub fn Plot.halves(self) -> (Plot, Plot) {
  proved require not @is_one_spot()

  if @right - @left > @back - @front {
    x = @left + (@right - @left) / 2
    return (Plot { ..self, right: x }, Plot { ..self, left: x + 1 })
  }

  y = @front + (@back - @front) / 2
  (Plot { ..self, back: y }, Plot { ..self, front: y + 1 })
}

pub proof fn lies_between(plot: Plot, spot: Spot, target: Spot) {
  require plot.has(spot)
  claim plot.nearest_to(target).squared_distance(target) <= spot.squared_distance(target)
  claim spot.squared_distance(target) <= plot.farthest_from(target).squared_distance(target)
  claim plot.nearest_to(target).distance(target) <= spot.distance(target)
  claim spot.distance(target) <= plot.farthest_from(target).distance(target)

  yard.no_farther(plot.nearest_to(target), target, spot, target)
  yard.no_farther(spot, target, plot.farthest_from(target), target)
}

pub proof fn is_as_near_cover(plot: Plot, spot: Spot) {
  require plot.has(spot)
  claim 0 <= plot.distance_to_cover() <= spot.distance_to_cover()

  prove every shelter in yard.cover {
    plot.nearest_to(shelter).distance(shelter) <= spot.distance(shelter)
  } by {
    lies_between(plot, spot, shelter)
  }
}
