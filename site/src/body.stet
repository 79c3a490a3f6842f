// Where a crow is, and the moves that it has lined up. A body decides nothing for itself.
import json { Json }
import math { pi }
import ./point { Point }
import ./yard { Screen }

const flying_speed = 560.0
const hopping_speed = 125.0
const longest_hop = 220.0
const longest_move = 6.0  // In seconds. A flight from corner to corner takes less.
const wing_room = 20.0    // How wide a berth it gives the top and the ends of a screen.

pub type Gait = standing | hopping | flying

pub data Move { gait: Gait, from: Point, to: Point, seconds: F64 }

pub type Body {
  pub readonly position: Point,
  pub readonly faces_right: Bool,
  pub readonly elapsed: F64 = 0.0,  // The seconds since the current move began.
  pub readonly moves: List<Move> = [],
}
  // It only moves as time passes.
  claim every method except [advance] { identical(@position, old @position) }
  // Standing takes it nowhere.
  claim every i, move in @moves {
    if move.gait == :standing {
      move.to.is_exactly(if i == 0 { @position } else { @moves[i - 1].to })
    }
  }

pub Body is Json

// Whether it has nothing lined up but to stand where it is.
pub spec fn Body.stays_put(self) -> Bool {
  every move in @moves { move.gait == :standing and move.to.is_exactly(@position) }
}

pub fn Body.new(position: Point) -> Body { Body { position, faces_right: position.x < 0.0 } }

// Whether it stays in the yard, and will get through its moves.
pub fn Body.is_sound(self) -> Bool {
  @position.is_in_bounds() and 0.0 <= @elapsed <= longest_move and @moves.all(move => {
    move.from.is_in_bounds() and move.to.is_in_bounds() and 0.0 <= move.seconds <= longest_move
  })
}

pub fn Body.is_done(self) -> Bool { @moves.is_empty() }

pub fn Body.gait(self) -> Gait { @moves.first()?.gait else :standing }

// Where it will be once it has made all its moves.
pub fn Body.destination(self) -> Point { @moves.last()?.to else @position }

pub fn Body.stop(edit self) {
  @moves.clear()
  @elapsed = 0.0
}

pub fn Body.face(edit self, x: F64) {
  if (x - @position.x).abs() > 1.0 { @faces_right = x > @position.x }
}

pub fn Body.wait(edit self, seconds: F64) { @add(:standing, @destination(), seconds) }

pub fn Body.fly_to(edit self, to: Point) {
  claim identical(@destination(), to)

  @add(:flying, to, 0.5 + (to - @destination()).length() / flying_speed)
}

// Hops there if it's a short, clear way along the ground, and otherwise flies.
pub fn Body.go_to(edit self, to: Point) {
  claim identical(@destination(), to)

  from = @destination()
  distance = (to - from).length()
  is_level = from.z == 0.0 and to.z == 0.0
  is_clear = yard.screens.all(screen => crossing(screen, from, to) is none)
  if is_level and distance <= longest_hop and is_clear {
    @add(:hopping, to, 0.1 + distance / hopping_speed)
  } else {
    @fly_to(to)
  }
}

fn Body.add(edit self, gait: Gait, to: Point, seconds: F64) {
  proved require gait != :standing or identical(to, @destination())

  @moves.push(Move { gait, from: @destination(), to, seconds })
}

pub fn Body.advance(edit self, seconds: F64) {
  claim identical(@destination(), old @destination())
  claim if @is_done() { identical(@position, old @destination()) }
  claim if (old self).stays_put() { @stays_put() and identical(@position, old @position) }

  move = copy (@moves.first() else return)
  @face(move.to.x)
  @elapsed += seconds
  if @elapsed < move.seconds {
    @position = move.position(@elapsed / move.seconds)
  } else {
    @position = move.to
    @elapsed = 0.0
    _ = @moves.remove(0)
  }
}

fn Move.position(self, fraction: F64) -> Point {
  if @gait == :standing { return @to }
  if @gait == :hopping { return @from.toward(@to, fraction) }
  lift = (35.0 + (@to - @from).length() * 0.16) * (fraction * pi).sin()
  var point = @from.toward(@to, (1.0 - (fraction * pi).cos()) / 2.0).raised(lift)
  for screen in yard.screens { point.z = max(point.z, @height_to_clear(screen, fraction)) }
  point
}

// A flight with a screen in its way keeps above a second arc, which peaks over that screen.
fn Move.height_to_clear(self, screen: Screen, fraction: F64) -> F64 {
  along = crossing(screen, @from, @to) else return 0.0
  peak = (1.0 - 2.0 * along).acos() / pi
  climb = min(fraction / peak, (1.0 - fraction) / (1.0 - peak))
  (F64(screen.top) + wing_room) * (climb * pi / 2.0).sin()
}

// What share of the way between two points the screen is, if it's in the way. A point is behind it
// once it rounds to the next centimeter.
fn crossing(screen: Screen, from: Point, to: Point) -> F64? {
  if from.y == to.y { return none }
  along = (F64(screen.y) + 0.5 - from.y) / (to.y - from.y)
  x = from.toward(to, along).x
  is_between_ends = F64(screen.left) - wing_room <= x <= F64(screen.right) + wing_room
  if 0.0 < along < 1.0 and is_between_ends { along } else { none }
}
