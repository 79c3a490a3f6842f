// A crow's mind and body together. This is the only file that can move a crow or teach it anything.
import json { Json }
import ./body { Body }
import ./flock { Name }
import ./mind { Hunger, Lesson, Mind }
import ./peanuts { Id }
import ./point { Point }
import ./sight
import ./yard { Spot }

pub const startle_distance = 115

const eye_height = 25.0
const beak_length = 20
const seconds_to_eat = 2.2
const seconds_to_stare = 2.5
const seconds_to_bury = 2.5

// A crow may approach a place just to stand there, and then its goal has no peanut.
pub data Goal { spot: Spot, peanut: Id? = none }

// A crow stands right on a place that it has come to watch from, and within 20 cm of a peanut.
pub spec fn Goal.is_reached_at(self, place: Spot) -> Bool {
  if @peanut is none { return place == @spot }
  (place.x - @spot.x).abs() <= 20 and place.y == @spot.y and place.z == @spot.z
}

pub type Activity =
  | resting
  | retreating
  | approaching(Goal)
  | eating(Id)
  | carrying(Id)
  | burying(Id)

// A crow that a landing startled, and where it was. A watcher may see the landing and miss this.
pub data Fright { name: Name, spot: Spot }

pub type Happening = landing(List<Fright>) | meal(Name) | snatch(Name)

pub data Event { what: Happening, spot: Spot }

// All that decides what a crow can see, and what would startle it.
pub data Vantage { name: Name, spot: Spot, eye: Spot, has_head_down: Bool }

fn Vantage.is_close_to(self, spot: Spot) -> Bool {
  @spot.squared_distance(spot) < startle_distance * startle_distance
    and @spot.z - spot.z < startle_distance
}

pub fn Vantage.can_see(self, spot: Spot) -> Bool {
  sight.is_clear(@eye, spot) and (not @has_head_down or @is_close_to(spot))
}

pub fn Vantage.would_startle_at(self, spot: Spot) -> Bool { @is_close_to(spot) and @can_see(spot) }

// The crows that can be seen to take fright at the event.
pub fn Vantage.frights_seen(self, event: Event) -> List<Name> {
  :landing(frights) = event.what else return []
  if not @can_see(event.spot) { return [] }
  frights.filter(fright => @can_see(fright.spot)).map(fright => fright.name)
}

fn Vantage.lesson_from(self, event: Event) -> Lesson {
  match event.what {
    :meal(eater) => if eater == @name { :own_meal } else { :others_meal }
    :snatch(taker) => if taker == @name { :own_snatch } else { :others_snatch }
    :landing(_) if @is_close_to(event.spot) => :own_startle
    :landing(frights) if frights.any(fright => @can_see(fright.spot)) => :others_startle
    :landing(_) => :gentle_landing
  }
}

pub type Crow {
  pub readonly mind: Mind,
  pub readonly body: Body,
  pub readonly activity: Activity,
  pub readonly idle_seconds: F64 = 0.0,  // Since it last saw a landing, or was due to peek.
  pub readonly peeks: Size = 0,  // How often it has been due to peek round a screen this evening.
}
  // For every moment of an approach, the crow's hunger outweighs its fear of that place.
  claim if @activity is :approaching(goal) { @mind.hunger > @mind.fear(goal.spot) }
  // Nor does it come down anywhere on the way that it doesn't dare. So the only places that it goes
  // to without daring them are its perch and its larder.
  claim every move in @body.moves {
    spec stop = move.to.spot()
    move.gait == :standing or match @activity {
      :approaching(goal) => goal.is_reached_at(stop) or @mind.hunger > @mind.fear(stop)
      :retreating => stop == flock.perch(@mind.name)
      :carrying(_) => stop == flock.larder(@mind.name)
      :resting | :eating(_) | :burying(_) => false
    }
  }
  // Its body is always bound for the place that it means to go to, and otherwise stays put.
  claim match @activity {
    :approaching(goal) => goal.is_reached_at(@body.destination().spot())
    :retreating => @body.destination().spot() == flock.perch(@mind.name)
    :carrying(_) => @body.destination().spot() == flock.larder(@mind.name)
    :resting | :eating(_) | :burying(_) => @body.stays_put()
  }
  claim every pub method except [advance] { @spot() == old @spot() }
  // Only `approach` sets it going toward a place, and only `seize` fills its beak.
  claim every pub method except [approach] {
    @activity is not :approaching(_) or @activity == old @activity
  }
  claim every pub method except [seize] { @held() is none or @held() == old @held() }
  // Nothing that it does or sees makes it hungrier.
  claim every pub method except [grow_hungrier] { @mind.hunger <= old @mind.hunger }
  // Witnessing is the only way to learn.
  claim every pub method except [witness] { @mind.memories == old @mind.memories }
  claim every pub method { @mind.day == old @mind.day }

pub Crow is Json

pub fn Crow.new(name: Name, hunger: Hunger) -> Crow { on_its_perch(Mind(name, hunger)) }

pub fn Crow.after_night(self, hunger: Hunger) -> Crow {
  proved require @mind.day != :friday

  on_its_perch(@mind.after_night(hunger))
}

fn on_its_perch(take thinker: Mind) -> Crow {
  Crow { body: Body(Point.at(flock.perch(thinker.name))), mind: thinker, activity: :resting }
}

pub fn Crow.name(self) -> Name { @mind.name }
pub fn Crow.spot(self) -> Spot { @body.position.spot() }
pub fn Crow.eye(self) -> Spot { @body.position.raised(eye_height).spot() }

pub fn Crow.held(self) -> Id? {
  match @activity {
    :eating(id) | :carrying(id) | :burying(id) => id
    else => none
  }
}

pub fn Crow.wanted(self) -> Id? {
  if @activity is :approaching(goal) { goal.peanut } else { none }
}

pub fn Crow.vantage(self) -> Vantage {
  Vantage { name: @name(), spot: @spot(), eye: @eye(), has_head_down: @activity is :burying(_) }
}

// A crow that's burying has its head down, and sees only what's right beside it.
pub fn Crow.can_see(self, spot: Spot) -> Bool {
  claim if result { sight.is_clear(@eye(), spot) }
  claim if @activity is :burying(_) {
    if result { @spot().distance(spot) < 115 }
  } else {
    result == sight.is_clear(@eye(), spot)
  }

  @vantage().can_see(spot)
}

pub fn Crow.would_startle_at(self, spot: Spot) -> Bool { @vantage().would_startle_at(spot) }

// Returns what the crow learned from that vantage, or none if it couldn't see. The vantage is its
// own, or for a landing after the player has gone indoors, the one that it would have had.
pub fn Crow.witness(edit self, event: Event, from: Vantage) -> Lesson? {
  claim @name() == old @name() and @held() == old @held()
  claim (result is none) == not from.can_see(event.spot)
  claim if not sight.is_clear(from.eye, event.spot) { identical(self, old self) }
  claim if result is some(lesson) {
    @mind.memories
      == old @mind.memories + [mind.Memory { lesson, spot: event.spot, day: @mind.day }]
  } else {
    identical(self, old self)
  }

  // A close landing startles it, and it gives up any approach.
  claim if event.what is :landing(_) {
    (result == Lesson.own_startle) == from.would_startle_at(event.spot)
  }

  claim if event.what is :meal(eater) and result is some(lesson) {
    lesson == (if eater == from.name { Lesson.own_meal } else { Lesson.others_meal })
  }

  claim if event.what is :snatch(taker) and result is some(lesson) {
    lesson == (if taker == from.name { Lesson.own_snatch } else { Lesson.others_snatch })
  }

  claim if result == Lesson.own_startle { @activity is :retreating | :carrying(_) }

  // Any other landing worries it if it can see a crow take fright, and otherwise builds its trust.
  claim if event.what is :landing(frights) and result is some(lesson) and lesson != :own_startle {
    sees_fright = any fright in frights { from.can_see(fright.spot) }
    lesson == (if sees_fright { Lesson.others_startle } else { Lesson.gentle_landing })
  }

  // A safe meal makes its spot less frightening to whoever watches, and so does a gentle landing.
  claim if result is some(lesson) and (event.what is not :landing(_) or lesson == :gentle_landing) {
    @mind.fear(event.spot) < old @mind.fear(event.spot) or @mind.fear(event.spot) == 0
  }

  if not from.can_see(event.spot) { return none }
  lesson = from.lesson_from(event)
  var wiser = copy @mind
  wiser.learn(lesson, event.spot)
  loses_nerve = @activity is :approaching(goal) and not @has_nerve_for(goal, wiser)
  if lesson == :own_startle or loses_nerve { @flee() }
  if event.what is :landing(_) { @idle_seconds = 0.0 }
  @mind = wiser
  lesson
}

// Whether, in that frame of mind, it dares the goal and any halt that it has yet to reach.
fn Crow.has_nerve_for(self, goal: Goal, thinker: Mind) -> Bool {
  end = @body.destination().spot()
  thinker.dares(goal.spot) and @body.moves.all(move => {
    move.gait == :standing or move.to.spot() == end or thinker.dares(move.to.spot())
  })
}

// Sets off for the goal by way of `halt`, where it stops to look things over. If it doesn't dare
// the halt, it looks from where it is. Returns false if it doesn't dare the goal, or has its beak
// full.
pub fn Crow.approach(edit self, goal: Goal, halt: Spot) -> Bool {
  claim result == (old @mind.hunger > old @mind.fear(goal.spot) and old @held() is none)
  claim if result { @activity == :approaching(goal) } else { identical(self, old self) }

  if @held() is not none or not @mind.dares(goal.spot) { return false }
  @body.stop()
  if @mind.dares(halt) { @body.go_to(Point.at(halt)) }
  if goal.peanut is not none {
    @body.wait(if @mind.is_at_ease(goal.spot) { 0.25 } else { 1.1 })
    stand_off = if halt.x < goal.spot.x { -beak_length } else { beak_length }
    @body.go_to(Point.at(Spot { ..goal.spot, x: goal.spot.x + stand_off }))
  } else if halt != goal.spot {
    @body.go_to(Point.at(goal.spot))
  }

  @activity = :approaching(goal)
  true
}

// Makes for cover, and takes along anything that's in its beak.
pub fn Crow.flee(edit self) {
  held = @held()
  @body.stop()
  if held is some(id) {
    @body.fly_to(Point.at(flock.larder(@mind.name)))
    @activity = :carrying(id)
  } else {
    @body.fly_to(Point.at(flock.perch(@mind.name)))
    @activity = :retreating
  }
}

pub fn Crow.rest(edit self, seconds: F64) {
  @activity = :resting
  @body.stop()
  @body.face(F64(@mind.interest().x))
  @body.wait(seconds)
}

// A crow that's at ease eats where it stands, and a nervous one carries the peanut off.
pub fn Crow.seize(edit self, id: Id, spot: Spot) {
  proved require @activity == :approaching(Goal { spot, peanut: id }) and @body.is_done()
  claim (@activity == :eating(id)) == (old self).mind.is_at_ease(spot) and @held() == id

  @activity = :eating(id)
  @body.stop()
  if @mind.is_at_ease(spot) { return @body.wait(seconds_to_eat) }

  // Having come all the way to the railing, even a nervous crow stops to look the thrower over.
  if spot.is_on_railing() { @body.wait(seconds_to_stare) }
  @body.fly_to(Point.at(flock.larder(@mind.name)))
  @activity = :carrying(id)
}

pub fn Crow.swallow(edit self) {
  proved require @activity is :eating(_)

  @activity = :resting
  @mind.eat()
}

pub fn Crow.start_burying(edit self, id: Id) {
  proved require @activity == :carrying(id) and @body.is_done()
  claim @spot() == flock.larder(@name())

  @activity = :burying(id)
  @body.wait(seconds_to_bury)
}

// Its peanut has been buried.
pub fn Crow.empty_beak(edit self) {
  proved require @held() is not none

  @body.stop()
  @activity = :resting
}

pub fn Crow.grow_hungrier(edit self) { @mind.grow_hungrier() }

pub fn Crow.count_peek(edit self) {
  @idle_seconds = 0.0
  @peeks += 1
}

pub fn Crow.advance(edit self, seconds: F64) {
  claim if @activity is :resting | :eating(_) | :burying(_) { @spot() == old @spot() }

  @body.advance(seconds)
  @idle_seconds += seconds
}
