// Hunger, fear and memory. Hunger and fear are on one scale, so that they can be weighed against
// each other.
import json { Json }
import ./days { Day }
import ./flock { Name }
import ./plot { Plot }
import ./yard { Spot }

pub const starving = 100

pub type Hunger = Int where 0 <= it <= starving

const meal_size = 30
const first_interest = Spot { x: 0, y: 780 }

// A crow has to be hungrier than it's afraid by this much to eat in the open.
pub const ease_margin = 12

// How a lesson changes fear: most at the spot where it was learned, less and less out to its reach,
// and a little everywhere, which is the crow's opinion of the thrower.
pub table Lesson | at_spot: Int | reach: Int | everywhere: Int {
  gentle_landing | 0            | 1          | -1
  own_startle    | 30           | 300        | 3
  others_startle | 10           | 300        | 1
  own_meal       | -36          | 420        | 0
  others_meal    | -22          | 420        | 0
  own_snatch     | -18          | 420        | 0
  others_snatch  | -12          | 420        | 0
}

pub data Memory { lesson: Lesson, spot: Spot, day: Day = :monday }

// Fear is added up in this many parts to the point, which four nights can quarter with none over.
const parts = 256

table parts_left_after(nights: Int) -> Int {
  1    => 64
  2    => 16
  3    => 4
  4    => 1
  else => parts
}

// How many parts each point of the memory counts for on that day. Crows hold grudges.
fn Memory.strength(self, today: Day) -> Int {
  claim 1 <= result <= parts

  if @is_fright() { parts } else { parts_left_after(Int(today) - Int(@day)) }
}

fn Memory.is_fright(self) -> Bool { @lesson is :own_startle | :others_startle }

fn Memory.is_of_landing(self) -> Bool {
  @lesson is :gentle_landing | :own_startle | :others_startle
}

fn Memory.fear_at(self, place: Spot) -> Int {
  claim -starving <= result <= starving

  whole = @lesson.reach * @lesson.reach
  nearness = max(0, whole - @spot.squared_distance(place))
  @lesson.everywhere + @lesson.at_spot * nearness / whole
}

// What it adds to the fear of a place on that day, in parts.
pub fn Memory.dread_at(self, place: Spot, today: Day) -> Int {
  claim -starving * parts <= result <= starving * parts

  @fear_at(place) * @strength(today)
}

// A fright counts least where it's farthest off, and a comfort counts most where it's nearest.
fn Memory.least_dread(self, area: Plot, today: Day) -> Int {
  if @lesson == :gentle_landing { return @lesson.everywhere * @strength(today) }
  @dread_at(if @is_fright() { area.farthest_from(@spot) } else { area.nearest_to(@spot) }, today)
}

// Only the total is rounded.
pub fn fear_from(dread: Int) -> Int { max(0, (dread + parts / 2) / parts) }

// What a crow has against a place before it has learned anything.
pub data Worries { open_ground: Int, scarecrow: Int, thrower: Int }

pub fn Worries.total(self) -> Int { @open_ground + @scarecrow + @thrower }

pub fn worries_at(name: Name, day: Day, place: Spot) -> Worries {
  weigh(
    name,
    place.distance_to_cover(),
    place.distance(day.scarecrow),
    place.distance(yard.thrower),
  )
}

fn least_worries(name: Name, day: Day, area: Plot) -> Worries {
  weigh(
    name,
    area.distance_to_cover(),
    area.farthest_from(day.scarecrow).distance(day.scarecrow),
    area.farthest_from(yard.thrower).distance(yard.thrower),
  )
}

proof fn worries_no_less(name: Name, day: Day, area: Plot, place: Spot) {
  require area.has(place)
  claim least_worries(name, day, area).open_ground <= worries_at(name, day, place).open_ground
  claim least_worries(name, day, area).scarecrow <= worries_at(name, day, place).scarecrow
  claim least_worries(name, day, area).thrower <= worries_at(name, day, place).thrower

  plot.is_as_near_cover(area, place)
  plot.lies_between(area, place, day.scarecrow)
  plot.lies_between(area, place, yard.thrower)
}

fn weigh(name: Name, to_cover: Int, to_scarecrow: Int, to_thrower: Int) -> Worries {
  Worries {
    open_ground: min(to_cover, 500) * name.open_ground / 1600,
    scarecrow: max(0, 400 - to_scarecrow) * name.scarecrow / 400,
    thrower: max(0, 1250 - to_thrower) * name.thrower / 640,
  }
}

// Moving away from cover, or toward the scarecrow or the thrower, never puts a crow more at ease.
pub proof fn each_distance_counts(
  name: Name,
  cover: Size,
  scarecrow: Size,
  thrower: Size,
  more: u16,
) {
  spec worry = weigh(name, cover, scarecrow, thrower).total()
  claim weigh(name, cover + more, scarecrow, thrower).total() >= worry
  claim weigh(name, cover, scarecrow + more, thrower).total() <= worry
  claim weigh(name, cover, scarecrow, thrower + more).total() <= worry
}

pub type Mind {
  pub readonly name: Name,
  pub readonly hunger: Hunger,
  pub readonly memories: List<Memory> = [],
  pub readonly day: Day = :monday,
}

pub Mind is Json

pub fn Mind.new(name: Name, hunger: Hunger, day: Day = :monday) -> Mind {
  Mind { name, hunger, day }
}

pub fn Mind.fear(self, place: Spot) -> Int {
  claim never panics

  fear_from(@dread(place))
}

// Its fear in parts, which is below 0 where it has trust to spare.
pub fn Mind.dread(self, place: Spot) -> Int {
  worries_at(@name, @day, place).total() * parts
    + @memories.sum(memory => memory.dread_at(place, @day))
}

// The crow fears every spot in the plot at least this much.
pub fn Mind.least_fear(self, area: Plot) -> Int {
  claim every place: Spot {
    if area.has(place) { result <= @fear(place) }
  } by {
    prove every memory in @memories {
      memory.least_dread(area, @day) <= memory.dread_at(place, @day)
    } by {
      plot.lies_between(area, place, memory.spot)
    }

    worries_no_less(@name, @day, area, place)
  }

  inborn = least_worries(@name, @day, area).total() * parts
  fear_from(inborn + @memories.sum(memory => memory.least_dread(area, @day)))
}

pub fn Mind.dares(self, place: Spot) -> Bool { @hunger > @fear(place) }

pub fn Mind.is_at_ease(self, place: Spot) -> Bool { @hunger > @fear(place) + ease_margin }

pub fn Mind.recalls_fright_near(self, place: Spot) -> Bool {
  @memories.any(memory => {
    memory.is_fright() and memory.spot.distance(place) < memory.lesson.reach
  })
}

// Where it expects a peanut, which is at the latest landing that it saw this evening.
pub fn Mind.interest(self) -> Spot {
  @memories.last_where(memory => memory.day == @day and memory.is_of_landing())?.spot
    else first_interest
}

pub fn Mind.learn(edit self, lesson: Lesson, spot: Spot) {
  claim @memories == old @memories + [Memory { lesson, spot, day: @day }]

  // A startle makes its spot more frightening, if there's any fear there at all.
  claim if lesson is :own_startle | :others_startle {
    @fear(spot) > old @fear(spot) or @fear(spot) == 0
  } else {
    // Every other lesson makes its spot less frightening, and nowhere more so.
    (@fear(spot) < old @fear(spot) or old @fear(spot) == 0)
      and every place: Spot { @fear(place) <= (old self).fear(place) }
  }

  @memories.push(Memory { lesson, spot, day: @day })
}

pub fn Mind.grow_hungrier(edit self) { @hunger = min(@hunger + 1, starving) }

pub fn Mind.eat(edit self) { @hunger = max(@hunger - meal_size, 0) }

// The crow as it wakes the next day. Its memories are the same, and it's their age that fades them.
pub fn Mind.after_night(self, hunger: Hunger) -> Mind {
  proved require @day != :friday
  claim result.name == @name and result.hunger == hunger and result.day == @day.next()
  claim result.memories == @memories

  Mind { ..self, hunger, day: @day.next() else panic("the week is over") }
}

// A memory counts in full on its own day. After that, a night leaves a fright as it was, and
// exactly a quarter of anything else. So it never strengthens a memory, nor turns a comfort into a
// fright.
pub proof fn nights_fade(memory: Memory, place: Spot, today: Day, tomorrow: Day) {
  spec was = memory.dread_at(place, today)
  spec now = memory.dread_at(place, tomorrow)

  require Int(memory.day) <= Int(today) and Int(tomorrow) == Int(today) + 1

  claim memory.dread_at(place, memory.day) == memory.fear_at(place) * 256
  claim if memory.lesson is :own_startle | :others_startle { now == was } else { now * 4 == was }
  claim 0 <= now <= was or was <= now <= 0
}
