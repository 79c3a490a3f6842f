// One evening, from a full bag until dusk, with what the week's earlier ones have left behind.
//
// This file has its state, the rules that it always keeps, its start and a toss. Each other job is
// in a part. They're parts, and not modules, so that the claims on every method cover them too.
import json { Json }
import random { Rng }
import ./crow { Crow, Event, Fright, Goal, Happening, Vantage }
import ./days { Day }
import ./flight { Flight }
import ./flock { Name }
import ./habits
import ./history { Occasion }
import ./mind { Lesson }
import ./peanuts { Id, Peanuts }
import ./toss { Toss }
import ./week { Outcome }
import ./yard { Spot }

part evening/time, evening/turns, evening/lessons, evening/dusk, evening/indoors
part evening/night, evening/vetting

// A crow that couldn't see has no lesson.
pub data Reaction { name: Name, lesson: Lesson?, frights_seen: List<Name> = [] }

pub type News =
  | bounced(Spot)
  | happened(Event, List<Reaction>)
  | beaten(loser: Name, winner: Name)
  | buried(Name)
  | first_visit(Name)
  | low_sun
  | dusk

pub type Evening {
  pub readonly day: Day = :monday,
  pub readonly daylight: F64? = none,  // The seconds until sunset, if the day has a limit.
  pub readonly crows: List<Crow>,
  pub readonly peanuts: Peanuts = Peanuts(),
  pub readonly flight: Flight? = none,
  pub readonly visitors: List<Name> = [],  // The crows that have come to the railing, in order.
  pub readonly is_over: Bool = false,
  pub readonly has_gone_indoors: Bool = false,  // Whether it was the player who ended it.
  pub readonly earlier: List<Outcome> = [],     // The week's finished evenings, from Monday.
  seconds_since_hunger: F64 = 0.0,
  quiet_seconds: F64 = 0.0,
  spare_seconds: F64 = 0.0,  // Time that has passed, but doesn't yet make a falling step.
  news: List<News> = [],
  rng: Rng,
  history: List<Occasion> = [],  // The whole week's. Only `teach_from_vantages` adds to this.
}
  claim @crows.size == Name.all.size and every i, crow in @crows { Int(crow.name()) == i }
  claim every crow in @crows { crow.mind.day == @day }
  // A peanut in a crow's beak is that crow's, so it's in no other beak and not on the ground.
  claim every crow in @crows {
    if crow.held() is some(id) { @peanuts.fates[id] == :carried(crow.name()) }
  }
  // No peanut goes astray. One that's carried is in that crow's beak, and one that's in the air is
  // the one that's being followed to the ground.
  claim every id, fate in @peanuts.fates {
    if fate is :carried(name) { @crows[Int(name)].held() == id }
  }
  claim every id, fate in @peanuts.fates { (fate is :in_air) == (@flight?.id == id) }
  // All evening, a peanut only goes forward, and none leaves the bag unless it's tossed.
  claim every method {
    every id, was in old @peanuts.fates { peanuts.can_lead_to(was, @peanuts.fates[id]) }
  }
  claim every method except [toss] {
    every id, was in old @peanuts.fates {
      if was is :in_bag { @peanuts.fates[id] is :in_bag }
    }
  }
  // A crow that's after a peanut is making for where that lies, unless another has got there first.
  claim every crow in @crows {
    if crow.activity is :approaching(Goal { spot, peanut: some(id) }) {
      @peanuts.fates[id] == :lying(spot) or @peanuts.fates[id].owner() is not none
    }
  }
  // A peanut is only ever taken by a crow that has dared to come for it, and has got there.
  // `advance` is left out, since it makes many steps, and a crow can set off and arrive in those.
  claim every method except [advance] { takes_fairly(old self, self) }
  // A crow only sets off for a peanut by way of `decide`.
  claim every method except [advance, step, carry_on, decide] {
    every i, was in old @crows { keeps_to(was, @crows[i]) }
  }
  // A crow only moves as time passes, which on going indoors is just until a peanut has landed.
  claim every method except [advance, step, go_indoors, let_peanut_land] {
    every i, was in old @crows { @crows[i].spot() == was.spot() }
  }
  // Only time makes a crow hungrier, so nothing else can tip the balance against its fear that way.
  claim every method except [advance, step, grow_hungrier] {
    every i, was in old @crows { @crows[i].mind.hunger <= was.mind.hunger }
  }
  // A crow remembers just what it could see of the week's events, and those can't be rewritten.
  // The first claim is the second, in a form that can be tested as a kept evening is read.
  claim every i, crow in @crows { history.accounts_for(@history, i, crow.mind.memories) }
  claim every i, crow in @crows {
    crow.mind.memories == @history.flat_map(occasion => occasion.memories_for(i))
  }
  claim every method {
    old @history.size <= @history.size and identical(@history[..old @history.size], old @history)
  }
  // No memory is from a day that's yet to come, so each has faded by just the nights since.
  claim every occasion in @history { Int(occasion.day) <= Int(@day) }
  // No peanut is eaten without a meal for the flock to see, and there's no meal without a peanut.
  claim every method except [teach_where_they_stand, teach_from_vantages] {
    @peanuts.tally().eaten - meals_in(@history)
      == old @peanuts.tally().eaten - meals_in(old @history)
  }
  // A crow counts as a visitor once, and only as it stands on the railing.
  // allow(slow-guard): there are five names, so a reader meets a repeat by the sixth.
  claim every later in 0..@visitors.size {
    every earlier in 0..later { @visitors[earlier] != @visitors[later] }
  }
  claim every method except [advance] {
    every name in @visitors {
      (old @visitors).has(name) or @crows[Int(name)].spot().is_on_railing()
    }
  }
  // No night is skipped or repeated, and a finished evening's counts make thirty and never change.
  claim @earlier.size == Int(@day)
  claim every outcome in @earlier { outcome.tally.makes_thirty() }
  claim every method { @day == old @day and @earlier == old @earlier }
  claim every method {
    if old @is_over {
      @is_over and @peanuts == old @peanuts and @visitors == old @visitors
    }
  }
  // From sunset, nothing is tossed and no crow sets off for a peanut.
  claim every method {
    if (old self).has_sun_set() {
      @has_sun_set()
        and (every id, was in old @peanuts.fates {
          (was is :in_bag) == (@peanuts.fates[id] is :in_bag)
        })
        and every i, was in old @crows { keeps_to(was, @crows[i]) }
    }
  }
  // When the evening ends, each peanut is eaten, hidden or left lying, unless the sun set or the
  // player went indoors before it was tossed.
  claim if @is_over {
    every fate in @peanuts.fates {
      fate is :eaten(_) | :hidden(_, _) | :lying(_)
        or (fate is :in_bag and (@daylight == 0.0 or @has_gone_indoors))
    }
  }
  claim if @has_gone_indoors { @is_over }
  claim every method except [go_indoors] { @has_gone_indoors == old @has_gone_indoors }

// Reading an evening tests the claims above, and those of its crows and peanuts.
pub Evening is Json

spec fn takes_fairly(was: Evening, now: Evening) -> Bool {
  every id, fate in was.peanuts.fates {
    if fate.owner() is none and now.peanuts.fates[id].owner() is some(name) {
      taker = was.crows[Int(name)]
      fate is :lying(spot)
        and taker.activity == :approaching(Goal { spot, peanut: id })
        and taker.mind.hunger > taker.mind.fear(spot)
        and Goal { spot, peanut: id }.is_reached_at(now.crows[Int(name)].spot())
    }
  }
}

// Whether the crow is after the same peanut as it was, or none.
spec fn keeps_to(was: Crow, now: Crow) -> Bool {
  now.wanted() is none or now.activity == was.activity
}

spec fn meals_in(occasions: [Occasion]) -> Int {
  occasions.count(occasion => occasion.event.what is :meal(_))
}

pub fn Evening.new(seed: Int) -> Evening {
  claim result.day == :monday and result.peanuts.left() == 30 and result.history.is_empty()

  var rng = random.new(seed)
  var crows = Name.all.map(name => Crow(name, first_hunger(edit rng)))
  settle_in(edit crows, edit rng)
  Evening { crows, rng }
}

fn first_hunger(edit rng: Rng) -> Int { rng.between(35, 50) }

fn settle_in(edit crows: List<Crow>, edit rng: Rng) {
  for edit crow in crows { crow.rest(1.5 + rng.float()) }
}

pub fn Evening.outcome(self) -> Outcome { Outcome { tally: @peanuts.tally(), visitors: @visitors } }

pub fn Evening.crow(self, name: Name) -> read Crow { @crows[Int(name)] }

pub fn Evening.has_sun_set(self) -> Bool { @daylight == 0.0 }

pub fn Evening.is_in_play(self) -> Bool { not @is_over and not @has_sun_set() }

pub fn Evening.has_tosses_left(self) -> Bool { @peanuts.left() > 0 and @is_in_play() }

// Whether a peanut has been tossed, and is yet to land.
fn Evening.is_peanut_falling(self) -> Bool {
  // Other claims lean on this function, so it has its own.
  claim result == (@flight is some(flight) and flight.bounces_made == 0)

  @flight?.bounces_made == 0
}

pub fn Evening.can_toss(self) -> Bool { @flight is none and @has_tosses_left() }

// Returns false if the bag is empty, the sun has set, the player has gone indoors, or the last
// peanut is still moving.
pub fn Evening.toss(edit self, aim: Spot) -> Bool {
  spec is_too_late = (old self).has_sun_set() or old @has_gone_indoors
  claim result == (old @flight is none and old @peanuts.left() > 0 and not is_too_late)
  claim if result { @peanuts.left() == old @peanuts.left() - 1 } else { identical(self, old self) }

  if not @can_toss() { return false }
  id = @peanuts.toss() else return false
  @flight = Flight { id, toss: Toss.thrown(aim, @day, edit @rng) }
  true
}
