// One evening, from a full bag until dusk, with what the week's earlier ones have left behind.
import json { Json }
import random { Rng }
import ./crow { Crow, Event, Fright, Goal, Happening, Vantage }
import ./days { Day }
import ./flight { Flight }
import ./flock { Name }
import ./habits
import ./history { Scene }
import ./mind { Lesson }
import ./peanuts { Id, Peanuts }
import ./toss { Toss }
import ./week { Outcome }
import ./yard { Spot }

const longest_step = 0.05

// Until a peanut lands, time passes in steps of just this length. So where the crows are when it
// comes down doesn't depend on the frame rate, and can be worked out ahead.
const falling_step = 1.0 / 120.0

const seconds_per_hunger = 0.8
const overnight_meal_size = 10  // For each peanut that a crow has hidden.

// Once the bag is empty, the evening ends after this long without a peanut being touched. It's the
// longer time while some crow could still get hungry enough for one that's lying out.
const seconds_with_hope = 60.0
const seconds_without_hope = 3.0

// The player is warned with this much daylight left.
const warning_seconds = 30.0

// A crow that couldn't see has no lesson.
pub data Reaction { name: Name, lesson: Lesson?, frights_seen: List<Name> = [] }

pub type News =
  | bounced(Spot)
  | happened(Event, List<Reaction>)
  | beaten(loser: Name, winner: Name)
  | buried(Name)
  | first_visit(Name)
  | low_sun
  | dusk

pub type Evening {
  pub readonly day: Day = :monday,
  pub readonly daylight: F64? = none,  // The seconds until sunset, if the day has a limit.
  pub readonly crows: List<Crow>,
  pub readonly peanuts: Peanuts = Peanuts(),
  pub readonly flight: Flight? = none,
  pub readonly visitors: List<Name> = [],  // The crows that have come to the railing, in order.
  pub readonly is_over: Bool = false,
  pub readonly has_gone_indoors: Bool = false,  // Whether it was the player who ended it.
  pub readonly earlier: List<Outcome> = [],     // The week's finished evenings, from Monday.
  seconds_since_hunger: F64 = 0.0,
  quiet_seconds: F64 = 0.0,
  spare_seconds: F64 = 0.0,  // Time that has passed, but doesn't yet make a falling step.
  news: List<News> = [],
  rng: Rng,
  history: List<Scene> = [],  // The whole week's. Only `teach` adds to this.
}
  claim @crows.size == Name.all.size and every i, crow in @crows { Int(crow.name()) == i }
  claim every crow in @crows { crow.mind.day == @day }
  // A peanut in a crow's beak is that crow's, so it's in no other beak and not on the ground.
  claim every crow in @crows {
    if crow.held() is some(id) { @peanuts.fates[id] == :carried(crow.name()) }
  }
  // No peanut goes astray. One that's carried is in that crow's beak, and one that's in the air is
  // the one that's being followed to the ground.
  claim every id, fate in @peanuts.fates {
    if fate is :carried(name) { @crows[Int(name)].held() == id }
  }
  claim every id, fate in @peanuts.fates { (fate is :in_air) == (@flight?.id == id) }
  // All evening, a peanut only goes forward, and none leaves the bag unless it's tossed.
  claim every method {
    every id, was in old @peanuts.fates { peanuts.can_lead_to(was, @peanuts.fates[id]) }
  }
  claim every method except [toss] {
    every id, was in old @peanuts.fates {
      if was is :in_bag { @peanuts.fates[id] is :in_bag }
    }
  }
  // A crow that's after a peanut is making for where that lies, unless another has got there first.
  claim every crow in @crows {
    if crow.activity is :approaching(Goal { spot, peanut: some(id) }) {
      @peanuts.fates[id] == :lying(spot) or @peanuts.fates[id].owner() is not none
    }
  }
  // A peanut is only ever taken by a crow that has dared to come for it, and has got there.
  // `advance` is left out, since it makes many steps, and a crow can set off and arrive in those.
  claim every method except [advance] { takes_fairly(old self, self) }
  // A crow only sets off for a peanut by way of `decide`.
  claim every method except [advance, step, carry_on, decide] {
    every i, was in old @crows { keeps_to(was, @crows[i]) }
  }
  // A crow only moves as time passes, which on going indoors is just until a peanut has landed.
  claim every method except [advance, step, go_indoors, let_peanut_land] {
    every i, was in old @crows { @crows[i].spot() == was.spot() }
  }
  // Only time makes a crow hungrier, so nothing else can tip the balance against its fear that way.
  claim every method except [advance, step, grow_hungrier] {
    every i, was in old @crows { @crows[i].mind.hunger <= was.mind.hunger }
  }
  // A crow remembers just what it could see of the week's events, and those can't be rewritten.
  // The first claim is the second, in a form that can be tested as a kept evening is read.
  claim every i, crow in @crows { history.accounts_for(@history, i, crow.mind.memories) }
  claim every i, crow in @crows {
    crow.mind.memories == @history.flat_map(scene => scene.memories_for(i))
  }
  claim every method {
    old @history.size <= @history.size and identical(@history[..old @history.size], old @history)
  }
  // No memory is from a day that's yet to come, so each has faded by just the nights since.
  claim every scene in @history { Int(scene.day) <= Int(@day) }
  // No peanut is eaten without a meal for the flock to see, and there's no meal without a peanut.
  claim every method except [announce, teach] {
    @peanuts.tally().eaten - meals_in(@history)
      == old @peanuts.tally().eaten - meals_in(old @history)
  }
  // A crow counts as a visitor once, and only as it stands on the railing.
  // allow(slow-guard): there are five names, so a reader meets a repeat by the sixth.
  claim every later in 0..@visitors.size {
    every earlier in 0..later { @visitors[earlier] != @visitors[later] }
  }
  claim every method except [advance] {
    every name in @visitors {
      (old @visitors).has(name) or @crows[Int(name)].spot().is_on_railing()
    }
  }
  // No night is skipped or repeated, and a finished evening's counts make thirty and never change.
  claim @earlier.size == Int(@day)
  claim every outcome in @earlier { outcome.tally.makes_thirty() }
  claim every method { @day == old @day and @earlier == old @earlier }
  claim every method {
    if old @is_over {
      @is_over and @peanuts == old @peanuts and @visitors == old @visitors
    }
  }
  // From sunset, nothing is tossed and no crow sets off for a peanut.
  claim every method {
    if (old self).has_sun_set() {
      @has_sun_set()
        and (every id, was in old @peanuts.fates {
          (was is :in_bag) == (@peanuts.fates[id] is :in_bag)
        })
        and every i, was in old @crows { keeps_to(was, @crows[i]) }
    }
  }
  // When the evening ends, each peanut is eaten, hidden or left lying, unless the sun set or the
  // player went indoors before it was tossed.
  claim if @is_over {
    every fate in @peanuts.fates {
      fate is :eaten(_) | :hidden(_, _) | :lying(_)
        or (fate is :in_bag and (@daylight == 0.0 or @has_gone_indoors))
    }
  }
  claim if @has_gone_indoors { @is_over }
  claim every method except [go_indoors] { @has_gone_indoors == old @has_gone_indoors }

// Reading an evening tests the claims above, and those of its crows and peanuts.
pub Evening is Json

spec fn takes_fairly(was: Evening, now: Evening) -> Bool {
  every id, fate in was.peanuts.fates {
    if fate.owner() is none and now.peanuts.fates[id].owner() is some(name) {
      taker = was.crows[Int(name)]
      fate is :lying(spot)
        and taker.activity == :approaching(Goal { spot, peanut: id })
        and taker.mind.hunger > taker.mind.fear(spot)
        and Goal { spot, peanut: id }.is_reached_at(now.crows[Int(name)].spot())
    }
  }
}

// Whether the crow is after the same peanut as it was, or none.
spec fn keeps_to(was: Crow, now: Crow) -> Bool {
  now.wanted() is none or now.activity == was.activity
}

spec fn meals_in(scenes: [Scene]) -> Int { scenes.count(scene => scene.event.what is :meal(_)) }

pub fn Evening.new(seed: Int) -> Evening {
  claim result.day == :monday and result.peanuts.left() == 30 and result.history.is_empty()

  var rng = random.new(seed)
  var crows = Name.all.map(name => Crow(name, first_hunger(edit rng)))
  settle_in(edit crows, edit rng)
  Evening { crows, rng }
}

fn first_hunger(edit rng: Rng) -> Int { rng.between(35, 50) }

fn settle_in(edit crows: List<Crow>, edit rng: Rng) {
  for edit crow in crows { crow.rest(1.5 + rng.float()) }
}

// The evening after this one. There's none until this one is over, or after Friday.
pub fn Evening.tomorrow(self) -> Evening? {
  claim (result is none) == (not @is_over or @day == :friday)
  claim if result is some(next) {
    Int(next.day) == Int(@day) + 1
      and next.earlier == @earlier + [@outcome()]
      and next.peanuts.left() == 30
      and next.visitors.is_empty()
      and not next.is_over
      and not next.has_sun_set()
  }

  // A night adds no memory, takes none away, and passes none to another crow.
  claim if result is some(next) {
    every i, was in @crows { next.crows[i].mind.memories == was.mind.memories }
  }

  claim if result is some(next) {
    every crow in next.crows {
      spec hidden = @peanuts.fates.count(fate => fate is :hidden(owner, _) and owner == crow.name())
      crow.spot() == flock.perch(crow.name())
        and max(0, 35 - 10 * hidden) <= crow.mind.hunger <= max(0, 50 - 10 * hidden)
    }
  }

  if not @is_over { return none }
  day = try @day.next()
  var rng = copy @rng, crows = List<Crow>()
  for crow in @crows {
    eaten = overnight_meal_size * @peanuts.hidden_by(crow.name())
    crows.push(crow.after_night(max(0, first_hunger(edit rng) - eaten)))
  }

  settle_in(edit crows, edit rng)
  Evening {
    day,
    daylight: day.daylight,
    crows,
    earlier: @earlier + [@outcome()],
    rng,
    history: @history,
  }
}

pub fn Evening.outcome(self) -> Outcome { Outcome { tally: @peanuts.tally(), visitors: @visitors } }

// What play keeps true besides the claims above, for vetting an evening that has been read.
pub fn Evening.is_sound(self) -> Bool {
  if @flight is some(flight) and not flight.is_sound() { return false }
  is_timely = match (@daylight, @day.daylight) {
    (some(left), some(whole)) => 0.0 <= left <= whole
    (left, whole) => left == whole
  }

  is_timely
    and 0.0 <= @seconds_since_hunger < seconds_per_hunger
    and @quiet_seconds >= 0.0
    and 0.0 <= @spare_seconds < falling_step
    and @news.is_empty()
    and @crows.all(crow => crow.body.is_sound() and crow.idle_seconds >= 0.0)
    and @peanuts.fates.all(fate => fate.is_sound())
    and @visitors.all(name => @peanuts.fates.any(fate => fate.owner() == name))
    and @earlier.all(outcome => outcome.is_sound())
    and @has_whole_history()
}

// Whether there's a landing for each peanut that has come down, and a meal for each that's eaten,
// on its own day.
fn Evening.has_whole_history(self) -> Bool {
  days = @history.map(scene => Int(scene.day))
  if days != days.sorted() { return false }
  for i, outcome in @earlier {
    happenings = @happenings_on(Day.all[i])
    if happenings.count(what => what is :landing(_)) != peanuts.bag_size - outcome.tally.in_bag
        or happenings.count(what => what is :meal(_)) != outcome.tally.eaten {
      return false
    }
  }

  tonight = @happenings_on(@day)
  landed = @peanuts.tossed() - (if @is_peanut_falling() { 1 } else { 0 })
  tonight.count(what => what is :landing(_)) == landed and Name.all.all(name => {
    tonight.count(what => what == :meal(name)) == @peanuts.fates.count(fate => fate == :eaten(name))
  })
}

fn Evening.happenings_on(self, day: Day) -> List<Happening> {
  @history.filter(scene => scene.day == day).map(scene => scene.event.what)
}

pub fn Evening.crow(self, name: Name) -> read Crow { @crows[Int(name)] }

pub fn Evening.has_sun_set(self) -> Bool { @daylight == 0.0 }

pub fn Evening.is_sun_low(self) -> Bool { @daylight is some(left) and left <= warning_seconds }

pub fn Evening.is_in_play(self) -> Bool { not @is_over and not @has_sun_set() }

pub fn Evening.has_tosses_left(self) -> Bool { @peanuts.left() > 0 and @is_in_play() }

// Whether a peanut has been tossed, and is yet to land.
fn Evening.is_peanut_falling(self) -> Bool { @flight?.bounces_made == 0 }

pub fn Evening.can_toss(self) -> Bool { @flight is none and @has_tosses_left() }

// Returns false if the bag is empty, the sun has set, the player has gone indoors, or the last
// peanut is still moving.
pub fn Evening.toss(edit self, aim: Spot) -> Bool {
  spec is_too_late = (old self).has_sun_set() or old @has_gone_indoors
  claim result == (old @flight is none and old @peanuts.left() > 0 and not is_too_late)
  claim if result { @peanuts.left() == old @peanuts.left() - 1 } else { identical(self, old self) }

  if not @can_toss() { return false }
  id = @peanuts.toss() else return false
  @flight = Flight { id, toss: Toss.thrown(aim, @day, edit @rng) }
  true
}

// Ends the evening there and then, and returns what happened. It does nothing from sunset, or if
// the evening is over already.
pub fn Evening.go_indoors(edit self) -> List<News> {
  spec is_too_late = old @is_over or old @daylight == 0.0
  claim if is_too_late { identical(self, old self) } else { @is_over }
  claim takes_nothing(old self, self)
  claim is_too_late or every crow in @crows { crow.activity is :retreating }

  // Only a peanut that's yet to land can move a crow, and only that or a meal can teach it.
  spec has_landed = old @flight?.bounces_made != 0
  claim if has_landed {
    every i, was in old @crows { @crows[i].spot() == was.spot() }
  }

  claim if has_landed and (every was in old @crows { was.activity is not :eating(_) }) {
    every i, was in old @crows { @crows[i].mind.memories == was.mind.memories }
  }

  if not @is_in_play() { return [] }
  @let_peanut_land()
  @stop_peanut()

  // Meals come first, so that a crow with its head down misses them as it would have.
  @finish_meals()
  @hide_held_peanuts()
  (@is_over, @has_gone_indoors) = (true, true)
  @send_to_roost()
  replace(edit @news, [])
}

// Whether nobody has made a visit or picked up a peanut, and the bag is as it was.
spec fn takes_nothing(was: Evening, now: Evening) -> Bool {
  now.visitors == was.visitors and every id, fate in was.peanuts.fates {
    match fate {
      :in_air => now.peanuts.fates[id] is :in_air | :lying(_)
      :carried(name) => now.peanuts.fates[id].owner() == name
      else => now.peanuts.fates[id] == fate
    }
  }
}

// Until the peanut lands, the crows go on with what they'd begun, short of taking another. But each
// takes the landing from where it would have been if the player had stayed out.
fn Evening.let_peanut_land(edit self) {
  proved require not @is_over
  claim not @is_over and takes_nothing(old self, self)
  claim if old @flight?.bounces_made != 0 { identical(@crows, old @crows) }

  if not @is_peanut_falling() { return }
  watchers = @foresee_watchers()
  while @is_peanut_falling() {
    for edit crow in @crows { crow.advance(falling_step) }
    if @move_peanut(falling_step) is some(spot) {
      @teach(Event { what: :landing(frights_among(watchers, spot)), spot }, watchers)
    }

    @carry_on_with_held_peanuts()
  }
}

// The flock as it will stand when the falling peanut lands, if the evening goes on.
fn Evening.foresee_watchers(self) -> List<Vantage> {
  var later = copy self
  while later.is_peanut_falling() { later.step(falling_step) }
  later.history.last_where(scene => scene.event.what is :landing(_))?.crows
    else panic("the landing isn't on record")
}

fn Evening.carry_on_with_held_peanuts(edit self) {
  proved require not @is_over
  claim not @is_over and takes_nothing(old self, self)

  for i in 0..@crows.size {
    if @crows[i].held() is not none and @crows[i].body.is_done() { @carry_on(i) }
  }
}

fn Evening.stop_peanut(edit self) {
  proved require not @is_over
  claim not @is_over and @flight is none and takes_nothing(old self, self)
  claim identical(@crows, old @crows)

  flight = @flight else return
  @peanuts.come_to_rest(flight.id, flight.toss.rest())
  @flight = none
}

fn Evening.finish_meals(edit self) {
  proved require not @is_over and @flight is none
  claim not @is_over and @flight is none and takes_nothing(old self, self)
  claim (any was in old @crows { was.activity is :eating(_) }) or identical(self, old self)

  for i in 0..@crows.size {
    if @crows[i].activity is :eating(id) { @finish_meal(i, id) }
  }
}

fn Evening.hide_held_peanuts(edit self) {
  proved require not @is_over and @flight is none
  claim @flight is none and takes_nothing(old self, self)
  claim every i, crow in @crows {
    crow.held() is none and identical(crow.mind, (old @crows)[i].mind)
  }

  for i in 0..@crows.size {
    invariant not @is_over and @flight is none and takes_nothing(old self, self)
    invariant every done in 0..i { @crows[done].held() is none }

    id = @crows[i].held() else continue
    name = @crows[i].name()
    @peanuts.hide(id, name, flock.larder(name))
    @crows[i].empty_beak()
    @news.push(:buried(name))
  }
}

// Lets time pass, and returns what happened.
pub fn Evening.advance(edit self, seconds: F64) -> List<News> {
  // Nothing here goes round the methods whose claims cover taking a peanut and setting off for one.
  claim never uses Peanuts.pick_up except [Evening.step]
  claim never uses Crow.approach except [Evening.decide, Evening.move_along]

  // While the player is out, each crow learns from just where it is.
  claim never uses Evening.teach except [Evening.announce]

  @spare_seconds += seconds
  while @is_peanut_falling() and @spare_seconds >= falling_step {
    @spare_seconds -= falling_step
    @step(falling_step)
  }

  if not @is_peanut_falling() {
    left = replace(edit @spare_seconds, 0.0)
    steps = (left / longest_step).ceil().to_int_clamped(0, 10_000)
    for _ in 0..steps { @step(left / F64(steps)) }
  }

  replace(edit @news, [])
}

fn Evening.step(edit self, seconds: F64) {
  for edit crow in @crows { crow.advance(seconds) }
  if @is_over { return }
  @lower_sun(seconds)
  @grow_hungrier(seconds)
  if @move_peanut(seconds) is some(spot) { @land(spot) }
  for i in 0..@crows.size {
    invariant takes_fairly(old self, self)

    // The crows that are yet to have their turn haven't set off for any new peanut.
    invariant every later in i..@crows.size { keeps_to((old @crows)[later], @crows[later]) }

    if @crows[i].body.is_done() { @carry_on(i) }
  }

  @watch_for_dusk(seconds)
}

fn Evening.lower_sun(edit self, seconds: F64) {
  left = @daylight else return
  if @has_sun_set() { return }
  was_low = @is_sun_low()
  @daylight = max(0.0, left - seconds)
  if @is_sun_low() and not was_low { @news.push(:low_sun) }
}

fn Evening.grow_hungrier(edit self, seconds: F64) {
  @seconds_since_hunger += seconds
  if @seconds_since_hunger < seconds_per_hunger { return }
  @seconds_since_hunger -= seconds_per_hunger
  for edit crow in @crows { crow.grow_hungrier() }
}

// Returns where the peanut landed, if it has just done so.
fn Evening.move_peanut(edit self, seconds: F64) -> Spot? {
  proved require not @is_over
  claim takes_nothing(old self, self)

  // It leaves no word of the landing anywhere else, for the whole flock to go by.
  claim identical(self, Evening { ..old self, flight: @flight, peanuts: @peanuts, news: @news })

  edit flight = @flight else return none
  is_yet_to_land = flight.bounces_made == 0
  bounces = flight.advance(seconds)
  if flight.seconds >= flight.toss.seconds() {
    @peanuts.come_to_rest(flight.id, flight.toss.rest())
    @flight = none
  }

  for spot in bounces { @news.push(:bounced(spot)) }
  if is_yet_to_land { bounces.first() } else { none }
}

fn Evening.land(edit self, spot: Spot) {
  // The crows and the news are all that a landing changes, so it can't steer a crow that missed it.
  claim identical(self, Evening { ..old self, crows: @crows, news: @news, history: @history })
  claim every i, was in old @crows { was.can_see(spot) or identical(@crows[i], was) }

  @announce(Event { what: :landing(frights_among(@vantages(), spot)), spot })
}

fn Evening.vantages(self) -> List<Vantage> { @crows.map(crow => crow.vantage()) }

fn frights_among(watchers: [Vantage], landing: Spot) -> List<Fright> {
  watchers
    .filter(watcher => watcher.would_startle_at(landing))
    .map(watcher => Fright { name: watcher.name, spot: watcher.spot })
}

fn Evening.announce(edit self, event: Event) {
  proved require history.is_faithful(event, @crows)
  claim identical(
    @history,
    old @history + [Scene { event, crows: (old @crows).map(was => was.vantage()), day: @day }],
  )

  // Every crow that can see the event remembers it, and the rest are left as they were.
  claim every i, was in old @crows {
    if was.can_see(event.spot) {
      @crows[i].mind.memories.size == was.mind.memories.size + 1
    } else {
      identical(@crows[i], was)
    }
  }

  // A safe meal makes its spot less frightening to everyone watching.
  claim every i, was in old @crows {
    if event.what is :meal(_) and was.can_see(event.spot) {
      @crows[i].mind.fear(event.spot) < was.mind.fear(event.spot)
        or @crows[i].mind.fear(event.spot) == 0
    }
  }

  @teach(event, @vantages())
}

// Puts the event on record, and has each crow make of it what it can from its place in `watchers`.
fn Evening.teach(edit self, event: Event, watchers: [Vantage]) {
  proved require history.names_the_startled(event, watchers)
  claim identical(self, Evening { ..old self, crows: @crows, news: @news, history: @history })
  claim identical(@history, old @history + [Scene { event, crows: watchers, day: @day }])
  claim every i, was in old @crows {
    if watchers[i].can_see(event.spot) {
      @crows[i].mind.memories.size == was.mind.memories.size + 1
    } else {
      identical(@crows[i], was)
    }
  }

  claim every i, was in old @crows {
    if event.what is :meal(_) and watchers[i].can_see(event.spot) {
      @crows[i].mind.fear(event.spot) < was.mind.fear(event.spot)
        or @crows[i].mind.fear(event.spot) == 0
    }
  }

  @history.push(Scene { event, crows: watchers, day: @day })
  spec scene = @history[@history.size - 1]
  var reactions = List<Reaction>()
  spec before = @crows
  for at, edit crow in @crows {
    invariant every i in 0..at {
      @crows[i].mind.memories == before[i].mind.memories + scene.memories_for(i)
    }

    reactions.push(Reaction {
      name: crow.name(),
      lesson: crow.witness(event, from: watchers[at]),
      frights_seen: watchers[at].frights_seen(event),
    })
  }

  @news.push(:happened(event, reactions))
}

// The crow has made all its moves, so it goes on to whatever they were leading up to.
fn Evening.carry_on(edit self, i: Int) {
  proved require not @is_over and @crows[i].body.is_done()
  claim every other, was in old @crows { other == i or keeps_to(was, @crows[other]) }
  claim every id, was in old @peanuts.fates {
    @peanuts.fates[id] == was or @peanuts.fates[id].owner() == (old @crows)[i].name()
  }

  claim if (old @crows)[i].held() is not none {
    takes_nothing(old self, self) and @crows[i].wanted() is none
  }

  name = @crows[i].name()
  match copy @crows[i].activity {
    :approaching(Goal { spot, peanut: some(id) }) => @reach_peanut(i, id, spot)
    :approaching(_) | :retreating => @rest(i)
    :resting => @decide(i)
    :carrying(id) => @crows[i].start_burying(id)
    :eating(id) => @finish_meal(i, id)
    :burying(id) => {
      @peanuts.hide(id, name, @crows[i].spot())
      @crows[i].finish_burying()
      @news.push(:buried(name))
      @rest(i)
    }
  }
}

fn Evening.finish_meal(edit self, i: Int, id: Id) {
  proved require not @is_over and @crows[i].activity == :eating(id)
  claim @peanuts.fates[id] == :eaten((old @crows)[i].name())
  claim every other, was in old @peanuts.fates { other == id or @peanuts.fates[other] == was }

  name = @crows[i].name()
  @peanuts.eat(id, name)
  @crows[i].swallow()
  @announce(Event { what: :meal(name), spot: @crows[i].spot() })
  @rest(i)
}

fn Evening.rest(edit self, i: Int) {
  proved require @crows[i].held() is none

  @crows[i].rest(0.4 + @rng.float())
}

fn Evening.reach_peanut(edit self, i: Int, id: Id, spot: Spot) {
  proved require not @is_over and @crows[i].body.is_done()
  proved require @crows[i].activity == :approaching(Goal { spot, peanut: id })

  // It gets the peanut if that's still there, and touches no other.
  claim (@crows[i].held() == id) == (old @peanuts.fates[id] is :lying(_))
  claim if @crows[i].held() == id and spot.is_on_railing() { @visitors.has(@crows[i].name()) }
  claim every other, was in old @peanuts.fates {
    @peanuts.fates[other] == was or (other == id and @crows[i].held() == id)
  }

  // A crow that can't see the peanut is left as it was.
  claim every other, was in old @crows {
    other == i or was.can_see(spot) or identical(@crows[other], was)
  }

  name = @crows[i].name()
  if not @peanuts.pick_up(id, name) { return @move_along(i) }
  @crows[i].seize(id, spot)
  if spot.is_on_railing() and not @visitors.has(name) {
    @visitors.push(name)
    @news.push(:first_visit(name))
  }

  if @crows[i].activity is :carrying(_) { @announce(Event { what: :snatch(name), spot }) }
  @turn_back_rivals(name, id, spot)
}

// A rival that couldn't see the peanut go keeps coming, and finds out when it gets there.
fn Evening.turn_back_rivals(edit self, winner: Name, id: Id, spot: Spot) {
  claim every i, was in old @crows { was.can_see(spot) or identical(@crows[i], was) }
  claim every news in @news {
    if news is :beaten(loser, _) {
      (old @news).has(news) or (old @crows)[Int(loser)].can_see(spot)
    }
  }

  for rival in 0..@crows.size {
    if @crows[rival].wanted() != id or not @crows[rival].can_see(spot) { continue }
    @news.push(:beaten(loser: @crows[rival].name(), winner))
    @move_along(rival)
  }
}

fn Evening.decide(edit self, i: Int) {
  proved require @crows[i].activity is :resting
  claim every other, was in old @crows { other == i or identical(@crows[other], was) }

  // It only sets off for a peanut that it can see.
  claim if @crows[i].activity is :approaching(Goal { spot, peanut: some(_) }) {
    (old @crows)[i].can_see(spot)
  }

  if not @has_sun_set()
      and habits.best_peanut(@crows[i], @crows, @peanuts) is some(goal)
      and not habits.gives_way(@crows[i], @crows, @visitors, goal) {
    halt = habits.halt_before(@crows[i], @crows, goal, edit @rng)
    if @crows[i].approach(goal, halt) { return }
  }

  // Nobody strolls while a peanut is in the air, since the thrower couldn't have allowed for that.
  if @flight is not none { return @rest(i) }
  if habits.is_due_to_peek(@crows[i]) {
    peek = habits.peeking_spot(@crows[i], @crows, edit @rng)
    @crows[i].count_peek()
    if peek is some(spot) and @crows[i].approach(Goal { spot }, halt: spot) { return }
  }

  if habits.is_restless(@crows[i], edit @rng) { @move_along(i) } else { @rest(i) }
}

// Finds somewhere to watch from, or else goes back to its perch.
fn Evening.move_along(edit self, i: Int) {
  proved require @crows[i].held() is none
  claim every other, was in old @crows { other == i or identical(@crows[other], was) }

  if habits.lookout(@crows[i], @crows, edit @rng) is some(spot) {
    if @crows[i].approach(Goal { spot }, halt: spot) { return }
  }

  if @crows[i].spot() == flock.perch(@crows[i].name()) { @rest(i) } else { @crows[i].flee() }
}

fn Evening.watch_for_dusk(edit self, seconds: F64) {
  if @has_tosses_left()
      or not @peanuts.are_all_still()
      or @crows.any(crow => crow.wanted() is not none) {
    @quiet_seconds = 0.0
    return
  }

  @quiet_seconds += seconds
  if not @has_sun_set()
      and @quiet_seconds < (if @has_hope() { seconds_with_hope } else { seconds_without_hope }) {
    return
  }

  @is_over = true
  @send_to_roost()
}

fn Evening.send_to_roost(edit self) {
  proved require @is_over
  claim every crow in @crows { crow.activity is :retreating }

  @news.push(:dusk)
  for edit crow in @crows { crow.flee() }
}

// Whether some crow would dare a peanut that's lying out, if only it were hungry enough.
pub fn Evening.has_hope(self) -> Bool {
  @peanuts.fates.any(fate => {
    fate is :lying(spot) and @crows.any(crow => crow.mind.fear(spot) < mind.starving)
  })
}
