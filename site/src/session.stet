// The game that's being played, and the clock that drives it.
import storage
import widgets/toasts
import ./courage { Gauge }
import ./evening { Evening, News }
import ./flock { Name }
import ./forecast { Forecast }
import ./keeping
import ./kept { Kept }
import ./notebook { Notebook }
import ./paint/effects { Effect }
import ./paint/sky
import ./peanuts { bag_size }
import ./record { Record }
import ./sound
import ./survey { Survey }
import ./week
import ./yard { Spot }

// If the browser stalls, a long gap counts as a short one.
const longest_frame = 0.25

// How often the evening is kept while nothing is happening to a peanut.
const seconds_between_saves = 3.0

// Where the arrow keys start from.
const first_aim = Spot { x: 200, y: 930 }

pub live record = storage.slot("record", Record {})

var found = keeping.found()
pub var evening = if @found is :resumable(kept) { kept.evening } else { new_evening() }
pub var notebook = if @found is :resumable(kept) { kept.notebook } else { Notebook(@evening) }
var gauge = gauge_for(@evening)
var unsaved_seconds = 0.0
pub var survey = Survey()
var aim: Spot? = none
var has_tossed_at_aim = false

// While a crow is being followed, the lawn is shaded for it alone.
pub var followed: Name? = none
pub var recent: List<Effect> = []
pub var seconds = 0.0

pub var dusk = dusk_due(@evening)

// Whether the results have been put aside, to sit a while.
pub var is_lingering = false

// The evening runs in one page at a time, which is the last to have kept it.
pub var is_elsewhere = false

// How many times this page has taken up the week from another.
pub var takeups = 0

pub live forecast: Forecast? = if @aim is some(spot) and @evening.has_tosses_left() {
  if @has_tossed_at_aim {
    Forecast.after_toss(@evening.crows, @evening.day, spot)
  } else {
    Forecast(@evening.crows, @evening.day, spot)
  }
} else {
  none
}

task begin_keeping {
  if Window.is_visible() { keep() } else { @is_elsewhere = true }
  if @found is :spoiled {
    toasts.show("The last evening couldn’t be resumed, so this is a new week.", duration: 10s)
  }
}

// The evening comes to whichever page the player has turned to.
task watch_for_return {
  loop {
    await Window.wait_for(["visibilitychange", "pageshow", "focus", "pointerdown", "keydown"])
    catch_up()
    if @is_elsewhere and Window.is_visible() { keep() }
  }
}

task watch_other_pages {
  loop {
    await Window.wait_for(["storage"])
    catch_up()
  }
}

// A hidden page can wait until it's returned to.
fn catch_up() {
  if Window.is_visible() and keeping.newer() is some(kept) { take_up(kept) }
}

// If another page has got there first, whatever was just done to this one's old evening is dropped.
fn keep() {
  @is_elsewhere = false
  @unsaved_seconds = 0.0
  if keeping.keep(@evening, @notebook) is some(kept) { take_up(kept) }
}

fn take_up(kept: Kept) {
  @evening = kept.evening
  @notebook = kept.notebook
  @is_elsewhere = true
  @takeups += 1
  @dusk = dusk_due(@evening)
  look_afresh()
  update_survey()
}

// The evening moves on only while this is running.
pub fn keep_time() {
  var last_frame = await Window.next_frame()
  loop {
    now = await Window.next_frame()
    advance(min((now - last_frame) / 1000.0, longest_frame))
    last_frame = now
  }
}

fn advance(elapsed: F64) {
  @seconds += elapsed
  @dusk += (dusk_due(@evening) - @dusk) * elapsed
  for edit effect in @recent { effect.age += elapsed }
  @recent.retain(effect => effect.age < effects.lifetime)
  peanuts_before = copy @evening.peanuts
  news = @evening.advance(elapsed)
  for item in news { report(item) }

  // The notebook has had its turn in this frame, so the gold can wait for the next.
  if not news.any(item => item is :happened(_, _)) { update_survey() }

  // Whatever a reload mustn't undo is kept in the frame that shows it.
  @unsaved_seconds += elapsed
  is_eventful = @evening.peanuts != peanuts_before or news.any(item => item is not :bounced(_))
  if is_eventful or @unsaved_seconds >= seconds_between_saves { keep() }
}

// The sun sinks with the clock, or on Monday as the bag empties.
fn dusk_due(game: Evening) -> F64 {
  if not game.is_in_play() { return 1.0 }
  (some(left), some(whole)) =
    (game.daylight, game.day.daylight) else return F64(game.peanuts.tossed()) / F64(bag_size)

  sky.sunset * (1.0 - left / whole)
}

fn report(news: News) {
  @notebook.record(news, @evening, edit @gauge)
  if news is :first_visit(name) { celebrate(name) }
  if news is :low_sun {
    toasts.show("Half a minute until sunset!", kind: :warning, duration: 4s)
  }

  if news is :dusk and week.is_finished(@evening) {
    presents = week.presents(@evening)
    @record.change(best => best.note_week(presents))
  }

  sound.play(news)
  @recent.push(Effect { news })
}

fn celebrate(name: Name) {
  (day, visitors, tossed) = (@evening.day, @evening.visitors.size, @evening.peanuts.tossed())
  @record.change(best => best.note_visit(day, visitors, tossed))
  toasts.show(
    "{name.title} came to the railing, and left you {flock.gift(name)}!",
    kind: :success,
    duration: 8s,
  )
}

fn update_survey() {
  // There's nothing left to aim for once the sun has set or the evening is over.
  is_done = @evening.is_over or @evening.has_sun_set()
  surveyed =
    @evening.crows.filter(crow => not is_done and crow.name() == (@followed else crow.name()))
  minds = surveyed.map(crow => crow.mind)
  if not @survey.is_of(minds) { @survey.update(minds) }
}

// The slow first measure is taken as the page opens, and not at the first landing.
fn gauge_for(game: Evening) -> Gauge {
  var ready = Gauge()
  for crow in game.crows { _ = ready.share_of(crow.mind) }
  ready
}

fn new_evening() -> Evening { Evening(Random.below(1_000_000)) }

pub fn start_over() {
  @evening = new_evening()
  @notebook = Notebook(@evening)
  begin_evening()
}

// The ended evening is kept at once, so a reload can't reopen it.
pub fn go_indoors() {
  for item in @evening.go_indoors() { report(item) }
  keep()
}

// The night passes and is kept all at once, so a reload finds either the results or the new
// evening.
pub fn come_back_tomorrow() {
  next = @evening.tomorrow() else return
  @notebook.turn_page(@evening, next, edit @gauge)
  @evening = next
  begin_evening()
}

pub fn linger() { @is_lingering = true }

fn begin_evening() {
  look_afresh()
  keep()
}

fn look_afresh() {
  @is_lingering = false
  @recent = []
  @followed = none
  @has_tossed_at_aim = false
}

pub fn follow(name: Name) {
  @followed = if @followed == name { none } else { name }
}

pub fn aim_at(spot: Spot?) {
  if spot != @aim { @has_tossed_at_aim = false }
  @aim = spot
}

pub fn nudge_aim(across: Int, along: Int) { aim_at((@aim else first_aim).nudged(across, along)) }

pub fn toss() {
  if not @evening.toss(@aim else return) { return }
  @has_tossed_at_aim = true
  keep()
  sound.wake()
}
