// The game that's being played, and the clock that drives it. keeping.stet says which page has it.
import storage
import widgets/toasts
import ./courage { Gauge }
import ./evening { Evening, News }
import ./flock { Name }
import ./forecast { Forecast }
import ./keeping
import ./kept { Kept }
import ./notebook { Notebook }
import ./paint/effects { Effect }
import ./paint/sky
import ./peanuts { bag_size }
import ./record { Record }
import ./sound
import ./survey { Survey }
import ./week
import ./yard { Spot }

// If the browser stalls, a long gap counts as a short one.
const longest_frame = 0.25

// Where the arrow keys start from.
const first_aim = Spot { x: 200, y: 930 }

pub live record = storage.slot("record", Record {})

pub var evening = keeping.resumed?.evening else new_evening()
pub var notebook = keeping.resumed?.notebook else Notebook(@evening)
var gauge = gauge_for(@evening)
pub var survey = Survey()
var aim: Spot? = none
var has_tossed_at_aim = false

// While a crow is being followed, the lawn is shaded for it alone.
pub var followed: Name? = none
pub var recent: List<Effect> = []
pub var seconds = 0.0

pub var dusk = dusk_due(@evening)

// Whether the results have been put aside, to sit a while.
pub var is_lingering = false

pub live forecast: Forecast? = if @aim is some(spot) and @evening.has_tosses_left() {
  if @has_tossed_at_aim {
    Forecast.after_toss(@evening.crows, @evening.day, spot)
  } else {
    Forecast(@evening.crows, @evening.day, spot)
  }
} else {
  none
}

// The evening moves on only while this is running.
pub fn keep_time() {
  var last_frame = await Window.next_frame()
  loop {
    now = await Window.next_frame()
    advance(min((now - last_frame) / 1000.0, longest_frame))
    last_frame = now
  }
}

fn advance(elapsed: F64) {
  @seconds += elapsed
  @dusk += (dusk_due(@evening) - @dusk) * elapsed
  for edit effect in @recent { effect.age += elapsed }
  @recent.retain(effect => effect.age < effects.lifetime)
  peanuts_before = copy @evening.peanuts
  news = @evening.advance(elapsed)
  for item in news { report(item) }

  // The notebook has had its turn in this frame, so the gold can wait for the next.
  if not news.any(item => item is :happened(_, _)) { update_survey() }

  // Whatever a reload mustn't undo is kept in the frame that shows it.
  is_eventful = @evening.peanuts != peanuts_before or news.any(item => item is not :bounced(_))
  if is_eventful { keeping.keep() } else { keeping.keep_if_due(elapsed) }
}

// The sun sinks with the clock, or on Monday as the bag empties.
fn dusk_due(game: Evening) -> F64 {
  if not game.is_in_play() { return 1.0 }
  (some(left), some(whole)) =
    (game.daylight, game.day.daylight) else return F64(game.peanuts.tossed()) / F64(bag_size)

  sky.sunset * (1.0 - left / whole)
}

fn report(news: News) {
  @notebook.record(news, @evening, edit @gauge)
  if news is :first_visit(name) { celebrate(name) }
  if news is :low_sun {
    toasts.show("Half a minute until sunset!", kind: :warning, duration: 4s)
  }

  if news is :dusk and week.is_finished(@evening) {
    presents = week.presents(@evening)
    @record.change(best => best.note_week(presents))
  }

  sound.play(news)
  @recent.push(Effect { news })
}

fn celebrate(name: Name) {
  (day, visitors, tossed) = (@evening.day, @evening.visitors.size, @evening.peanuts.tossed())
  @record.change(best => best.note_visit(day, visitors, tossed))
  toasts.show(
    "{name.title} came to the railing, and left you {flock.gift(name)}!",
    kind: :success,
    duration: 8s,
  )
}

fn update_survey() {
  // There's nothing left to aim for once the sun has set or the evening is over.
  surveyed = @evening.crows.filter(
    crow => @evening.is_in_play() and crow.name() == (@followed else crow.name())
  )
  minds = surveyed.map(crow => crow.mind)
  if not @survey.is_of(minds) { @survey.update(minds) }
}

// The slow first measure is taken as the page opens, and not at the first landing.
fn gauge_for(game: Evening) -> Gauge {
  var ready = Gauge()
  for crow in game.crows { _ = ready.share_of(crow.mind) }
  ready
}

fn new_evening() -> Evening { Evening(Random.below(1_000_000)) }

pub fn start_over() {
  switch_to(new_evening())
  @notebook = Notebook(@evening)
  keeping.keep()
}

// The night passes and is kept all at once, so a reload finds either the results or the new
// evening.
pub fn come_back_tomorrow() {
  next = @evening.tomorrow() else return
  @notebook.begin_day(@evening, next, edit @gauge)
  switch_to(next)
  keeping.keep()
}

// Shows a week that another page has kept, so there's nothing to keep. After the two above, the
// next frames bring the sky and the gold round. Here the clock may not run, so they're set at once.
pub fn take_up(kept: Kept) {
  switch_to(kept.evening)
  @notebook = kept.notebook
  @dusk = dusk_due(@evening)
  update_survey()
}

// Drops whatever was about the evening before. The aim stays, since the pointer hasn't moved, and
// so does the gauge, which notices for itself when a crow has changed.
fn switch_to(take next: Evening) {
  @evening = next
  @is_lingering = false
  @recent = []
  @followed = none
  @has_tossed_at_aim = false
}

// The ended evening is kept at once, so a reload can't reopen it.
pub fn go_indoors() {
  for item in @evening.go_indoors() { report(item) }
  keeping.keep()
}

pub fn linger() { @is_lingering = true }

pub fn follow(name: Name) {
  @followed = if @followed == name { none } else { name }
}

pub fn aim_at(spot: Spot?) {
  if spot != @aim { @has_tossed_at_aim = false }
  @aim = spot
}

pub fn nudge_aim(across: Int, along: Int) { aim_at((@aim else first_aim).nudged(across, along)) }

pub fn toss() {
  if not @evening.toss(@aim else return) { return }
  @has_tossed_at_aim = true
  keeping.keep()
  sound.wake()
}
