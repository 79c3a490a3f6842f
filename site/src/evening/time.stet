// How time passes, a step at a time.
part of evening

const longest_step = 0.05

// Until a peanut lands, time passes in steps of just this length. So where the crows are when it
// comes down doesn't depend on the frame rate, and can be worked out ahead.
const falling_step = 1.0 / 120.0

const seconds_per_hunger = 0.8

// Lets time pass, and returns what happened.
pub fn Evening.advance(edit self, seconds: F64) -> List<News> {
  // Nothing here goes round the methods whose claims cover taking a peanut and setting off for one.
  claim never uses Peanuts.pick_up except [Evening.step]
  claim never uses Crow.approach except [Evening.decide, Evening.move_along]

  // While the player is out, each crow learns from just where it is.
  claim never uses Evening.teach_from_vantages except [
    Evening.teach_where_they_stand,
    Evening.land_as_foreseen,
  ]
  claim Evening.land_as_foreseen never called

  @spare_seconds += seconds
  while @is_peanut_falling() and @spare_seconds >= falling_step {
    @spare_seconds -= falling_step
    @step(falling_step, :out)
  }

  if not @is_peanut_falling() {
    left = replace(edit @spare_seconds, 0.0)
    steps = (left / longest_step).ceil().to_int_clamped(0, 10_000)
    for _ in 0..steps { @step(left / F64(steps), :out) }
  }

  replace(edit @news, [])
}

// A player who's leaving only waits for a falling peanut. Each crow takes that landing from the
// vantage that's given here, which it would have had if the player had stayed out.
type Player = out | leaving(List<Vantage>)

// While the player is leaving, the evening gets no later, and the crows go on with what they'd
// begun, short of taking another peanut.
fn Evening.step(edit self, seconds: F64, player: Player) {
  claim if player is :leaving(_) { only_winds_down(old self, self) }
  claim if player is :out { Evening.land_as_foreseen never called }

  for edit crow in @crows { crow.advance(seconds) }
  if @is_over { return }
  if player is :out {
    @lower_sun(seconds)
    @grow_hungrier(seconds)
  }

  if @move_peanut(seconds) is some(spot) {
    match player {
      :out => @land(spot)
      :leaving(vantages) => @land_as_foreseen(spot, vantages)
    }
  }

  for i in 0..@crows.size {
    invariant takes_fairly(old self, self)
    invariant player is :out or only_winds_down(old self, self)

    // The crows that are yet to have their turn haven't set off for any new peanut.
    invariant every later in i..@crows.size { keeps_to((old @crows)[later], @crows[later]) }

    has_turn = player is :out or @crows[i].held() is not none
    if has_turn and @crows[i].body.is_done() { @carry_on(i) }
  }

  if player is :out { @watch_for_dusk(seconds) }
}

fn Evening.grow_hungrier(edit self, seconds: F64) {
  @seconds_since_hunger += seconds
  if @seconds_since_hunger < seconds_per_hunger { return }
  @seconds_since_hunger -= seconds_per_hunger
  for edit crow in @crows { crow.grow_hungrier() }
}

// Returns where the peanut landed, if it has just done so.
fn Evening.move_peanut(edit self, seconds: F64) -> Spot? {
  proved require not @is_over
  claim takes_nothing(old self, self)

  // It leaves no word of the landing anywhere else, for the whole flock to go by.
  claim identical(self, Evening { ..old self, flight: @flight, peanuts: @peanuts, news: @news })

  was_falling = @is_peanut_falling()
  edit flight = @flight else return none
  bounces = flight.advance(seconds)
  if flight.seconds >= flight.toss.seconds() {
    @peanuts.come_to_rest(flight.id, flight.toss.rest())
    @flight = none
  }

  for spot in bounces { @news.push(:bounced(spot)) }
  if was_falling { bounces.first() } else { none }
}
