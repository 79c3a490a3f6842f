// How an evening ends by itself, at sunset or once the bag is empty.
part of evening

// Once the bag is empty, the evening ends after this long without a peanut being touched. It's the
// longer time while some crow could still get hungry enough for one that's lying out.
const seconds_with_hope = 60.0
const seconds_without_hope = 3.0

// The player is warned with this much daylight left.
const warning_seconds = 30.0

pub fn Evening.is_sun_low(self) -> Bool { @daylight is some(left) and left <= warning_seconds }

fn Evening.lower_sun(edit self, seconds: F64) {
  left = @daylight else return
  if @has_sun_set() { return }
  was_low = @is_sun_low()
  @daylight = max(0.0, left - seconds)
  if @is_sun_low() and not was_low { @news.push(:low_sun) }
}

fn Evening.watch_for_dusk(edit self, seconds: F64) {
  if @has_tosses_left()
      or not @peanuts.are_all_still()
      or @crows.any(crow => crow.wanted() is not none) {
    @quiet_seconds = 0.0
    return
  }

  @quiet_seconds += seconds
  if not @has_sun_set()
      and @quiet_seconds < (if @has_hope() { seconds_with_hope } else { seconds_without_hope }) {
    return
  }

  @is_over = true
  @send_to_roost()
}

fn Evening.send_to_roost(edit self) {
  proved require @is_over
  claim every crow in @crows { crow.activity is :retreating }

  @news.push(:dusk)
  for edit crow in @crows { crow.flee() }
}

// Whether some crow would dare a peanut that's lying out, if only it were hungry enough.
pub fn Evening.has_hope(self) -> Bool {
  @peanuts.fates.any(fate => {
    fate is :lying(spot) and @crows.any(crow => crow.mind.fear(spot) < mind.starving)
  })
}
