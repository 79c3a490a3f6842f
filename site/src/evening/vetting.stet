// Whether an evening that has been read back could have come from fair play.
part of evening

// What play keeps true besides the claims above, for vetting an evening that has been read.
pub fn Evening.is_sound(self) -> Bool {
  if @flight is some(flight) and not flight.is_sound() { return false }
  is_timely = match (@daylight, @day.daylight) {
    (some(left), some(whole)) => 0.0 <= left <= whole
    (left, whole) => left == whole
  }

  is_timely
    and 0.0 <= @seconds_since_hunger < seconds_per_hunger
    and @quiet_seconds >= 0.0
    and 0.0 <= @spare_seconds < falling_step
    and @news.is_empty()
    and @crows.all(crow => crow.body.is_sound() and crow.idle_seconds >= 0.0)
    and @peanuts.fates.all(fate => fate.is_sound())
    and @visitors.all(name => @peanuts.fates.any(fate => fate.owner() == name))
    and @earlier.all(outcome => outcome.is_sound())
    and @has_whole_history()
}

// Whether there's a landing for each peanut that has come down, and a meal for each that's eaten,
// on its own day.
fn Evening.has_whole_history(self) -> Bool {
  days = @history.map(occasion => Int(occasion.day))
  if days != days.sorted() { return false }
  for i, outcome in @earlier {
    happenings = @happenings_on(Day.all[i])
    if happenings.count(what => what is :landing(_)) != peanuts.bag_size - outcome.tally.in_bag
        or happenings.count(what => what is :meal(_)) != outcome.tally.eaten {
      return false
    }
  }

  tonight = @happenings_on(@day)
  landed = @peanuts.tossed() - (if @is_peanut_falling() { 1 } else { 0 })
  tonight.count(what => what is :landing(_)) == landed and Name.all.all(name => {
    tonight.count(what => what == :meal(name)) == @peanuts.fates.count(fate => fate == :eaten(name))
  })
}

fn Evening.happenings_on(self, day: Day) -> List<Happening> {
  @history.filter(occasion => occasion.day == day).map(occasion => occasion.event.what)
}
