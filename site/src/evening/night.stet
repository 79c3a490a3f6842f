// The night, which leads from one evening to the next.
part of evening

const overnight_meal_size = 10  // For each peanut that a crow has hidden.

// The evening after this one. There's none until this one is over, or after Friday.
pub fn Evening.tomorrow(self) -> Evening? {
  claim (result is none) == (not @is_over or @day == :friday)
  claim if result is some(next) {
    Int(next.day) == Int(@day) + 1
      and next.earlier == @earlier + [@outcome()]
      and next.peanuts.left() == 30
      and next.visitors.is_empty()
      and not next.is_over
      and not next.has_sun_set()
  }

  // A night adds no memory, takes none away, and passes none to another crow.
  claim if result is some(next) {
    every i, was in @crows { next.crows[i].mind.memories == was.mind.memories }
  }

  claim if result is some(next) {
    every crow in next.crows {
      spec hidden = @peanuts.fates.count(fate => fate is :hidden(owner, _) and owner == crow.name())
      crow.spot() == flock.perch(crow.name())
        and max(0, 35 - 10 * hidden) <= crow.mind.hunger <= max(0, 50 - 10 * hidden)
    }
  }

  if not @is_over { return none }
  day = try @day.next()
  var rng = copy @rng, crows = List<Crow>()
  for crow in @crows {
    eaten = overnight_meal_size * @peanuts.hidden_by(crow.name())
    crows.push(crow.after_night(max(0, first_hunger(edit rng) - eaten)))
  }

  settle_in(edit crows, edit rng)
  Evening {
    day,
    daylight: day.daylight,
    crows,
    earlier: @earlier + [@outcome()],
    rng,
    history: @history,
  }
}
