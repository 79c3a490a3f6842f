// How the player ends an evening early, and what becomes of the peanuts that are under way.
part of evening

// Ends the evening there and then, and returns what happened. It does nothing from sunset, or if
// the evening is over already.
pub fn Evening.go_indoors(edit self) -> List<News> {
  spec is_too_late = old @is_over or old @daylight == 0.0
  claim if is_too_late { identical(self, old self) } else { @is_over }
  claim takes_nothing(old self, self)
  claim is_too_late or every crow in @crows { crow.activity is :retreating }

  // Only a peanut that's yet to land can move a crow, and only that or a meal can teach it.
  spec has_landed = not (old self).is_peanut_falling()
  claim if has_landed {
    every i, was in old @crows { @crows[i].spot() == was.spot() }
  }

  claim if has_landed and (every was in old @crows { was.activity is not :eating(_) }) {
    every i, was in old @crows { @crows[i].mind.memories == was.mind.memories }
  }

  if not @is_in_play() { return [] }
  @let_peanut_land()
  @stop_peanut()

  // Meals come first, so that a crow with its head down misses them as it would have.
  @finish_meals()
  @hide_held_peanuts()
  (@is_over, @has_gone_indoors) = (true, true)
  @send_to_roost()
  replace(edit @news, [])
}

// Whether nobody has made a visit or picked up a peanut, and the bag is as it was.
spec fn takes_nothing(was: Evening, now: Evening) -> Bool {
  now.visitors == was.visitors and every id, fate in was.peanuts.fates {
    match fate {
      :in_air => now.peanuts.fates[id] is :in_air | :lying(_)
      :carried(name) => now.peanuts.fates[id].owner() == name
      else => now.peanuts.fates[id] == fate
    }
  }
}

// Whether dusk hasn't come meanwhile, nothing has been taken, and no crow has got hungrier or set
// off for a peanut.
spec fn only_winds_down(was: Evening, now: Evening) -> Bool {
  now.is_over == was.is_over and takes_nothing(was, now) and every i, crow in was.crows {
    keeps_to(crow, now.crows[i]) and now.crows[i].mind.hunger <= crow.mind.hunger
  }
}

fn Evening.let_peanut_land(edit self) {
  proved require not @is_over
  claim not @is_over and takes_nothing(old self, self)
  claim if not (old self).is_peanut_falling() { identical(@crows, old @crows) }

  if not @is_peanut_falling() { return }
  player = Player.leaving(@foresee_vantages())
  while @is_peanut_falling() { @step(falling_step, player) }
}

// The flock as it will stand when the falling peanut lands, if the player stays out.
fn Evening.foresee_vantages(self) -> List<Vantage> {
  var later = copy self
  while later.is_peanut_falling() { later.step(falling_step, :out) }
  later.history.last_where(occasion => occasion.event.what is :landing(_))?.vantages
    else panic("the landing isn't on record")
}

fn Evening.stop_peanut(edit self) {
  proved require not @is_over
  claim not @is_over and @flight is none and takes_nothing(old self, self)
  claim identical(@crows, old @crows)

  flight = @flight else return
  @peanuts.come_to_rest(flight.id, flight.toss.rest())
  @flight = none
}

fn Evening.finish_meals(edit self) {
  proved require not @is_over and @flight is none
  claim not @is_over and @flight is none and takes_nothing(old self, self)
  claim (any was in old @crows { was.activity is :eating(_) }) or identical(self, old self)

  for i in 0..@crows.size {
    if @crows[i].activity is :eating(id) { @finish_meal(i, id) }
  }
}

fn Evening.hide_held_peanuts(edit self) {
  proved require not @is_over and @flight is none
  claim @flight is none and takes_nothing(old self, self)
  claim every i, crow in @crows {
    crow.held() is none and identical(crow.mind, (old @crows)[i].mind)
  }

  for i in 0..@crows.size {
    invariant every done in 0..i { @crows[done].held() is none }

    if @crows[i].held() is some(id) { @bury(i, id, flock.larder(@crows[i].name())) }
  }
}
