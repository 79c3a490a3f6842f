// What a crow does next, once it has made all its moves.
part of evening

// The crow has made all its moves, so it goes on to whatever they were leading up to.
fn Evening.carry_on(edit self, i: Int) {
  proved require not @is_over and @crows[i].body.is_done()
  claim every other, was in old @crows { other == i or keeps_to(was, @crows[other]) }
  claim every id, was in old @peanuts.fates {
    @peanuts.fates[id] == was or @peanuts.fates[id].owner() == (old @crows)[i].name()
  }

  claim if (old @crows)[i].held() is not none {
    takes_nothing(old self, self) and @crows[i].wanted() is none
  }

  match copy @crows[i].activity {
    :approaching(Goal { spot, peanut: some(id) }) => @reach_peanut(i, id, spot)
    :approaching(_) | :retreating => @rest(i)
    :resting => @decide(i)
    :carrying(id) => @crows[i].start_burying(id)
    :eating(id) => @finish_meal(i, id)
    :burying(id) => {
      @bury(i, id, @crows[i].spot())
      @rest(i)
    }
  }
}

fn Evening.decide(edit self, i: Int) {
  proved require @crows[i].activity is :resting
  claim every other, was in old @crows { other == i or identical(@crows[other], was) }

  // It only sets off for a peanut that it can see.
  claim if @crows[i].activity is :approaching(Goal { spot, peanut: some(_) }) {
    (old @crows)[i].can_see(spot)
  }

  if not @has_sun_set()
      and habits.best_peanut(@crows[i], @crows, @peanuts) is some(goal)
      and not habits.gives_way(@crows[i], @crows, @visitors, goal) {
    halt = habits.halt_before(@crows[i], @crows, goal, edit @rng)
    if @crows[i].approach(goal, halt) { return }
  }

  // Nobody strolls while a peanut is in the air, since the thrower couldn't have allowed for that.
  if @flight is not none { return @rest(i) }
  if habits.is_due_to_peek(@crows[i]) {
    peek = habits.peeking_spot(@crows[i], @crows, edit @rng)
    @crows[i].count_peek()
    if peek is some(spot) and @crows[i].approach(Goal { spot }, halt: spot) { return }
  }

  if habits.is_restless(@crows[i], edit @rng) { @move_along(i) } else { @rest(i) }
}

// Finds somewhere to watch from, or else goes back to its perch.
fn Evening.move_along(edit self, i: Int) {
  proved require @crows[i].held() is none
  claim every other, was in old @crows { other == i or identical(@crows[other], was) }

  if habits.lookout(@crows[i], @crows, edit @rng) is some(spot) {
    if @crows[i].approach(Goal { spot }, halt: spot) { return }
  }

  if @crows[i].spot() == flock.perch(@crows[i].name()) { @rest(i) } else { @crows[i].flee() }
}

fn Evening.rest(edit self, i: Int) {
  proved require @crows[i].held() is none

  @crows[i].rest(0.4 + @rng.float())
}

fn Evening.reach_peanut(edit self, i: Int, id: Id, spot: Spot) {
  proved require not @is_over and @crows[i].body.is_done()
  proved require @crows[i].activity == :approaching(Goal { spot, peanut: id })

  // It gets the peanut if that's still there, and touches no other.
  claim (@crows[i].held() == id) == (old @peanuts.fates[id] is :lying(_))
  claim if @crows[i].held() == id and spot.is_on_railing() { @visitors.has(@crows[i].name()) }
  claim every other, was in old @peanuts.fates {
    @peanuts.fates[other] == was or (other == id and @crows[i].held() == id)
  }

  // A crow that can't see the peanut is left as it was.
  claim every other, was in old @crows {
    other == i or was.can_see(spot) or identical(@crows[other], was)
  }

  name = @crows[i].name()
  if not @peanuts.pick_up(id, name) { return @move_along(i) }
  @crows[i].seize(id, spot)
  if spot.is_on_railing() and not @visitors.has(name) {
    @visitors.push(name)
    @news.push(:first_visit(name))
  }

  if @crows[i].activity is :carrying(_) {
    @teach_where_they_stand(Event { what: :snatch(name), spot })
  }

  @turn_back_rivals(name, id, spot)
}

// A rival that couldn't see the peanut go keeps coming, and finds out when it gets there.
fn Evening.turn_back_rivals(edit self, winner: Name, id: Id, spot: Spot) {
  claim every i, was in old @crows { was.can_see(spot) or identical(@crows[i], was) }
  claim every news in @news {
    if news is :beaten(loser, _) {
      (old @news).has(news) or (old @crows)[Int(loser)].can_see(spot)
    }
  }

  for rival in 0..@crows.size {
    if @crows[rival].wanted() != id or not @crows[rival].can_see(spot) { continue }
    @news.push(:beaten(loser: @crows[rival].name(), winner))
    @move_along(rival)
  }
}

fn Evening.finish_meal(edit self, i: Int, id: Id) {
  proved require not @is_over and @crows[i].activity == :eating(id)
  claim @peanuts.fates[id] == :eaten((old @crows)[i].name())
  claim every other, was in old @peanuts.fates { other == id or @peanuts.fates[other] == was }

  name = @crows[i].name()
  @peanuts.eat(id, name)
  @crows[i].swallow()
  @teach_where_they_stand(Event { what: :meal(name), spot: @crows[i].spot() })
  @rest(i)
}

fn Evening.bury(edit self, i: Int, id: Id, spot: Spot) {
  proved require not @is_over and @crows[i].held() == id

  name = @crows[i].name()
  @peanuts.hide(id, name, spot)
  @crows[i].empty_beak()
  @news.push(:buried(name))
}
