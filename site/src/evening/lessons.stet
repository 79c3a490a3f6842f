// What the flock learns from a landing, a snatch or a meal.
part of evening

fn Evening.land(edit self, spot: Spot) {
  // The crows and the news are all that a landing changes, so it can't steer a crow that missed it.
  claim identical(self, Evening { ..old self, crows: @crows, news: @news, history: @history })
  claim every i, was in old @crows { was.can_see(spot) or identical(@crows[i], was) }

  @teach_where_they_stand(Event { what: :landing(frights_among(@vantages(), spot)), spot })
}

fn Evening.land_as_foreseen(edit self, spot: Spot, vantages: [Vantage]) {
  @teach_from_vantages(Event { what: :landing(frights_among(vantages, spot)), spot }, vantages)
}

fn Evening.vantages(self) -> List<Vantage> { @crows.map(crow => crow.vantage()) }

fn frights_among(vantages: [Vantage], landing: Spot) -> List<Fright> {
  vantages
    .filter(vantage => vantage.would_startle_at(landing))
    .map(vantage => Fright { name: vantage.name, spot: vantage.spot })
}

fn Evening.teach_where_they_stand(edit self, event: Event) {
  proved require history.is_faithful(event, @crows)
  claim has_taught(old self, self, event, (old @crows).map(was => was.vantage()))

  @teach_from_vantages(event, @vantages())
}

// The vantages needn't be the crows' own, which is for the landing after the player goes indoors.
fn Evening.teach_from_vantages(edit self, event: Event, vantages: [Vantage]) {
  proved require history.names_the_startled(event, vantages)
  claim identical(self, Evening { ..old self, crows: @crows, news: @news, history: @history })
  claim has_taught(old self, self, event, vantages)

  @history.push(Occasion { event, vantages, day: @day })
  spec occasion = @history[@history.size - 1]
  var reactions = List<Reaction>()
  spec before = @crows
  for at, edit crow in @crows {
    invariant every i in 0..at {
      @crows[i].mind.memories == before[i].mind.memories + occasion.memories_for(i)
    }

    invariant every i in 0..at { has_taken_in(before[i], @crows[i], event, vantages[i]) }

    reactions.push(Reaction {
      name: crow.name(),
      lesson: crow.witness(event, from: vantages[at]),
      frights_seen: vantages[at].frights_seen(event),
    })

    prove has_taken_in(before[at], crow, event, vantages[at])
  }

  @news.push(:happened(event, reactions))
}

// Whether the event has been put on record, and each crow has taken it in from its vantage.
spec fn has_taught(was: Evening, now: Evening, event: Event, vantages: [Vantage]) -> Bool {
  identical(now.history, was.history + [Occasion { event, vantages, day: now.day }])
    and every i, crow in was.crows { has_taken_in(crow, now.crows[i], event, vantages[i]) }
}

// A crow that can see the event remembers it, and any other is left as it was. A safe meal makes
// its spot less frightening to everyone watching.
spec fn has_taken_in(was: Crow, now: Crow, event: Event, vantage: Vantage) -> Bool {
  if not vantage.can_see(event.spot) { return identical(now, was) }
  fear = now.mind.fear(event.spot)
  now.mind.memories.size == was.mind.memories.size + 1
    and (event.what is not :meal(_) or fear < was.mind.fear(event.spot) or fear == 0)
}
