// What the flock learns from a landing, a snatch or a meal.
part of evening

fn Evening.land(edit self, spot: Spot) {
  // The crows and the news are all that a landing changes, so it can't steer a crow that missed it.
  claim identical(self, Evening { ..old self, crows: @crows, news: @news, history: @history })
  claim every i, was in old @crows { was.can_see(spot) or identical(@crows[i], was) }

  @announce(Event { what: :landing(frights_among(@vantages(), spot)), spot })
}

fn Evening.vantages(self) -> List<Vantage> { @crows.map(crow => crow.vantage()) }

fn frights_among(watchers: [Vantage], landing: Spot) -> List<Fright> {
  watchers
    .filter(watcher => watcher.would_startle_at(landing))
    .map(watcher => Fright { name: watcher.name, spot: watcher.spot })
}

fn Evening.announce(edit self, event: Event) {
  proved require history.is_faithful(event, @crows)
  claim identical(
    @history,
    old @history + [Scene { event, crows: (old @crows).map(was => was.vantage()), day: @day }],
  )

  // Every crow that can see the event remembers it, and the rest are left as they were.
  claim every i, was in old @crows {
    if was.can_see(event.spot) {
      @crows[i].mind.memories.size == was.mind.memories.size + 1
    } else {
      identical(@crows[i], was)
    }
  }

  // A safe meal makes its spot less frightening to everyone watching.
  claim every i, was in old @crows {
    if event.what is :meal(_) and was.can_see(event.spot) {
      @crows[i].mind.fear(event.spot) < was.mind.fear(event.spot)
        or @crows[i].mind.fear(event.spot) == 0
    }
  }

  @teach(event, @vantages())
}

// Puts the event on record, and has each crow make of it what it can from its place in `watchers`.
fn Evening.teach(edit self, event: Event, watchers: [Vantage]) {
  proved require history.names_the_startled(event, watchers)
  claim identical(self, Evening { ..old self, crows: @crows, news: @news, history: @history })
  claim identical(@history, old @history + [Scene { event, crows: watchers, day: @day }])
  claim every i, was in old @crows {
    if watchers[i].can_see(event.spot) {
      @crows[i].mind.memories.size == was.mind.memories.size + 1
    } else {
      identical(@crows[i], was)
    }
  }

  claim every i, was in old @crows {
    if event.what is :meal(_) and watchers[i].can_see(event.spot) {
      @crows[i].mind.fear(event.spot) < was.mind.fear(event.spot)
        or @crows[i].mind.fear(event.spot) == 0
    }
  }

  @history.push(Scene { event, crows: watchers, day: @day })
  spec scene = @history[@history.size - 1]
  var reactions = List<Reaction>()
  spec before = @crows
  for at, edit crow in @crows {
    invariant every i in 0..at {
      @crows[i].mind.memories == before[i].mind.memories + scene.memories_for(i)
    }

    reactions.push(Reaction {
      name: crow.name(),
      lesson: crow.witness(event, from: watchers[at]),
      frights_seen: watchers[at].frights_seen(event),
    })
  }

  @news.push(:happened(event, reactions))
}
