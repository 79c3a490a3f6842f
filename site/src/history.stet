// The week's record of events. It's saved with the week, and it's where going indoors reads the
// vantages for a last landing.
//
// The functions here say what that record should have taught each crow, for the claims and for
// vetting a kept week. They're written apart from the code that does the teaching, so that a slip
// in one isn't in both.
import json { Json }
import ./crow { Crow, Event, Fright, Goal, Vantage }
import ./days { Day }
import ./mind { Lesson, Memory }

// An event, and the vantage that each crow took it from.
pub data Occasion { event: Event, vantages: List<Vantage>, day: Day = :monday }

pub Occasion is Json { vantages as "crows" }

// What the occasion leaves in the memory of the crow at place i of the flock.
pub spec fn Occasion.memories_for(self, i: Int) -> [Memory] {
  watcher = @vantages.get(i) else return []
  if not watcher.can_see(@event.spot) { return [] }
  [Memory { lesson: @lesson_for(watcher), spot: @event.spot, day: @day }]
}

// Whether those are just the memories that the occasions leave the crow at place i.
pub fn accounts_for(occasions: [Occasion], i: Int, memories: [Memory]) -> Bool {
  claim result == (memories == occasions.flat_map(occasion => occasion.memories_for(i)))
  claim never panics

  var seen = 0, do_agree = true
  for at, occasion in occasions {
    spec due = occasions[..at].flat_map(earlier => earlier.memories_for(i))

    invariant seen == due.size and seen <= at
    invariant do_agree == (seen <= memories.size and memories[..seen] == due)

    watcher = occasion.vantages.get(i) else continue
    if not watcher.can_see(occasion.event.spot) { continue }
    memory = Memory {
      lesson: occasion.lesson_for(watcher),
      spot: occasion.event.spot,
      day: occasion.day,
    }

    if memories.get(seen) != memory { do_agree = false }
    seen += 1
  }

  do_agree and seen == memories.size
}

fn Occasion.lesson_for(self, watcher: Vantage) -> Lesson {
  match @event.what {
    :meal(eater) if eater == watcher.name => :own_meal
    :meal(_) => :others_meal
    :snatch(taker) if taker == watcher.name => :own_snatch
    :snatch(_) => :others_snatch
    :landing(_) => {
      if watcher.would_startle_at(@event.spot) { return :own_startle }

      // Only the crows that the watcher can see come into it.
      sees_fright =
        @vantages.any(other => watcher.can_see(other.spot) and other.would_startle_at(@event.spot))

      if sees_fright { :others_startle } else { :gentle_landing }
    }
  }
}

// Whether a landing's frights are just those of the watchers that it would startle.
pub spec fn names_the_startled(event: Event, watchers: [Vantage]) -> Bool {
  :landing(frights) = event.what else return true
  frights == watchers
    .filter(other => other.would_startle_at(event.spot))
    .map(other => Fright { name: other.name, spot: other.spot })
}

// Whether the event agrees with where the crows are.
pub spec fn is_faithful(event: Event, crows: [Crow]) -> Bool {
  match event.what {
    :landing(_) => names_the_startled(event, crows.map(other => other.vantage()))
    :meal(eater) => any other in crows { other.name() == eater and other.spot() == event.spot }
    :snatch(taker) => any other in crows {
      other.name() == taker
        and other.activity is :carrying(id)
        and Goal { spot: event.spot, peanut: id }.is_reached_at(other.spot())
    }
  }
}
