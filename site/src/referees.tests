// Slow checks of what an evening did, for the tests of other files. They're written apart from the
// code that they check, so that a slip in one isn't in both.
import ./crow { Event, Goal }
import ./evening { Evening, News }
import ./flock
import ./mind
import ./peanuts { Fate }
import ./sight
import ./toss

// Checks a single step, which took that many seconds and brought that news.
pub fn referee_step(was: Evening, now: Evening, news: [News], seconds: F64) {
  expect now.is_sound()
  referee_crows(was, now)
  referee_arrivals(was, now)
  referee_flight(was, now, news, seconds)
  referee_news(was, now, news)
  referee_reactions(was, now, news)
}

// This watches from outside, and goes by where the crows are and not by what they intend.
fn referee_crows(was: Evening, now: Evening) {
  for i, crow in now.crows {
    for memory in crow.mind.memories[was.crows[i].mind.memories.size..] {
      expect sight.is_clear(crow.eye(), memory.spot)
    }

    if crow.held() is some(id) {
      expect now.peanuts.fates[id] == :carried(crow.name())
      if was.peanuts.fates[id] is :lying(spot) {
        expect crow.spot().distance(spot) <= 21
        expect crow.mind.hunger > was.crows[i].mind.fear(spot)
      }
    }

    has_alighted = crow.body.gait() != :flying
    if has_alighted and crow.spot().is_on_railing() { expect now.visitors.has(crow.name()) }
  }
}

// A crow that ends a hop or a flight is at a place that it dares, unless it's at home or within a
// beak's length of the peanut that it came for.
fn referee_arrivals(was: Evening, now: Evening) {
  for i, crow in now.crows {
    before = was.crows[i]
    if before.body.gait() == :standing or crow.body.gait() != :standing { continue }
    here = crow.spot()
    is_home = here == flock.perch(crow.name()) or here == flock.larder(crow.name())
    is_at_peanut =
      before.activity is :approaching(Goal { spot, peanut: some(_) }) and here.distance(spot) <= 20
    expect is_home or is_at_peanut or before.mind.dares(here)
  }
}

// Where the peanut that was in the air should have bounced in one step, by its own timetable.
fn bounces_due(was: Evening, seconds: F64) -> List<toss.Bounce> {
  flight = was.flight else return []
  flight.toss.bounces.filter(bounce => flight.seconds < bounce.seconds <= flight.seconds + seconds)
}

fn referee_flight(was: Evening, now: Evening, news: [News], seconds: F64) {
  due = bounces_due(was, seconds)
  expect news.filter(item => item is :bounced(_)) == due.map(bounce => News.bounced(bounce.spot))
  landings = events_in(news).filter(event => event.what is :landing(_)).map(event => event.spot)
  flight = was.flight else {
    expect landings.is_empty()
    return
  }

  expect landings == due.filter(bounce => bounce == flight.toss.bounces[0]).map(first => first.spot)
  has_stopped = flight.seconds + seconds >= flight.toss.seconds()
  expect now.peanuts.fates[flight.id]
    == (if has_stopped { Fate.lying(flight.toss.rest()) } else { Fate.in_air })
}

fn events_in(news: [News]) -> List<Event> {
  news.filter_map(item => if item is :happened(event, _) { event } else { none })
}

// Each snatch, meal and burial is reported once, where it happened, and no other is.
fn referee_news(was: Evening, now: Evening, news: [News]) {
  var events = List<Event>(), burials = List<News>()
  for crow in now.crows {
    name = crow.name()
    for id, fate in now.peanuts.fates {
      if fate.owner() != name { continue }
      match (was.peanuts.fates[id], fate) {
        (:lying(spot), _) if crow.activity is not :eating(_) => {
          events.push(Event { what: :snatch(name), spot })
        }
        (:carried(_), :eaten(_)) => events.push(Event { what: :meal(name), spot: crow.spot() })
        (:carried(_), :hidden(_, spot)) => {
          expect spot == flock.larder(name) and crow.spot() == spot
          burials.push(:buried(name))
        }
        else => {}
      }
    }
  }

  expect events_in(news).filter(event => event.what is not :landing(_)) == events
  expect news.filter(item => item is :buried(_)) == burials
  expect news.count(item => item is :dusk) == (if now.is_over != was.is_over { 1 } else { 0 })
}

// What the player is told that each crow learned is just what it did learn.
pub fn referee_reactions(was: Evening, now: Evening, news: [News]) {
  for i, crow in now.crows {
    var told = List<mind.Memory>()
    for item in news {
      :happened(event, reactions) = item else continue
      expect reactions[i].name == crow.name()
      expect reactions[i].frights_seen.is_empty() or reactions[i].lesson is not none
      if reactions[i].lesson is some(lesson) {
        told.push(mind.Memory { lesson, spot: event.spot, day: now.day })
      }
    }

    expect crow.mind.memories == was.crows[i].mind.memories + told
  }
}
