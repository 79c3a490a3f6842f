import ./notebook { Notebook }
import ./peanuts { Fate }
import ./players
import ./sight
import ./staging { crow_at, finish_moving, lay_peanut, tame_crow, witness }

const by_brambles = Spot { x: 120, y: 1000 }

test "a peanut near cover is soon eaten" {
  var game = Evening(1)
  expect game.toss(by_brambles)
  _ = game.advance(15.0)
  expect game.peanuts.tally() == peanuts.Tally { in_bag: 29, eaten: 1, hidden: 0, lying: 0 }
}

test "the same seed and tosses always give the same evening" {
  var game = Evening(1)
  for aim in [Spot { x: 170, y: 960 }, Spot { x: 330, y: 760 }, Spot { x: -130, y: 1200 }] {
    expect game.toss(aim)
    for _ in 0..15 { _ = game.advance(1.0) }
  }

  expect game.peanuts.fates[..3] == [:eaten(:parson), :eaten(:bramble), :eaten(:parson)]
  expect game.crows.map(crow => crow.mind.hunger) == [100, 69, 100, 37, 100]
  expect game.crows.map(crow => crow.mind.memories.size) == [6, 6, 6, 5, 6]
}

test "only one peanut moves at a time" {
  var game = Evening(1)
  expect game.toss(by_brambles) and not game.toss(by_brambles)
  expect game.peanuts.left() == 29
}

test "when crows race for a peanut, one gets it and the rest are told" {
  var game = Evening(1)
  _ = game.advance(60.0)
  expect game.toss(Spot { x: 120, y: 820 })
  news = game.advance(15.0)
  winner = game.peanuts.fates[0].owner() else panic("nobody got it")
  losers =
    news.filter_map(item => if item is :beaten(loser, by) and by == winner { loser } else { none })
  expect not losers.is_empty() and not losers.has(winner)
}

// The crows that aren't named stay on their perches.
fn evening_with(places: [(Name, Spot)]) -> Evening {
  var game = Evening(1)
  for (name, spot) in places { game.crows[Int(name)] = crow_at(name, spot) }
  game
}

fn lessons(game: Evening, name: Name) -> List<Lesson> {
  game.crow(name).mind.memories.map(memory => memory.lesson)
}

const behind_hedge = Spot { x: 400, y: 1000 }
const before_hedge = Spot { x: 400, y: 790 }
const beside_hedge = Spot { x: 300, y: 780 }

test "a fright that the hedge hides teaches nothing, though the landing is in plain view" {
  var alone = evening_with([(:soot, behind_hedge)])
  var with_pepper = evening_with([(:soot, behind_hedge), (:pepper, before_hedge)])
  alone.land(beside_hedge)
  with_pepper.land(beside_hedge)
  expect lessons(with_pepper, :pepper) == [:own_startle]
  expect lessons(with_pepper, :bramble) == [:others_startle]
  expect lessons(with_pepper, :soot) == [:gentle_landing]
  expect with_pepper.crow(:soot) == alone.crow(:soot)
}

test "of two crows that take fright, a watcher is only said to see the one in view" {
  var game = evening_with([(:soot, behind_hedge), (:pepper, before_hedge), (:parson, beside_hedge)])
  game.land(beside_hedge)
  [:happened(_, reactions)] = game.news else panic("there was no landing")
  expect reactions[Int(Name.soot)]
    == Reaction { name: :soot, lesson: :others_startle, frights_seen: [:parson] }
  expect reactions[Int(Name.bramble)].frights_seen == [:pepper, :parson]
}

test "a landing that a crow can't see doesn't turn its head, or draw it anywhere" {
  hidden = [(Name.soot, Spot { x: 520, y: 900 })]
  var left = evening_with(hidden), right = evening_with(hidden)
  left.land(Spot { x: 300, y: 500 })
  right.land(Spot { x: 580, y: 500 })
  expect lessons(left, :soot).is_empty() and lessons(right, :soot).is_empty()

  left.rest(Int(Name.soot))
  right.rest(Int(Name.soot))
  expect left.crow(:soot) == right.crow(:soot)
  for _ in 0..20 {
    expect habits.is_restless(left.crow(:soot), edit left.rng)
      == habits.is_restless(right.crow(:soot), edit right.rng)
    left.move_along(Int(Name.soot))
    right.move_along(Int(Name.soot))
    expect left.crow(:soot) == right.crow(:soot)
  }
}

// Pepper has just taken a peanut from in front of the hedge, as Soot was setting off for it.
fn race_lost_from(start: Spot) -> Evening {
  var game = evening_with([(:soot, start), (:pepper, beside_hedge)])
  id = lay_peanut(edit game.peanuts, before_hedge)
  for name in [Name.pepper, :soot] {
    expect game.crows[Int(name)].approach(Goal { spot: before_hedge, peanut: id }, beside_hedge)
  }

  finish_moving(edit game.crows[Int(Name.pepper)])
  game.carry_on(Int(Name.pepper))
  expect game.peanuts.fates[id] == :carried(:pepper)
  game
}

test "a crow that sees a rival take its peanut gives up at once" {
  game = race_lost_from(Spot { x: 250, y: 950 })
  expect game.news.has(:beaten(loser: :soot, winner: :pepper))
  expect game.crow(:soot).wanted() is none
}

test "a crow that loses a race out of sight isn't told, and comes all the way for nothing" {
  var game = race_lost_from(behind_hedge)
  expect game.crow(:soot).wanted() == 0
  while game.crow(:soot).wanted() is not none {
    expect not game.advance(longest_step).any(news => news is :beaten(_, _))
  }

  expect game.crow(:soot).spot().distance(before_hedge) == 20
  expect game.crow(:soot).held() is none and game.peanuts.fates[0].owner() == Name.pepper
}

test "a second is a second, however it's cut into frames" {
  var game = Evening(1)
  hungers = game.crows.map(crow => crow.mind.hunger)
  frames = each(1, 82, 500, 1200)
  for _ in 0..frames { _ = game.advance(8.2 / F64(frames)) }

  // Hunger grows by one every 0.8 seconds.
  expect game.crows.map(crow => crow.mind.hunger) == hungers.map(hunger => hunger + 10)
}

test "a crow that has been to the railing leaves the next peanut there to a newcomer" {
  var game = Evening(1)
  for name in [Name.pepper, :mote] { game.crows[Int(name)] = tame_crow(name) }
  game.visitors = [:pepper]
  id = lay_peanut(edit game.peanuts, yard.railing_spot(0))
  _ = game.advance(15.0)
  expect game.peanuts.fates[id].owner() == Name.mote and game.visitors == [:pepper, :mote]
}

test "nobody sets off on a stroll while a peanut is moving" {
  var game = Evening(each(0..10))
  _ = game.advance(30.0)
  expect game.toss(Spot { x: 0, y: 300 })
  while game.flight is not none {
    was = copy game
    _ = game.advance(longest_step)
    for i, crow in game.crows {
      if game.flight is not none and was.crows[i].activity is :resting {
        expect crow.activity is not :approaching(_)
      }
    }
  }
}

// The bag is empty, and all of it is lying out of every crow's reach but for one peanut.
fn last_peanut_at(spot: Spot) -> Evening {
  var game = Evening(1)
  _ = lay_peanut(edit game.peanuts, spot)
  for _ in 0..29 { _ = lay_peanut(edit game.peanuts, yard.railing_spot(0)) }
  game
}

test "with no hope of another meal, the evening ends in three seconds, and the crows go to roost" {
  var game = last_peanut_at(yard.railing_spot(0))
  game.crows[Int(Name.pepper)] = crow_at(:pepper, beside_hedge)
  _ = game.advance(2.9)
  expect not game.is_over
  expect game.advance(0.2) == [:dusk] and game.is_over
  _ = game.advance(5.0)
  expect game.crows.all(crow => crow.spot() == flock.perch(crow.name()))
  expect not game.toss(by_brambles)
}

test "the evening waits for a crow to get hungry enough for the last peanut" {
  var game = last_peanut_at(Spot { x: 200, y: 790 })
  _ = game.advance(10.0)
  expect not game.is_over and game.peanuts.tally().lying == 30
  _ = game.advance(60.0)
  expect game.is_over and game.peanuts.tally().lying == 29
}

test "dusk doesn't fall on a crow that's on its way to a peanut" {
  var game = last_peanut_at(by_brambles)
  while game.crows.all(crow => crow.wanted() is none) { _ = game.advance(longest_step) }
  game.quiet_seconds = seconds_with_hope
  _ = game.advance(longest_step)
  expect not game.is_over
}

// Ends the evening with that many peanuts hidden by each crow, three left lying and the rest eaten.
fn end_with_hidden(edit game: Evening, counts: [Int]) {
  for i, count in counts {
    for _ in 0..count {
      id = lay_peanut(edit game.peanuts, by_brambles)
      expect game.peanuts.pick_up(id, Name.all[i])
      game.peanuts.hide(id, Name.all[i], flock.larder(Name.all[i]))
    }
  }

  while game.peanuts.left() > 3 {
    id = lay_peanut(edit game.peanuts, by_brambles)
    expect game.peanuts.pick_up(id, :parson)
    game.peanuts.eat(id, :parson)
  }

  for _ in 0..3 { _ = lay_peanut(edit game.peanuts, yard.railing_spot(0)) }
  expect game.tomorrow() is none
  _ = game.advance(70.0)
}

test "a night fills the bag, sweeps the lawn, and feeds each crow what it hid that evening" {
  var monday = Evening(each(0..8))
  end_with_hidden(edit monday, [6, 2, 0, 0, 0])
  monday.visitors = [:pepper]
  var tuesday = monday.tomorrow() else panic("Monday isn't over")
  expect tuesday.day == :tuesday and tuesday.visitors.is_empty()
  expect tuesday.peanuts.tally() == peanuts.Tally { in_bag: 30, eaten: 0, hidden: 0, lying: 0 }
  expect tuesday.crows.all(crow => crow.spot() == flock.perch(crow.name()))
  expect tuesday.crows.map(crow => crow.mind.hunger) is [0, 15..=30, 35..=50, 35..=50, 35..=50]

  end_with_hidden(edit tuesday, [0, 0, 0, 0, 0])
  wednesday = tuesday.tomorrow() else panic("Tuesday isn't over")
  expect wednesday.crows.all(crow => 35 <= crow.mind.hunger <= 50)
  expect wednesday.earlier == [
    Outcome {
      tally: peanuts.Tally { in_bag: 0, eaten: 19, hidden: 8, lying: 3 },
      visitors: [:pepper],
    },
    Outcome { tally: peanuts.Tally { in_bag: 0, eaten: 27, hidden: 0, lying: 3 }, visitors: [] },
  ]
}

test "a week has five evenings, and is finished when Friday's is over" {
  var game = Evening(1)
  expect not week.has_had_toss(game)
  for day in Day.all {
    expect game.day == day and not week.is_finished(game)
    end_with_hidden(edit game, [])
    game.visitors = Name.all[Int(day)..]
    expect week.is_finished(game) == (day == :friday)
    game = game.tomorrow() else break
    expect week.has_had_toss(game)
  }

  expect game.day == :friday and week.presents(game) == 15 and week.most_presents == 25
}

fn fresh_tuesday() -> Evening {
  var monday = Evening(1)
  end_with_hidden(edit monday, [])
  monday.tomorrow() else panic("Monday isn't over")
}

test "Monday has no sunset, and each later day has half a minute less than the one before" {
  var monday = Evening(1)
  expect monday.advance(400.0).is_empty() and monday.can_toss()

  var game = fresh_tuesday()
  for seconds in [210.0, 180.0, 150.0, 120.0] {
    expect game.advance(seconds - 30.1).is_empty()
    expect game.advance(0.2) == [:low_sun]
    expect game.advance(29.8).is_empty() and game.can_toss()
    expect game.advance(0.2) == [:dusk] and not game.toss(by_brambles)
    expect game.peanuts.left() == 30 and game.visitors.is_empty()
    game = game.tomorrow() else break
  }
}

test "a peanut that's tossed just before sunset lands, is remembered, and is left lying" {
  var game = fresh_tuesday()
  for _ in 0..11 { _ = lay_peanut(edit game.peanuts, yard.railing_spot(0)) }
  _ = game.advance(209.5)
  expect game.toss(by_brambles)
  _ = game.advance(0.6)
  expect game.has_sun_set() and not game.is_over

  expect game.advance(4.0).last() == News.dusk and not game.toss(by_brambles)
  expect game.peanuts.tally() == peanuts.Tally { in_bag: 18, eaten: 0, hidden: 0, lying: 12 }
  expect game.peanuts.fates[11] is :lying(spot) and game.crow(:pepper).mind.is_at_ease(spot)
  expect game.crows.count(crow => crow.mind.memories.size == 1) >= 3
}

test "a crow that set off before sunset finishes, and its visit counts, but no other sets off" {
  var game = fresh_tuesday()
  spot = yard.railing_spot(0)
  edit pepper = game.crows[Int(Name.pepper)]
  while pepper.mind.fear(spot) > 20 {
    _ = witness(edit pepper, Event { what: :meal(:pepper), spot })
  }

  _ = lay_peanut(edit game.peanuts, spot)
  while game.crow(:pepper).wanted() is none { _ = game.advance(longest_step) }

  game.daylight = 0.01
  _ = lay_peanut(edit game.peanuts, flock.larder(:soot))
  _ = game.advance(1.0)
  expect game.has_sun_set() and not game.is_over and game.visitors.is_empty()
  _ = game.advance(15.0)
  expect game.is_over and game.visitors == [:pepper]
  expect game.peanuts.tally() == peanuts.Tally { in_bag: 28, eaten: 1, hidden: 0, lying: 1 }
}

test "an empty bag ends a later evening as it does Monday's, unless sunset comes first" {
  var hopeless = fresh_tuesday(), hopeful = fresh_tuesday()
  for _ in 0..30 { _ = lay_peanut(edit hopeless.peanuts, yard.railing_spot(0)) }
  expect hopeless.advance(3.1) == [:dusk] and not hopeless.has_sun_set()

  for _ in 0..30 {
    _ = lay_peanut(edit hopeful.peanuts, Spot { x: -100, y: 700 })
  }

  hopeful.daylight = 5.0
  expect hopeful.has_hope() and hopeful.advance(4.9).is_empty() and hopeful.advance(0.2) == [:dusk]
}

test "a careful player gets a crow onto the railing with peanuts to spare" {
  tossed = players.play(each(0..3), 3.0, game => players.careful_aim(game))
  expect tossed.first() is some(first) and 12 <= first <= 24
}

test "a player who only ever offers the railing gets nobody, and the evening ends" {
  var game = Evening(1)
  while game.toss(yard.railing_spot(0)) { _ = game.advance(3.0) }
  _ = game.advance(70.0)
  expect game.is_over and game.visitors.is_empty() and game.peanuts.tally().lying == 30
}

// The more careful the player, the fewer of the tosses are foolish ones.
fn erratic_aim(game: Evening, care: Int, edit rng: Rng) -> Spot {
  victim = game.crows[rng.below(5)].spot()
  match rng.below(4 + care) {
    0 => yard.railing_spot(rng.between(-300, 300))
    1 => yard.lawn_spot(victim.x, victim.y)
    2 | 3 => yard.lawn_spot(rng.between(-800, 800), rng.between(200, 1200))
    else => players.careful_aim(game)
  }
}

// This watches from outside, and goes by where the crows are and not by what they intend.
fn referee(was: Evening, now: Evening) {
  for i, crow in now.crows {
    for memory in crow.mind.memories[was.crows[i].mind.memories.size..] {
      expect sight.is_clear(crow.eye(), memory.spot)
    }

    if crow.held() is some(id) {
      expect now.peanuts.fates[id] == :carried(crow.name())
      if was.peanuts.fates[id] is :lying(spot) {
        expect crow.spot().distance(spot) <= 21
        expect crow.mind.hunger > was.crows[i].mind.fear(spot)
      }
    }

    has_alighted = crow.body.gait() != :flying
    if has_alighted and crow.spot().is_on_railing() { expect now.visitors.has(crow.name()) }
  }
}

// A crow that ends a hop or a flight is at a place that it dares, unless it's at home or within a
// beak's length of the peanut that it came for.
fn referee_arrivals(was: Evening, now: Evening) {
  for i, crow in now.crows {
    before = was.crows[i]
    if before.body.gait() == :standing or crow.body.gait() != :standing { continue }
    here = crow.spot()
    is_home = here == flock.perch(crow.name()) or here == flock.larder(crow.name())
    is_at_peanut =
      before.activity is :approaching(Goal { spot, peanut: some(_) }) and here.distance(spot) <= 20
    expect is_home or is_at_peanut or before.mind.dares(here)
  }
}

fn next_step(game: Evening) -> F64 {
  if game.is_peanut_falling() { falling_step } else { longest_step }
}

// Where the peanut that was in the air should have bounced in one step, by its own timetable.
fn bounces_due(was: Evening) -> List<toss.Bounce> {
  flight = was.flight else return []
  flight.toss.bounces.filter(
    bounce => flight.seconds < bounce.seconds <= flight.seconds + next_step(was)
  )
}

fn referee_flight(was: Evening, now: Evening, news: [News]) {
  due = bounces_due(was)
  expect news.filter(item => item is :bounced(_)) == due.map(bounce => News.bounced(bounce.spot))
  landings = events_in(news).filter(event => event.what is :landing(_)).map(event => event.spot)
  flight = was.flight else {
    expect landings.is_empty()
    return
  }

  expect landings == due.filter(bounce => bounce == flight.toss.bounces[0]).map(first => first.spot)
  has_stopped = flight.seconds + next_step(was) >= flight.toss.seconds()
  expect now.peanuts.fates[flight.id]
    == (if has_stopped { Fate.lying(flight.toss.rest()) } else { Fate.in_air })
}

fn events_in(news: [News]) -> List<Event> {
  news.filter_map(item => if item is :happened(event, _) { event } else { none })
}

// Each snatch, meal and burial is reported once, where it happened, and no other is.
fn referee_news(was: Evening, now: Evening, news: [News]) {
  var events = List<Event>(), burials = List<News>()
  for crow in now.crows {
    name = crow.name()
    for id, fate in now.peanuts.fates {
      if fate.owner() != name { continue }
      match (was.peanuts.fates[id], fate) {
        (:lying(spot), _) if crow.activity is not :eating(_) => {
          events.push(Event { what: :snatch(name), spot })
        }
        (:carried(_), :eaten(_)) => events.push(Event { what: :meal(name), spot: crow.spot() })
        (:carried(_), :hidden(_, spot)) => {
          expect spot == flock.larder(name) and crow.spot() == spot
          burials.push(:buried(name))
        }
        else => {}
      }
    }
  }

  expect events_in(news).filter(event => event.what is not :landing(_)) == events
  expect news.filter(item => item is :buried(_)) == burials
  expect news.count(item => item is :dusk) == (if now.is_over != was.is_over { 1 } else { 0 })
}

// What the player is told that each crow learned is just what it did learn.
fn referee_reactions(was: Evening, now: Evening, news: [News]) {
  for i, crow in now.crows {
    var told = List<mind.Memory>()
    for item in news {
      :happened(event, reactions) = item else continue
      expect reactions[i].name == crow.name()
      expect reactions[i].frights_seen.is_empty() or reactions[i].lesson is not none
      if reactions[i].lesson is some(lesson) {
        told.push(mind.Memory { lesson, spot: event.spot, day: now.day })
      }
    }

    expect crow.mind.memories == was.crows[i].mind.memories + told
  }
}

// Referees every step, for as long as that many of the longest would take.
fn watch(edit game: Evening, steps: Int) {
  var seconds = 0.0
  while seconds < F64(steps) * longest_step {
    was = copy game
    seconds += next_step(was)
    news = game.advance(next_step(was))
    expect game.is_sound()
    referee(was, game)
    referee_arrivals(was, game)
    referee_flight(was, game, news)
    referee_news(was, game, news)
    referee_reactions(was, game, news)
  }
}

test "however it's played, an evening keeps the rules and comes to an end" {
  set_time_limit(120s)
  seed = each(0..8)
  var game = Evening(seed), rng = random.new(seed)
  while game.peanuts.left() > 0 {
    _ = game.toss(erratic_aim(game, seed * 4, edit rng))
    watch(edit game, rng.between(20, 220))
  }

  for _ in 0..60 {
    if not game.is_over { watch(edit game, 200) }
  }

  tally = game.peanuts.tally()
  expect game.is_over and tally.eaten + tally.hidden + tally.lying == 30
}

test "however it's played, each later evening keeps the rules and ends soon after sunset" {
  set_time_limit(240s)
  seed = each(0..3)
  var game = Evening(seed), rng = random.new(seed)
  while game.toss(erratic_aim(game, 8, edit rng)) { players.let_settle(edit game, 0.0) }
  _ = game.advance(400.0)
  while game.tomorrow() is some(next) {
    expect next.crows.map(crow => crow.mind.memories) == game.crows.map(crow => crow.mind.memories)
    game = copy next
    while game.has_tosses_left() {
      _ = game.toss(erratic_aim(game, seed * 8, edit rng))
      watch(edit game, rng.between(20, 220))
    }

    while not game.is_over and not game.has_sun_set() { watch(edit game, 20) }
    watch(edit game, 400)
    tally = game.peanuts.tally()
    expect game.is_over and tally.in_bag + tally.eaten + tally.hidden + tally.lying == 30
  }

  expect week.is_finished(game)
}

test "an evening reads back as it was written, and goes on just as it would have" {
  set_time_limit(120s)
  seed = each(0..4)
  var game = Evening(seed), rng = random.new(seed)
  while not game.is_over {
    if rng.chance(0.3) { _ = game.toss(erratic_aim(game, seed * 8, edit rng)) }
    var resumed = json.decode<Evening>(json.encode(game))
    expect (resumed.peanuts, resumed.crows, resumed.flight)
      == (game.peanuts, game.crows, game.flight)
    seconds = rng.float() * 4.0
    expect resumed.advance(seconds) == game.advance(seconds)
    expect json.encode(resumed) == json.encode(game)
  }
}

fn memories(game: Evening) -> List<List<mind.Memory>> { game.crows.map(crow => crow.mind.memories) }

test "going indoors leaves the bag and the lawn as they are, and the night is like any other" {
  var game = if each(true, false) { Evening(1) } else { fresh_tuesday() }
  _ = lay_peanut(edit game.peanuts, yard.railing_spot(0))
  _ = game.advance(20.0)
  was = copy game
  expect game.go_indoors() == [:dusk] and game.is_over and not game.toss(by_brambles)
  expect game.peanuts == was.peanuts and game.daylight == was.daylight
  expect game.crows.map(crow => crow.mind) == was.crows.map(crow => crow.mind)

  next = game.tomorrow() else panic("it isn't over")
  expect next.daylight == (if was.day == :monday { 210.0 } else { 180.0 })
  expect next.peanuts.left() == 30 and next.can_toss()
  expect next.earlier.last()?.tally == peanuts.Tally { in_bag: 29, eaten: 0, hidden: 0, lying: 1 }
}

test "there's no going indoors twice, or once the sun has set" {
  var indoors = Evening(1), late = fresh_tuesday()
  _ = indoors.go_indoors()
  expect indoors.go_indoors().is_empty()

  _ = late.advance(209.9)
  expect late.toss(by_brambles)
  _ = late.advance(0.2)
  expect late.go_indoors().is_empty() and not late.is_over
}

test "a crow that's a step short of the railing's peanut goes to roost without it" {
  var game = Evening(1)
  game.crows[Int(Name.pepper)] = tame_crow(:pepper)
  id = lay_peanut(edit game.peanuts, yard.railing_spot(0))
  loop {
    var next = copy game
    _ = next.advance(longest_step)
    if not next.visitors.is_empty() { break }
    game = next
  }

  // Nor does it get there while a last peanut comes down.
  if each(false, true) { expect game.toss(Spot { x: -300, y: 400 }) }
  _ = game.go_indoors()
  _ = game.advance(10.0)
  expect game.peanuts.fates[id] is :lying(_) and game.visitors.is_empty()
  expect game.crow(:pepper).spot() == flock.perch(:pepper)
}

test "going indoors doesn't take back a toss that's about to startle a crow" {
  var game = Evening(1)
  expect game.toss(Spot { x: -130, y: 1200 })
  rest = game.flight?.toss.rest() else panic("it isn't moving")
  _ = game.advance(each(0.0, 0.5, 1.5))
  _ = game.go_indoors()
  expect game.peanuts.fates[0] == :lying(rest) and lessons(game, :pepper) == [:own_startle]
}

test "going indoors doesn't drop a peanut on a crow that would have been gone" {
  var game = evening_with([(:pepper, by_brambles)])
  game.crows[Int(Name.pepper)].flee()
  expect game.toss(by_brambles)
  landing = game.flight?.toss.landing() else panic("it isn't moving")
  expect game.crow(:pepper).would_startle_at(landing)
  _ = game.go_indoors()
  expect lessons(game, :pepper) == [:gentle_landing]
}

const frame = 1.0 / 60.0

// The news of the next landing, for a player who stays out.
fn landing_outside(game: Evening, seconds_per_frame: F64) -> List<News> {
  var outside = copy game
  loop {
    due = landings_in(outside.advance(seconds_per_frame))
    if not due.is_empty() { return due }
  }
}

fn toss_and_let_stop(edit game: Evening, aim: Spot) -> Spot {
  expect game.toss(aim)
  rest = game.flight?.toss.rest() else panic("it isn't moving")
  while game.flight is not none { _ = game.advance(frame) }
  rest
}

fn frames_until_taken(game: Evening) -> Int {
  var outside = copy game
  for frames in 0..3600 {
    if outside.peanuts.fates[0].owner() is not none { return frames }
    _ = outside.advance(frame)
  }

  panic("nobody came")
}

test "going indoors doesn't drop a peanut on a crow that would have snatched one and gone" {
  var game = Evening(each(0..10))
  _ = game.advance(3.0)
  first = toss_and_let_stop(edit game, Spot { x: 330, y: 760 })
  for _ in 0..frames_until_taken(game) - each(12, 24, 36) { _ = game.advance(frame) }
  expect game.toss(first)
  due = landing_outside(game, frame)
  expect landings_in(game.go_indoors()) == due
  expect game.peanuts.tally() == peanuts.Tally { in_bag: 28, eaten: 0, hidden: 0, lying: 2 }
}

test "going indoors doesn't spare a crow that would have set off and been startled" {
  var frights = 0
  for seed in 0..40 {
    var game = Evening(seed)
    first = toss_and_let_stop(edit game, Spot { x: 170, y: 960 })
    expect game.toss(first)
    due = landing_outside(game, frame)
    expect landings_in(game.go_indoors()) == due
    frights += Name.all.count(name => lessons(game, name).last() == Lesson.own_startle)
  }

  expect frights > 0
}

// The crow fetches a peanut from by the brambles, with its hunger that much above its fear.
fn fetch(edit game: Evening, name: Name, margin: Int) {
  id = lay_peanut(edit game.peanuts, by_brambles)
  var crow = Crow(name, game.crow(name).mind.fear(by_brambles) + margin)
  expect crow.approach(Goal { spot: by_brambles, peanut: id }, by_brambles)
  finish_moving(edit crow)
  game.crows[Int(name)] = crow
  game.carry_on(Int(name))
}

test "on going indoors, a crow that's carrying a peanut hides it, and nobody learns from that" {
  var game = Evening(1)
  fetch(edit game, :mote, 1)
  known = memories(game)
  expect game.crow(:mote).activity == :carrying(0)
  _ = game.go_indoors()
  expect game.peanuts.fates[0] == :hidden(:mote, flock.larder(:mote)) and memories(game) == known
}

test "on going indoors, a crow that's eating finishes, and one with its head down misses that" {
  var game = Evening(1)
  fetch(edit game, :mote, 1)
  while game.crow(:mote).activity is not :burying(_) { _ = game.advance(longest_step) }
  fetch(edit game, :pepper, 40)
  _ = game.go_indoors()
  expect game.peanuts.fates[..2] == [:hidden(:mote, flock.larder(:mote)), :eaten(:pepper)]
  expect lessons(game, :pepper) == [:own_meal] and lessons(game, :mote) == [:own_snatch]
}

// Goes indoors in a copy of the evening, and checks what came of each peanut and each crow.
fn referee_going_indoors(was: Evening) {
  var now = copy was
  news = now.go_indoors()
  expect now.is_over and now.is_sound() and now.visitors == was.visitors
  expect news.last() == News.dusk and now.crows.all(crow => crow.activity == :retreating)
  referee_reactions(was, now, news)
  is_yet_to_land = was.flight?.bounces_made == 0
  for id, fate in was.peanuts.fates {
    ended = now.peanuts.fates[id]
    match fate {
      :in_air => expect ended is :lying(spot) and spot == was.flight?.toss.rest()
      :carried(name) => {
        is_fed = was.crow(name).activity is :eating(_)
        is_startled = is_yet_to_land
          and now.crow(name).mind.memories[was.crow(name).mind.memories.size..].first()?.lesson
            == Lesson.own_startle
        is_eaten = is_fed and not is_startled
        expect ended
          == (if is_eaten { Fate.eaten(name) } else { :hidden(name, flock.larder(name)) })
      }
      else => expect ended == fate
    }
  }

  if is_yet_to_land {
    expect landings_in(news) == landing_outside(was, frame)
  } else if not was.crows.any(crow => crow.activity is :eating(_)) {
    expect memories(now) == memories(was)
  }
}

fn landings_in(news: [News]) -> List<News> {
  news.filter(item => item is :happened(event, _) and event.what is :landing(_))
}

test "at any moment of an evening, going indoors settles each peanut and teaches nothing of its own" {
  set_time_limit(120s)
  seed = each(0..6)
  var game = if seed < 3 { Evening(seed) } else { played_until_tuesday(seed) }
  var rng = random.new(seed)
  while game.is_in_play() {
    if rng.chance(0.1) { _ = game.toss(erratic_aim(game, seed * 4, edit rng)) }
    referee_going_indoors(game)
    _ = game.advance(rng.float() * 0.6)
  }
}

test "whatever the crows are about, and at any frame rate, a last landing is as if you'd stayed out" {
  set_time_limit(120s)
  seed = each(0..6)
  var game = if seed < 3 { Evening(seed) } else { played_until_tuesday(seed) }
  var rng = random.new(seed)
  while game.has_tosses_left() {
    // This toss is only tried in a copy. It's aimed where a crow is, or is going, or may go.
    targets = game.crows.flat_map(crow => [crow.spot(), crow.body.destination().spot()])
      + game.peanuts.fates.filter_map(fate => if fate is :lying(spot) { spot } else { none })
    target = targets[rng.below(targets.size)]
    var tried = copy game
    if tried.toss(yard.lawn_spot(target.x, target.y)) {
      due = landing_outside(tried, 1.0 / F64(rng.between(4, 240)))
      _ = tried.advance(rng.float() * 0.5)
      expect landings_in(tried.go_indoors()) == due
    }

    if rng.chance(0.1) { _ = game.toss(players.careful_aim(game)) }
    _ = game.advance(rng.float() * 0.6)
  }
}

fn played_until_tuesday(seed: Int) -> Evening {
  var monday = Evening(seed)
  for _ in 0..20 {
    expect monday.toss(players.careful_aim(monday))
    players.let_settle(edit monday, 0.0)
  }

  _ = monday.go_indoors()
  monday.tomorrow() else panic("Monday isn't over")
}

// With 1:20 left, nine peanuts are eaten, Bramble has hidden two, and one lies on the railing.
pub fn tuesday_after_twelve() -> (Evening, Notebook) {
  var game = Evening(1)
  var book = Notebook(game)
  players.go_indoors(edit game, edit book)
  players.sleep(edit game, edit book)
  for id in 0..12 {
    spot = if id < 11 { by_brambles } else { yard.railing_spot(0) }
    _ = lay_peanut(edit game.peanuts, spot)
    game.land(spot)
    if id < 9 {
      expect game.peanuts.pick_up(id, :parson)
      game.peanuts.eat(id, :parson)
      game.announce(Event { what: :meal(:parson), spot: game.crow(:parson).spot() })
    } else if id < 11 {
      expect game.peanuts.pick_up(id, :bramble)
      game.peanuts.hide(id, :bramble, flock.larder(:bramble))
    }
  }

  players.sit(edit game, edit book, 130.1)
  expect not game.has_hope()
  (game, book)
}

// Whether a crow takes the peanut that has just stopped within a minute.
fn is_soon_taken(edit game: Evening) -> Bool {
  id = game.peanuts.tossed() - 1
  for _ in 0..60 {
    _ = game.advance(1.0)
    if game.peanuts.fates[id].owner() is not none { return true }
  }

  false
}

test "a peanut at the foot of the hedge or the washing is taken within a minute" {
  (pause, aim) = each((20.0, Spot { x: 520, y: 820 }), (60.0, Spot { x: -420, y: 600 }))
  var taken = 0
  for seed in 0..20 {
    var game = Evening(seed)
    _ = game.advance(pause)
    _ = toss_and_let_stop(edit game, aim)
    if is_soon_taken(edit game) { taken += 1 }
  }

  expect taken >= 19
}

test "wherever in the gold a peanut stops, it's nearly always taken within a minute" {
  set_time_limit(120s)
  start = if each(true, false) { Evening(1) } else { played_until_tuesday(1) }
  var rng = random.new(1), tossed = 0, taken = 0
  while tossed < 100 {
    var game = copy start
    _ = game.advance(rng.float() * 90.0)
    rest =
      toss_and_let_stop(edit game, yard.lawn_spot(rng.between(-800, 800), rng.between(200, 1200)))
    if not game.crows.any(crow => crow.mind.is_at_ease(rest)) { continue }
    tossed += 1
    if is_soon_taken(edit game) { taken += 1 }
  }

  expect taken >= 95
}

test "a peanut that no crow has seen draws none" {
  var without = Evening(each(0..10))
  _ = without.advance(each(0.0, 20.0, 60.0))
  spot = each(Spot { x: 520, y: 855 }, Spot { x: -420, y: 635 })
  var with_peanut = copy without
  _ = lay_peanut(edit with_peanut.peanuts, spot)
  for _ in 0..1200 {
    _ = without.advance(longest_step)
    _ = with_peanut.advance(longest_step)
    if without.crows.any(crow => crow.can_see(spot)) { return }
    expect with_peanut.crows == without.crows
  }

  panic("nobody looked")
}

test "a careful player wins about twenty presents a week" {
  set_time_limit(120s)
  var presents = 0
  for seed in 0..10 {
    var game = Evening(seed)
    while not week.is_finished(game) {
      if game.tomorrow() is some(next) { game = copy next }
      _ = game.toss(players.aim_for(game, 5))
      _ = game.advance(10.0)
    }

    presents += week.presents(game)
  }

  expect 190 <= presents <= 220
}
