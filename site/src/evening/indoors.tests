import test_tabs { css }
import ../notebook { Notebook }
import ../peanuts { Fate }
import ../players { erratic_aim, frame, played_until_tuesday, toss_and_let_stop }
import ../porch
import ../referees { referee_reactions }
import ../fixtures { finish_moving, lay_peanut, tame_crow }

test "going indoors leaves the bag and the lawn as they are, and the night is like any other" {
  var game = if each(true, false) { Evening(1) } else { fresh_tuesday() }
  _ = lay_peanut(edit game.peanuts, yard.railing_spot(0))
  _ = game.advance(20.0)
  was = copy game
  expect game.go_indoors() == [:dusk] and game.is_over and not game.toss(near_cover)
  expect game.peanuts == was.peanuts and game.daylight == was.daylight
  expect game.crows.map(crow => crow.mind) == was.crows.map(crow => crow.mind)

  next = game.tomorrow() else panic("it isn't over")
  expect next.daylight == (if was.day == :monday { 210.0 } else { 180.0 })
  expect next.peanuts.left() == 30 and next.can_toss()
  expect next.earlier.last()?.tally == peanuts.Tally { in_bag: 29, eaten: 0, hidden: 0, lying: 1 }
}

test "there's no going indoors twice, or once the sun has set" {
  var indoors = Evening(1), late = fresh_tuesday()
  _ = indoors.go_indoors()
  expect indoors.go_indoors().is_empty()

  _ = late.advance(209.9)
  expect late.toss(near_cover)
  _ = late.advance(0.2)
  expect late.go_indoors().is_empty() and not late.is_over
}

test "a crow that's a step short of the railing's peanut goes to roost without it" {
  var game = Evening(1)
  game.crows[Int(Name.pepper)] = tame_crow(:pepper)
  id = lay_peanut(edit game.peanuts, yard.railing_spot(0))
  loop {
    var next = copy game
    _ = next.advance(longest_step)
    if not next.visitors.is_empty() { break }
    game = next
  }

  // Nor does it get there while a last peanut comes down.
  if each(false, true) { expect game.toss(Spot { x: -300, y: 400 }) }
  _ = game.go_indoors()
  _ = game.advance(10.0)
  expect game.peanuts.fates[id] is :lying(_) and game.visitors.is_empty()
  expect game.crow(:pepper).spot() == flock.perch(:pepper)
}

// The crow fetches a peanut from by the brambles, with its hunger that much above its fear.
fn fetch(edit game: Evening, name: Name, margin: Int) {
  id = lay_peanut(edit game.peanuts, near_cover)
  var crow = Crow(name, game.crow(name).mind.fear(near_cover) + margin)
  expect crow.approach(Goal { spot: near_cover, peanut: id }, near_cover)
  finish_moving(edit crow)
  game.crows[Int(name)] = crow
  game.carry_on(Int(name))
}

fn memories(game: Evening) -> List<List<mind.Memory>> { game.crows.map(crow => crow.mind.memories) }

test "on going indoors, a crow that's carrying a peanut hides it, and nobody learns from that" {
  var game = Evening(1)
  fetch(edit game, :mote, 1)
  known = memories(game)
  expect game.crow(:mote).activity == :carrying(0)
  _ = game.go_indoors()
  expect game.peanuts.fates[0] == :hidden(:mote, flock.larder(:mote)) and memories(game) == known
}

test "on going indoors, a crow that's eating finishes, and one with its head down misses that" {
  var game = Evening(1)
  fetch(edit game, :mote, 1)
  while game.crow(:mote).activity is not :burying(_) { _ = game.advance(longest_step) }
  fetch(edit game, :pepper, 40)
  _ = game.go_indoors()
  expect game.peanuts.fates[..2] == [:hidden(:mote, flock.larder(:mote)), :eaten(:pepper)]
  expect lessons(game, :pepper) == [:own_meal] and lessons(game, :mote) == [:own_snatch]
}

test "going indoors doesn't take back a toss that's about to startle a crow" {
  var game = Evening(1)
  expect game.toss(Spot { x: -130, y: 1200 })
  rest = game.flight?.toss.rest() else panic("it isn't moving")
  _ = game.advance(each(0.0, 0.5, 1.5))
  _ = game.go_indoors()
  expect game.peanuts.fates[0] == :lying(rest) and lessons(game, :pepper) == [:own_startle]
}

test "going indoors doesn't drop a peanut on a crow that would have been gone" {
  var game = evening_with([(:pepper, near_cover)])
  game.crows[Int(Name.pepper)].flee()
  expect game.toss(near_cover)
  landing = game.flight?.toss.landing() else panic("it isn't moving")
  expect game.crow(:pepper).would_startle_at(landing)
  _ = game.go_indoors()
  expect lessons(game, :pepper) == [:gentle_landing]
}

fn landings_in(news: [News]) -> List<News> {
  news.filter(item => item is :happened(event, _) and event.what is :landing(_))
}

// The news of the next landing, for a player who stays out.
fn landing_outside(game: Evening, seconds_per_frame: F64) -> List<News> {
  var outside = copy game
  loop {
    due = landings_in(outside.advance(seconds_per_frame))
    if not due.is_empty() { return due }
  }
}

fn frames_until_taken(game: Evening) -> Int {
  var outside = copy game
  for frames in 0..3600 {
    if outside.peanuts.fates[0].owner() is not none { return frames }
    _ = outside.advance(frame)
  }

  panic("nobody came")
}

test "going indoors doesn't drop a peanut on a crow that would have snatched one and gone" {
  var game = Evening(each(0..10))
  _ = game.advance(3.0)
  first = toss_and_let_stop(edit game, Spot { x: 330, y: 760 })
  for _ in 0..frames_until_taken(game) - each(12, 24, 36) { _ = game.advance(frame) }
  expect game.toss(first)
  due = landing_outside(game, frame)
  expect landings_in(game.go_indoors()) == due
  expect game.peanuts.tally() == peanuts.Tally { in_bag: 28, eaten: 0, hidden: 0, lying: 2 }
}

test "going indoors doesn't spare a crow that would have set off and been startled" {
  var frights = 0
  for seed in 0..40 {
    var game = Evening(seed)
    first = toss_and_let_stop(edit game, Spot { x: 170, y: 960 })
    expect game.toss(first)
    due = landing_outside(game, frame)
    expect landings_in(game.go_indoors()) == due
    frights += Name.all.count(name => lessons(game, name).last() == Lesson.own_startle)
  }

  expect frights > 0
}

test "whatever the crows are about, and at any frame rate, a last landing is as if you'd stayed out" {
  set_time_limit(120s)
  seed = each(0..6)
  var game = if seed < 3 { Evening(seed) } else { played_until_tuesday(seed) }
  var rng = random.new(seed)
  while game.has_tosses_left() {
    // This toss is only tried in a copy. It's aimed where a crow is, or is going, or may go.
    targets = game.crows.flat_map(crow => [crow.spot(), crow.body.destination().spot()])
      + game.peanuts.fates.filter_map(fate => if fate is :lying(spot) { spot } else { none })
    target = targets[rng.below(targets.size)]
    var tried = copy game
    if tried.toss(yard.lawn_spot(target.x, target.y)) {
      due = landing_outside(tried, 1.0 / F64(rng.between(4, 240)))
      _ = tried.advance(rng.float() * 0.5)
      expect landings_in(tried.go_indoors()) == due
    }

    if rng.chance(0.1) { _ = game.toss(players.careful_aim(game)) }
    _ = game.advance(rng.float() * 0.6)
  }
}

// Goes indoors in a copy of the evening, and checks what came of each peanut and each crow.
fn referee_going_indoors(was: Evening) {
  var now = copy was
  news = now.go_indoors()
  expect now.is_over and now.is_sound() and now.visitors == was.visitors
  expect news.last() == News.dusk and now.crows.all(crow => crow.activity == :retreating)
  referee_reactions(was, now, news)
  is_yet_to_land = was.flight?.bounces_made == 0
  for id, fate in was.peanuts.fates {
    ended = now.peanuts.fates[id]
    match fate {
      :in_air => expect ended is :lying(spot) and spot == was.flight?.toss.rest()
      :carried(name) => {
        is_fed = was.crow(name).activity is :eating(_)
        is_startled = is_yet_to_land
          and now.crow(name).mind.memories[was.crow(name).mind.memories.size..].first()?.lesson
            == Lesson.own_startle
        is_eaten = is_fed and not is_startled
        expect ended
          == (if is_eaten { Fate.eaten(name) } else { :hidden(name, flock.larder(name)) })
      }
      else => expect ended == fate
    }
  }

  if is_yet_to_land {
    expect landings_in(news) == landing_outside(was, frame)
  } else if not was.crows.any(crow => crow.activity is :eating(_)) {
    expect memories(now) == memories(was)
  }
}

test "at any moment of an evening, going indoors settles each peanut and teaches nothing of its own" {
  set_time_limit(120s)
  seed = each(0..6)
  var game = if seed < 3 { Evening(seed) } else { played_until_tuesday(seed) }
  var rng = random.new(seed)
  while game.is_in_play() {
    if rng.chance(0.1) { _ = game.toss(erratic_aim(game, seed * 4, edit rng)) }
    referee_going_indoors(game)
    _ = game.advance(rng.float() * 0.6)
  }
}

// With 1:20 left, nine peanuts are eaten, Bramble has hidden two, and one lies on the railing.
fn tuesday_after_twelve() -> (Evening, Notebook) {
  var game = Evening(1)
  var book = Notebook(game)
  players.go_indoors(edit game, edit book)
  players.sleep(edit game, edit book)
  for id in 0..12 {
    spot = if id < 11 { near_cover } else { yard.railing_spot(0) }
    _ = lay_peanut(edit game.peanuts, spot)
    game.land(spot)
    if id < 9 {
      expect game.peanuts.pick_up(id, :parson)
      game.peanuts.eat(id, :parson)
      game.teach_where_they_stand(Event { what: :meal(:parson), spot: game.crow(:parson).spot() })
    } else if id < 11 {
      expect game.peanuts.pick_up(id, :bramble)
      game.peanuts.hide(id, :bramble, flock.larder(:bramble))
    }
  }

  players.sit(edit game, edit book, 130.1)
  expect not game.has_hope()
  (game, book)
}

test "a Tuesday that's left partway keeps its counts and its courage, and none of its daylight"
    with test_tabs {
  set_time_limit(120s)
  (game, book) = tuesday_after_twelve()
  tab = porch.sit_down_to(game, book)
  courage = tab.texts(css(".courage"))
  expect porch.clock(tab) == "Tuesday 1:20 left"
  porch.go_indoors(tab)
  expect porch.totals(tab)
    == "Of thirty peanuts: 9 eaten, 2 hidden, 1 left lying and 18 still in the bag."
  expect tab.texts(css(".courage")) == courage
  porch.answer_results(tab, "Come back tomorrow")
  expect porch.clock(tab) == "Wednesday 3:00 left" and porch.tally(tab) == "30 0 0 0"
  expect 15 <= porch.hunger(tab, :bramble) <= 30
}
