// Ways to play a whole evening, for the tests of other files.
import random { Rng }
import ./courage { Gauge }
import ./evening { Evening, News }
import ./notebook { Notebook }
import ./toss { Toss }
import ./yard { Spot }

pub const frame = 1.0 / 60.0

// Waits until nobody is fetching or eating a peanut, and then for a while longer.
pub fn let_settle(edit game: Evening, pause: F64) {
  _ = game.advance(4.0)
  while game.crows.any(crow => crow.wanted() is not none or crow.activity is :eating(_)) {
    _ = game.advance(0.25)
  }

  _ = game.advance(pause)
}

// Returns where the peanut stopped.
pub fn toss_and_let_stop(edit game: Evening, aim: Spot) -> Spot {
  expect game.toss(aim)
  rest = game.flight?.toss.rest() else panic("it isn't moving")
  while game.flight is not none { _ = game.advance(frame) }
  rest
}

// A careful player aims for the nearest spot where a crow would stay to eat, and startles nobody.
pub fn careful_aim(game: Evening) -> Spot {
  railing = yard.railing_spot(0)
  if game.crows.any(crow => not game.visitors.has(crow.name()) and crow.mind.dares(railing)) {
    return railing
  }

  careful_lawn_aim(game)
}

fn careful_lawn_aim(game: Evening) -> Spot {
  for y in 200..=1200 by 50 {
    for x in [0, 100, -100, 200, -200, 300, -300, 400, -400] {
      aim = yard.lawn_spot(x, y)
      if not game.crows.any(crow => crow.mind.is_at_ease(yard.lawn_spot(x, y + 60))) { continue }
      toss = Toss.intended(aim, game.day)
      is_welcome =
        game.crows.any(crow => crow.mind.is_at_ease(toss.rest()) and crow.can_see(toss.rest()))
      if is_welcome and game.crows.all(crow => crow.spot().distance(toss.landing()) > 150) {
        return aim
      }
    }
  }

  yard.lawn_spot(0, 1050)
}

// Offers the railing only until that many crows have come.
pub fn aim_for(game: Evening, visitors: Int) -> Spot {
  is_offered = game.peanuts.fates.any(fate => fate is :lying(spot) and spot.is_on_railing())
  wants_visit = not is_offered and game.visitors.size < visitors
  if wants_visit { careful_aim(game) } else { careful_lawn_aim(game) }
}

// The more careful the player, the fewer of the tosses are foolish ones.
pub fn erratic_aim(game: Evening, care: Int, edit rng: Rng) -> Spot {
  victim = game.crows[rng.below(5)].spot()
  match rng.below(4 + care) {
    0 => yard.railing_spot(rng.between(-300, 300))
    1 => yard.lawn_spot(victim.x, victim.y)
    2 | 3 => yard.lawn_spot(rng.between(-800, 800), rng.between(200, 1200))
    else => careful_aim(game)
  }
}

// How many peanuts had been tossed when each visitor first came to the railing.
pub fn play(seed: Int, pause: F64, aim: fn(Evening) -> Spot) -> List<Int> {
  var game = Evening(seed), tossed = List<Int>()
  while game.toss(aim(game)) {
    let_settle(edit game, pause)
    while tossed.size < game.visitors.size { tossed.push(30 - game.peanuts.left()) }
  }

  tossed
}

pub fn played_until_tuesday(seed: Int) -> Evening {
  var monday = Evening(seed)
  for _ in 0..20 {
    expect monday.toss(careful_aim(monday))
    let_settle(edit monday, 0.0)
  }

  _ = monday.go_indoors()
  monday.tomorrow() else panic("Monday isn't over")
}

fn write_down(news: [News], game: Evening, edit book: Notebook, edit gauge: Gauge) {
  for item in news { book.record(item, game, edit gauge) }
}

// Lets time pass, with the notebook open.
pub fn sit(edit game: Evening, edit book: Notebook, seconds: F64) {
  var gauge = Gauge()
  write_down(game.advance(seconds), game, edit book, edit gauge)
}

// Plays carefully, and without much waiting, until the results come up.
pub fn play_out(edit game: Evening, edit book: Notebook) {
  var gauge = Gauge()
  while not game.is_over {
    if game.can_toss() { _ = game.toss(careful_aim(game)) }
    write_down(game.advance(7.0), game, edit book, edit gauge)
  }
}

pub fn go_indoors(edit game: Evening, edit book: Notebook) {
  var gauge = Gauge()
  write_down(game.go_indoors(), game, edit book, edit gauge)
}

pub fn sleep(edit game: Evening, edit book: Notebook) {
  next = game.tomorrow() else panic("there's no tomorrow yet")
  var gauge = Gauge()
  book.begin_day(game, next, edit gauge)
  game = next
}
