import ../fixtures { finish_moving, lay_peanut, tame_crow }

test "a peanut near cover is soon eaten" {
  var game = Evening(1)
  expect game.toss(near_cover)
  _ = game.advance(15.0)
  expect game.peanuts.tally() == peanuts.Tally { in_bag: 29, eaten: 1, hidden: 0, lying: 0 }
}

test "a peanut that no crow has seen draws none" {
  var without = Evening(each(0..10))
  _ = without.advance(each(0.0, 20.0, 60.0))
  spot = each(Spot { x: 520, y: 855 }, Spot { x: -420, y: 635 })
  var with_peanut = copy without
  _ = lay_peanut(edit with_peanut.peanuts, spot)
  for _ in 0..1200 {
    _ = without.advance(longest_step)
    _ = with_peanut.advance(longest_step)
    if without.crows.any(crow => crow.can_see(spot)) { return }
    expect with_peanut.crows == without.crows
  }

  panic("nobody looked")
}

test "when crows race for a peanut, one gets it and the rest are told" {
  var game = Evening(1)
  _ = game.advance(60.0)
  expect game.toss(Spot { x: 120, y: 820 })
  news = game.advance(15.0)
  winner = game.peanuts.fates[0].owner() else panic("nobody got it")
  losers =
    news.filter_map(item => if item is :beaten(loser, by) and by == winner { loser } else { none })
  expect not losers.is_empty() and not losers.has(winner)
}

// Pepper has just taken a peanut from in front of the hedge, as Soot was setting off for it.
fn race_lost_from(start: Spot) -> Evening {
  var game = evening_with([(:soot, start), (:pepper, beside_hedge)])
  id = lay_peanut(edit game.peanuts, before_hedge)
  for name in [Name.pepper, :soot] {
    expect game.crows[Int(name)].approach(Goal { spot: before_hedge, peanut: id }, beside_hedge)
  }

  finish_moving(edit game.crows[Int(Name.pepper)])
  game.carry_on(Int(Name.pepper))
  expect game.peanuts.fates[id] == :carried(:pepper)
  game
}

test "a crow that sees a rival take its peanut gives up at once" {
  game = race_lost_from(Spot { x: 250, y: 950 })
  expect game.news.has(:beaten(loser: :soot, winner: :pepper))
  expect game.crow(:soot).wanted() is none
}

test "a crow that loses a race out of sight isn't told, and comes all the way for nothing" {
  var game = race_lost_from(behind_hedge)
  expect game.crow(:soot).wanted() == 0
  while game.crow(:soot).wanted() is not none {
    expect not game.advance(longest_step).any(news => news is :beaten(_, _))
  }

  expect game.crow(:soot).spot().distance(before_hedge) == 20
  expect game.crow(:soot).held() is none and game.peanuts.fates[0].owner() == Name.pepper
}

test "a crow that has been to the railing leaves the next peanut there to a newcomer" {
  var game = Evening(1)
  for name in [Name.pepper, :mote] { game.crows[Int(name)] = tame_crow(name) }
  game.visitors = [:pepper]
  id = lay_peanut(edit game.peanuts, yard.railing_spot(0))
  _ = game.advance(15.0)
  expect game.peanuts.fates[id].owner() == Name.mote and game.visitors == [:pepper, :mote]
}

test "nobody sets off on a stroll while a peanut is moving" {
  var game = Evening(each(0..10))
  _ = game.advance(30.0)
  expect game.toss(Spot { x: 0, y: 300 })
  while game.flight is not none {
    was = copy game
    _ = game.advance(longest_step)
    for i, crow in game.crows {
      if game.flight is not none and was.crows[i].activity is :resting {
        expect crow.activity is not :approaching(_)
      }
    }
  }
}
