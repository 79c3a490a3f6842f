// The tests of each part are beside it, in evening/, and share these spots and helpers.
import ./fixtures { crow_at, lay_peanut }

const near_cover = Spot { x: 120, y: 1000 }
const behind_hedge = Spot { x: 400, y: 1000 }
const before_hedge = Spot { x: 400, y: 790 }
const beside_hedge = Spot { x: 300, y: 780 }

// The crows that aren't named stay on their perches.
fn evening_with(places: [(Name, Spot)]) -> Evening {
  var game = Evening(1)
  for (name, spot) in places { game.crows[Int(name)] = crow_at(name, spot) }
  game
}

fn lessons(game: Evening, name: Name) -> List<Lesson> {
  game.crow(name).mind.memories.map(memory => memory.lesson)
}

// Ends the evening with that many peanuts hidden by each crow, three left lying and the rest eaten.
fn end_with_hidden(edit game: Evening, counts: [Int]) {
  for i, count in counts {
    for _ in 0..count {
      id = lay_peanut(edit game.peanuts, near_cover)
      expect game.peanuts.pick_up(id, Name.all[i])
      game.peanuts.hide(id, Name.all[i], flock.larder(Name.all[i]))
    }
  }

  while game.peanuts.left() > 3 {
    id = lay_peanut(edit game.peanuts, near_cover)
    expect game.peanuts.pick_up(id, :parson)
    game.peanuts.eat(id, :parson)
  }

  for _ in 0..3 { _ = lay_peanut(edit game.peanuts, yard.railing_spot(0)) }
  expect game.tomorrow() is none
  _ = game.advance(70.0)
}

fn fresh_tuesday() -> Evening {
  var monday = Evening(1)
  end_with_hidden(edit monday, [])
  monday.tomorrow() else panic("Monday isn't over")
}

test "the same seed and tosses always give the same evening" {
  var game = Evening(1)
  for aim in [Spot { x: 170, y: 960 }, Spot { x: 330, y: 760 }, Spot { x: -130, y: 1200 }] {
    expect game.toss(aim)
    for _ in 0..15 { _ = game.advance(1.0) }
  }

  expect game.peanuts.fates[..3] == [:eaten(:parson), :eaten(:bramble), :eaten(:parson)]
  expect game.crows.map(crow => crow.mind.hunger) == [100, 69, 100, 37, 100]
  expect game.crows.map(crow => crow.mind.memories.size) == [6, 6, 6, 5, 6]
}

test "only one peanut moves at a time" {
  var game = Evening(1)
  expect game.toss(near_cover) and not game.toss(near_cover)
  expect game.peanuts.left() == 29
}
