import ./fixtures { lay_peanut }

const somewhere = Spot { x: 0, y: 900 }

test "the bag holds thirty peanuts" {
  var peanuts = Peanuts()
  for _ in 0..30 { _ = lay_peanut(edit peanuts, somewhere) }
  expect peanuts.toss() is none
  expect peanuts.tally() == Tally { in_bag: 0, eaten: 0, hidden: 0, lying: 30 }
}

test "the second crow to reach a peanut gets nothing" {
  var peanuts = Peanuts()
  id = lay_peanut(edit peanuts, somewhere)
  expect peanuts.pick_up(id, :soot)
  expect not peanuts.pick_up(id, :mote)
  expect peanuts.fates[id].owner() == Name.soot
}

test "a peanut can't be caught in the air" {
  var peanuts = Peanuts()
  id = peanuts.toss() else panic("the bag is empty")
  expect not peanuts.pick_up(id, :soot)
}

test "the tally counts each fate" {
  var peanuts = Peanuts()
  for _ in 0..7 { _ = lay_peanut(edit peanuts, somewhere) }
  for id in 0..4 { _ = peanuts.pick_up(id, :pepper) }
  peanuts.eat(0, :pepper)
  peanuts.eat(1, :pepper)
  peanuts.hide(2, :pepper, somewhere)
  expect peanuts.tally() == Tally { in_bag: 23, eaten: 2, hidden: 1, lying: 3 }
}
