const somewhere = Spot { x: 0, y: 900 }

fn drop_one(edit peanuts: Peanuts) -> Id {
  id = peanuts.toss() else panic("the bag is empty")
  peanuts.come_to_rest(id, somewhere)
  id
}

test "the bag holds thirty peanuts" {
  var peanuts = Peanuts()
  for _ in 0..30 { _ = drop_one(edit peanuts) }
  expect peanuts.toss() is none
  expect peanuts.are_all_settled()
}

test "the second crow to reach a peanut gets nothing" {
  var peanuts = Peanuts()
  id = drop_one(edit peanuts)
  expect peanuts.pick_up(id, :soot)
  expect not peanuts.pick_up(id, :mote)
  expect peanuts.fates[id].owner() == Name.soot
}

test "a peanut can't be caught in the air" {
  var peanuts = Peanuts()
  id = peanuts.toss() else panic("the bag is empty")
  expect not peanuts.pick_up(id, :soot)
}

test "the tally counts each fate" {
  var peanuts = Peanuts()
  for _ in 0..7 { _ = drop_one(edit peanuts) }
  for id in 0..4 { _ = peanuts.pick_up(id, :pepper) }
  peanuts.eat(0, :pepper)
  peanuts.eat(1, :pepper)
  peanuts.hide(2, :pepper, somewhere)
  expect peanuts.tally() == Tally { in_bag: 23, eaten: 2, hidden: 1, lying: 3 }
}
