test "a night fills the bag, sweeps the lawn, and feeds each crow what it hid that evening" {
  var monday = Evening(each(0..8))
  end_with_hidden(edit monday, [6, 2, 0, 0, 0])
  monday.visitors = [:pepper]
  var tuesday = monday.tomorrow() else panic("Monday isn't over")
  expect tuesday.day == :tuesday and tuesday.visitors.is_empty()
  expect tuesday.peanuts.tally() == peanuts.Tally { in_bag: 30, eaten: 0, hidden: 0, lying: 0 }
  expect tuesday.crows.all(crow => crow.spot() == flock.perch(crow.name()))
  expect tuesday.crows.map(crow => crow.mind.hunger) is [0, 15..=30, 35..=50, 35..=50, 35..=50]

  end_with_hidden(edit tuesday, [0, 0, 0, 0, 0])
  wednesday = tuesday.tomorrow() else panic("Tuesday isn't over")
  expect wednesday.crows.all(crow => 35 <= crow.mind.hunger <= 50)
  expect wednesday.earlier == [
    Outcome {
      tally: peanuts.Tally { in_bag: 0, eaten: 19, hidden: 8, lying: 3 },
      visitors: [:pepper],
    },
    Outcome { tally: peanuts.Tally { in_bag: 0, eaten: 27, hidden: 0, lying: 3 }, visitors: [] },
  ]
}

test "a week has five evenings, and is finished when Friday's is over" {
  var game = Evening(1)
  expect not week.has_had_toss(game)
  for day in Day.all {
    expect game.day == day and not week.is_finished(game)
    end_with_hidden(edit game, [])
    game.visitors = Name.all[Int(day)..]
    expect week.is_finished(game) == (day == :friday)
    game = game.tomorrow() else break
    expect week.has_had_toss(game)
  }

  expect game.day == :friday and week.presents(game) == 15 and week.most_presents == 25
}
