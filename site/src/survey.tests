fn covers(zone: Zone, spot: Spot) -> Bool { zone.patches.any(patch => patch.has(Point.at(spot))) }

fn expect_true_to(survey: Survey, minds: [Mind]) {
  expect survey.is_of(minds)
  for spot in stations {
    expect covers(survey.daring, spot) == minds.any(thinker => thinker.dares(spot))
    expect covers(survey.at_ease, spot) == minds.any(thinker => thinker.is_at_ease(spot))
  }
}

test "the zones cover just what some crow dares, as the crows learn and get hungry" {
  var minds = [Mind(:soot, 60), Mind(:parson, 45)], survey = Survey()
  survey.update(minds)
  expect_true_to(survey, minds)

  minds[0].learn(:own_meal, Spot { x: -300, y: 600 })
  expect not survey.is_of(minds)
  survey.update(minds)
  expect_true_to(survey, minds)

  minds[1].grow_hungrier()
  expect not survey.is_of(minds)
  survey.update(minds)
  expect_true_to(survey, minds)
}

test "the railing is marked only once a crow dares it" {
  var pepper = Mind(:pepper, 100), survey = Survey()
  survey.update([pepper])
  expect survey.railing.is_empty()
  for _ in 0..3 { pepper.learn(:own_meal, yard.railing_spot(0)) }
  survey.update([pepper])
  expect survey.railing.has(yard.railing_spot(0))
}

test "a crow's fears aren't reused for one of the same name that has learned something else" {
  var fed = Mind(:soot, 60), startled = Mind(:soot, 60), survey = Survey()
  fed.learn(:own_meal, Spot { x: -300, y: 900 })
  startled.learn(:own_startle, Spot { x: -300, y: 900 })
  survey.update([fed])
  survey.update([startled])
  expect_true_to(survey, [startled])
}
