import ./flock { Name }
import ./mind { Lesson }

fn is_about(gap: Int?, centimeters: Int) -> Bool {
  gap is some(found) and (found - centimeters).abs() <= 5
}

test "each crow begins as far from the railing as its nature keeps it, however hungry it is" {
  for i, gap in [300, 360, 390, 460, 520] {
    expect is_about(gap_of(Mind(Name.all[i], 0)), gap)
    expect gap_of(Mind(Name.all[i], 0)) == gap_of(Mind(Name.all[i], 100))
  }
}

test "the ground between the lawn and the railing counts, and then the crow comes all the way" {
  var pepper = Mind(:pepper, 0)
  for _ in 0..2 { pepper.learn(:own_meal, Spot { x: 0, y: 200 }) }
  expect gap_of(pepper) is some(gap) and 10 < gap < 200
  pepper.learn(:own_meal, Spot { x: 0, y: 200 })
  expect gap_of(pepper) == 0
}

test "a crow that has been startled everywhere has no spot to measure to" {
  var mote = Mind(:mote, 100)
  for i in 0..30 { mote.learn(:own_startle, yard.cover[i % 3]) }
  expect gap_of(mote) is none
}
