// The player's best results, which are kept in the browser.
import json { Json }
import ./days { Day }

// The first two are a Monday's, and the last is a finished week's.
pub data Record { fewest_peanuts: Int? = none, most_visitors: Int = 0, most_presents: Int? = none }
pub Record is Json

// `visitors` crows have come to the railing so far this evening, with `tossed` peanuts tossed.
pub fn Record.note_visit(edit self, day: Day, visitors: Int, tossed: Int) {
  if day != :monday { return }
  @fewest_peanuts = min(tossed, @fewest_peanuts else tossed)
  @most_visitors = max(visitors, @most_visitors)
}

pub fn Record.note_week(edit self, presents: Int) {
  @most_presents = max(presents, @most_presents else presents)
}

test "a record only gets better" {
  var best = Record {}
  best.note_visit(:monday, 1, 18)
  best.note_visit(:monday, 2, 25)
  best.note_visit(:monday, 1, 21)
  expect best == Record { fewest_peanuts: 18, most_visitors: 2 }
  best.note_visit(:monday, 1, 16)
  expect best == Record { fewest_peanuts: 16, most_visitors: 2 }
  for presents in [12, 17, 9] { best.note_week(presents) }
  expect best == Record { fewest_peanuts: 16, most_visitors: 2, most_presents: 17 }
}

test "only a Monday's visit counts" {
  var best = Record { fewest_peanuts: 16, most_visitors: 2 }
  best.note_visit(Day.all[each(1..5)], 5, 3)
  expect best == Record { fewest_peanuts: 16, most_visitors: 2 }
}
