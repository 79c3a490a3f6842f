// The player's best evenings, which are kept in the browser.
import json { Json }

pub data Record { fewest_peanuts: Int? = none, most_visitors: Int = 0 }
pub Record is Json

// `visitors` crows have come to the railing so far this evening, with `tossed` peanuts tossed.
pub fn Record.note_visit(edit self, visitors: Int, tossed: Int) {
  @fewest_peanuts = min(tossed, @fewest_peanuts else tossed)
  @most_visitors = max(visitors, @most_visitors)
}

test "a record only gets better" {
  var best = Record {}
  best.note_visit(1, 18)
  best.note_visit(2, 25)
  best.note_visit(1, 21)
  expect best == Record { fewest_peanuts: 18, most_visitors: 2 }
  best.note_visit(1, 16)
  expect best == Record { fewest_peanuts: 16, most_visitors: 2 }
}
