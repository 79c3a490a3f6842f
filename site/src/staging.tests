// Puts crows where the tests of other files need them.
import ./crow { Crow, Goal }
import ./flock { Name }
import ./yard { Spot }

pub fn finish_moving(edit crow: Crow) {
  while not crow.body.is_done() { crow.advance(0.05) }
}

// A starving crow that has learned nothing, and stands at the spot.
pub fn crow_at(name: Name, spot: Spot) -> Crow {
  var crow = Crow(name, 100)
  expect crow.approach(Goal { spot }, spot)
  finish_moving(edit crow)
  crow.rest(0.0)
  crow
}
