// Puts crows and peanuts where the tests of other files need them.
import ./crow { Crow, Event, Goal }
import ./flock { Name }
import ./mind { Lesson }
import ./peanuts { Id, Peanuts }
import ./yard { Spot }

pub fn finish_moving(edit crow: Crow) {
  while not crow.body.is_done() { crow.advance(0.05) }
}

pub fn witness(edit crow: Crow, event: Event) -> Lesson? { crow.witness(event, crow.vantage()) }

// A starving crow that has learned nothing, and stands at the spot.
pub fn crow_at(name: Name, spot: Spot) -> Crow {
  var crow = Crow(name, 100)
  expect crow.approach(Goal { spot }, spot)
  finish_moving(edit crow)
  crow.rest(0.0)
  crow
}

// A starving crow on its perch, that has seen enough meals to dare the middle of the railing.
pub fn tame_crow(name: Name) -> Crow {
  var crow = Crow(name, 100)
  spot = yard.railing_spot(0)
  while not crow.mind.dares(spot) { _ = witness(edit crow, Event { what: :meal(name), spot }) }
  crow
}

// Takes a peanut from the bag and lays it down, with no landing for the crows to see.
pub fn lay_peanut(edit peanuts: Peanuts, spot: Spot) -> Id {
  id = peanuts.toss() else panic("the bag is empty")
  peanuts.come_to_rest(id, spot)
  id
}
