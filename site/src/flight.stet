// A peanut that's on the move, and how far along its toss it has got.
import ./peanuts { Id }
import ./toss { Toss }
import ./yard { Spot }

pub data Flight { id: Id, toss: Toss, seconds: F64 = 0.0, bounces_made: Int = 0 }

// Lets time pass, and returns where the peanut bounced.
pub fn Flight.advance(edit self, seconds: F64) -> List<Spot> {
  @seconds += seconds
  var spots = List<Spot>()
  while @toss.bounces.get(@bounces_made) is some(bounce) and bounce.seconds <= @seconds {
    spots.push(bounce.spot)
    @bounces_made += 1
  }

  spots
}

pub fn Flight.is_sound(self) -> Bool {
  @toss.is_sound()
    and 0.0 <= @seconds < @toss.seconds()
    and @bounces_made == @toss.bounces.count(bounce => bounce.seconds <= @seconds)
}
