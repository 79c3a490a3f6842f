// Each crow's fear of the same many spots. Adding up a week's memories for all of them would hold
// up a frame, so the totals are kept, and only what a crow has learned since is added.
import ./flock { Name }
import ./mind { Mind }
import ./yard { Spot }

data Reading { mind: Mind, dreads: List<Int> }

pub type FearMap { pub readonly spots: List<Spot>, readings: Map<Name, Reading> = Map() }
  claim every _, reading in @readings {
    reading.dreads == @spots.map(spot => reading.mind.dread(spot))
  }
  claim every method { @spots == old @spots }

pub fn FearMap.new(take spots: List<Spot>) -> FearMap { FearMap { spots } }

pub fn FearMap.fears_of(edit self, thinker: Mind) -> List<Int> {
  claim result == @spots.map(spot => thinker.fear(spot))

  dreads = match @readings.get(thinker.name) {
    some(reading) if leads_to(reading.mind, thinker) => {
      List.filled_by(
        @spots.size,
        i => caught_up(reading.dreads[i], @spots[i], reading.mind, thinker),
      )
    }
    else => @spots.map(spot => thinker.dread(spot))
  }

  fears = dreads.map(dread => mind.fear_from(dread))
  @readings[thinker.name] = Reading { mind: thinker, dreads }
  fears
}

fn caught_up(dread: Int, spot: Spot, was: Mind, now: Mind) -> Int {
  proved require leads_to(was, now) and dread == was.dread(spot)
  claim result == now.dread(spot)

  learned = now.memories[was.memories.size..]
  dread + learned.sum(memory => memory.dread_at(spot, now.day))
}

// Whether it's the same crow on the same day, with all that it knew before.
fn leads_to(was: Mind, now: Mind) -> Bool {
  (was.name, was.day) == (now.name, now.day)
    and was.memories.size <= now.memories.size
    and now.memories[..was.memories.size] == was.memories
}
