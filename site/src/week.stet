// How the week has gone so far.
import ./days { Day }
import ./evening { Evening }
import ./flock { Name }
import ./peanuts { Tally }

pub const most_presents = Day.all.size * Name.all.size

// What came of one evening. Each visitor left a present.
pub data Outcome { tally: Tally, visitors: List<Name> }

// Whether an evening could have ended that way.
pub fn Outcome.is_sound(self) -> Bool {
  Tally { in_bag, eaten, hidden, lying } = @tally
  [in_bag, eaten, hidden, lying].all(count => 0 <= count <= peanuts.bag_size)
    and Set.of(@visitors).size == @visitors.size
    and @visitors.size <= eaten + hidden
}

// From Monday to this evening.
pub fn outcomes(game: Evening) -> List<Outcome> { game.earlier + [game.outcome()] }

pub fn presents(game: Evening) -> Int { outcomes(game).sum(outcome => outcome.visitors.size) }

pub fn is_finished(game: Evening) -> Bool { game.is_over and game.day == :friday }

pub fn has_had_toss(game: Evening) -> Bool {
  outcomes(game).any(outcome => outcome.tally.in_bag < peanuts.bag_size)
}
