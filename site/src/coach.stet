// A line of advice for wherever the evening has got to.
import ./evening { Evening }
import ./words
import ./yard

pub fn advice(game: Evening) -> Text {
  if game.is_over { return "The crows have gone to roost." }
  if game.peanuts.left() == 0 {
    if game.has_hope() {
      return "The bag is empty, but someone may yet work up the nerve."
    }

    return "That was the last peanut."
  }

  if game.peanuts.tossed() == 0 {
    return "Coax a crow all the way to your railing. Begin with a peanut in the golden grass."
  }

  waiting = game.crows.filter(crow => not game.visitors.has(crow.name()))
  if waiting.is_empty() {
    return "All five have come to you. The rest of the bag is a feast."
  }

  ready = waiting.filter(crow => crow.mind.dares(yard.railing_spot(0))).map(crow => crow.name())
  if not ready.is_empty() {
    return "{words.list(ready)} would dare the railing now. Put a peanut on it!"
  }

  if not game.visitors.is_empty() {
    return "You’ve won over {words.list(game.visitors)}. Who else can you coax?"
  }

  "Each safe meal spreads the gold, and so does hunger. Keep to its near edge, and don’t rush."
}
