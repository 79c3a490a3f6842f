// A line of advice for wherever the evening has got to.
import ./crow { Crow }
import ./evening { Evening }
import ./week
import ./words
import ./yard

pub fn advice(game: Evening) -> Text {
  if week.is_finished(game) { return "The crows have gone to roost, and the week is done." }
  if game.is_over { return "The crows have gone to roost until tomorrow." }
  if game.has_sun_set() {
    return "The sun has set. A crow that has set off may still finish."
  }

  if game.peanuts.left() == 0 {
    if game.has_hope() {
      return "The bag is empty, but someone may yet work up the nerve."
    }

    return "That was the last peanut."
  }

  if game.peanuts.tossed() == 0 and game.day == :monday {
    return "Coax a crow all the way to your railing. Begin with a peanut in the golden grass."
  }

  newcomers = game.crows.filter(crow => not game.visitors.has(crow.name()))
  if newcomers.is_empty() {
    if game.day == :friday {
      return "All five have come to you. The rest of the bag is a feast."
    }

    return "All five have come to you. More meals near the railing will give you a start tomorrow."
  }

  if railing_advice(game, newcomers) is some(text) { return text }
  if game.is_sun_low() {
    return "The light is going. A crow has to set off before sunset."
  }

  if game.peanuts.tossed() == 0 {
    return "The scarecrow has moved, and their trust has faded. Win it back from the golden grass."
  }

  if not game.visitors.is_empty() {
    return "You’ve won over {words.list(game.visitors)}. Who else can you coax?"
  }

  pace = if game.daylight is none { "don’t rush" } else { "mind the clock" }
  "Meals and hunger both spread the gold. Keep to its near edge, and {pace}."
}

table Stretch | title: Str  | x: Int {
  middle      | "middle"    | 0
  left        | "left end"  | -200
  right       | "right end" | 200
}

fn railing_advice(game: Evening, newcomers: [Crow]) -> Text? {
  if game.crows.first_where(crow => crow.spot().is_on_railing()) is some(guest) {
    return "Sit still while {guest.name().title} is on the railing."
  }

  for fate in game.peanuts.fates {
    if fate is :lying(spot) and spot.is_on_railing() {
      if newcomers.first_where(crow => crow.mind.dares(spot)) is some(crow) {
        return "Sit still. {crow.name().title} would dare that peanut on the railing."
      }
    }
  }

  for stretch in Stretch.all {
    if newcomers.first_where(crow => crow.mind.dares(yard.railing_spot(stretch.x))) is some(crow) {
      return "{crow.name().title} would dare the {stretch.title} of the railing. Put a peanut on it!"
    }
  }

  none
}
