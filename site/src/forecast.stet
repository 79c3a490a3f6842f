// What would come of a toss, if it went just as intended and the crows stayed as they are.
import ./crow { Crow }
import ./days { Day }
import ./flock { Name }
import ./mind { Mind }
import ./toss { Toss }
import ./words
import ./yard { Spot }

pub table Worry | reason: Str {
  bad_memory    | "They remember a fright there."
  scarecrow     | "Too near the scarecrow."
  open_ground   | "Too far from cover."
  thrower       | "Too near you, for now."
  no_appetite   | "They have no appetite for it."
}

pub type Verdict =
  | startle(List<Name>)
  | occupied(List<Name>)
  | visit(List<Name>)
  | meal(List<Name>)
  | snatch(List<Name>)
  | unseen(List<Name>)
  | refusal(Worry, if_hungrier: Name?)

pub data Forecast { toss: Toss, verdict: Verdict }

pub fn Forecast.new(crows: [Crow], day: Day, aim: Spot) -> Forecast {
  toss = Toss.intended(aim, day)
  Forecast { verdict: judge(crows, toss.landing(), toss.rest()), toss }
}

// For an aim that has stayed where the last peanut was tossed. A crow there is no mistake.
pub fn Forecast.after_toss(crows: [Crow], day: Day, aim: Spot) -> Forecast {
  forecast = Forecast(crows, day, aim)
  :startle(startled) = forecast.verdict else return forecast
  Forecast { ..forecast, verdict: :occupied(startled) }
}

fn judge(crows: [Crow], landing: Spot, rest: Spot) -> Verdict {
  startled = names(crows, crow => crow.would_startle_at(landing))
  eaters = names(crows, crow => crow.can_see(rest) and crow.mind.is_at_ease(rest))
  takers = names(crows, crow => crow.can_see(rest) and crow.mind.dares(rest))
  willing = names(crows, crow => crow.mind.dares(rest))
  if not startled.is_empty() { return :startle(startled) }
  if not takers.is_empty() and rest.is_on_railing() { return :visit(takers) }
  if not eaters.is_empty() { return :meal(eaters) }
  if not takers.is_empty() { return :snatch(takers) }
  if not willing.is_empty() { return :unseen(willing) }

  boldest = crows.min_by(crow => crow.mind.fear(rest)) else panic("there are no crows")
  hopeful: Name? = if boldest.mind.fear(rest) < mind.starving { boldest.name() } else { none }
  :refusal(deciding_worry(boldest.mind, rest), if_hungrier: hopeful)
}

fn names(crows: [Crow], applies: fn(Crow) -> Bool) -> List<Name> {
  crows.filter_map(crow => if applies(crow) { crow.name() } else { none })
}

// The thrower is nearly always the largest worry, so another gets the blame if the crow would come
// without it. The scarecrow is easy to steer round, so it's blamed sooner than that.
fn deciding_worry(thinker: Mind, place: Spot) -> Worry {
  proved require not thinker.dares(place)

  // It only blames something that's near enough to that place to trouble the crow.
  claim if result == :bad_memory {
    any memory in thinker.memories {
      memory.lesson is :own_startle | :others_startle and memory.spot.distance(place) < 300
    }
  }

  claim if result == :scarecrow { place.distance(thinker.day.scarecrow) < 400 }
  claim if result == :open_ground { place.distance_to_cover() > 0 }
  claim if result == :thrower { place.distance(yard.thrower) < 1250 }

  worries = mind.worries_at(thinker.name, thinker.day, place)
  excess = thinker.fear(place) - thinker.hunger
  learned = thinker.fear(place) - worries.total()
  if learned > excess and thinker.recalls_fright_near(place) { return :bad_memory }
  if worries.scarecrow > excess / 2 { return :scarecrow }
  if worries.open_ground > excess { return :open_ground }
  if worries.thrower > 0 { :thrower } else { :no_appetite }
}

pub fn Verdict.sentence(self) -> Text {
  match self {
    :startle(crows) => "Too close! That would startle {words.list(crows)}."
    :occupied(crows) => "Another toss there would startle {words.list(crows)}."
    :visit(crows) => "{any_of(crows)} would come to the railing!"
    :meal(crows) => "{any_of(crows)} would stay and eat it there."
    :snatch(crows) => "{any_of(crows)} would only snatch it and fly."
    :unseen(crows) => "{words.list(crows)} would dare, but can't see that spot just now."
    :refusal(worry, none) => worry.reason
    :refusal(worry, some(name)) => "{worry.reason} {name.title} might, once hungrier."
  }
}

fn any_of(crows: [Name]) -> Text {
  if crows.size == Name.all.size { "Any of them" } else { words.list(crows, last_joint: "or") }
}

pub type Outlook = good | fair | poor | calm | harmful

pub fn Verdict.outlook(self) -> Outlook {
  match self {
    :visit(_) | :meal(_) => :good
    :snatch(_) => :fair
    :unseen(_) | :refusal(_, _) => :poor
    :occupied(_) => :calm
    :startle(_) => :harmful
  }
}
