// What the thrower writes down about each crow.
import json { Json }
import ./courage { Gauge, Share, gap_of, share_of }
import ./crow { Event }
import ./evening { Evening, News, Reaction }
import ./flock { Name }
import ./peanuts
import ./words
import ./yard { Spot }

// `peanut` is how many had been tossed by then.
pub data Note { peanut: Int, text: Text }

// What was written about a crow on one evening. `shares[n]` is what it dared after n peanuts.
pub data DayLog { shares: List<Share>, notes: List<Note> }

pub type Entry {
  pub readonly name: Name,
  pub readonly gap: Int?,
  pub readonly shares: List<Share>,  // `shares[n]` is what the crow dared after n peanuts.
  pub readonly notes: List<Note> = [],
  pub readonly came_at: Int? = none,  // How many peanuts had been tossed at tonight's first visit.
  pub readonly earlier: List<DayLog> = [],  // One for each finished evening, from Monday.
}

pub Entry is Json

pub fn Entry.share(self) -> Share { @shares[@shares.size - 1] }

// From Monday's to this evening's.
pub fn Entry.logs(self) -> List<DayLog> { @earlier + [DayLog { shares: @shares, notes: @notes }] }

pub type Notebook { pub readonly entries: List<Entry> }
pub Notebook is Json

pub fn Notebook.new(game: Evening) -> Notebook {
  Notebook {
    entries: game.crows.map(crow => Entry {
      name: crow.name(),
      gap: gap_of(crow.mind),
      shares: [share_of(crow.mind)],
    }),
  }
}

// Starts each crow's log for the evening that follows `yesterday`, with a note of the night.
pub fn Notebook.begin_day(edit self, yesterday: Evening, game: Evening, edit gauge: Gauge) {
  for edit entry in @entries {
    thinker = game.crow(entry.name).mind
    var next = Entry {
      name: entry.name,
      gap: gap_of(thinker),
      shares: [gauge.share_of(thinker)],
      earlier: entry.logs(),
    }

    next.notes.push(Note { peanut: 0, text: note_on_night(entry, next, yesterday, game) })
    entry = next
  }
}

fn note_on_night(was: Entry, now: Entry, yesterday: Evening, game: Evening) -> Text {
  courage = "courage {was.share()}% → {now.share()}% ({words.gap(now.gap)})"
  (before, after) = (yesterday.crow(now.name).mind.hunger, game.crow(now.name).mind.hunger)
  hidden = yesterday.peanuts.hidden_by(now.name)
  reason = if hidden == 0 { "" } else { " (hid {hidden.with_noun("peanut", "peanuts")})" }
  "Overnight: {courage}, hunger {before}% → {after}%{reason}."
}

// Whether it has the evening's crows, with their courage as it is now, its visitors, and a
// log for each earlier evening.
pub fn Notebook.is_true_to(self, game: Evening) -> Bool {
  tossed = game.peanuts.tossed()
  @entries.map(entry => entry.name) == Name.all and @entries.all(entry => {
    thinker = game.crow(entry.name).mind
    has_come = entry.came_at is some(peanut) and 1 <= peanut <= tossed
    entry.gap == gap_of(thinker)
      and entry.shares.last() == share_of(thinker)
      and entry.shares.size <= tossed + 1
      and entry.earlier.size == game.earlier.size
      and entry.earlier.all(log => 1 <= log.shares.size <= peanuts.bag_size + 1)
      and (if game.visitors.has(entry.name) { has_come } else { entry.came_at is none })
  })
}

// The entry of the crow that has the least way to go.
pub fn Notebook.boldest(self) -> Entry {
  @entries.min_by(entry => entry.gap else Int.max_value()) else panic("there are no crows")
}

pub fn Notebook.record(edit self, news: News, game: Evening, edit gauge: Gauge) {
  peanut = game.peanuts.tossed()
  for edit entry in @entries {
    if note_on(entry.name, news) is some(text) { entry.notes.push(Note { peanut, text }) }
    if news == :first_visit(entry.name) { entry.came_at = peanut }
    if news is :happened(_, _) {
      thinker = game.crow(entry.name).mind
      entry.gap = gap_of(thinker)
      while entry.shares.size <= peanut { entry.shares.push(entry.share()) }
      entry.shares[peanut] = gauge.share_of(thinker)
    }
  }
}

fn note_on(name: Name, news: News) -> Text? {
  match news {
    :happened(event, reactions) => note_on_event(name, event, reactions)
    :beaten(loser, winner) if loser == name => "Lost the race to {winner.title}."
    :buried(owner) if owner == name => "Buried a peanut for later."
    :first_visit(visitor) if visitor == name => "Came to the railing!"
    else => none
  }
}

fn note_on_event(name: Name, event: Event, reactions: [Reaction]) -> Text? {
  reaction = try reactions.first_where(other => other.name == name)
  place = if event.spot.is_on_railing() {
    "on the railing"
  } else {
    "{words.meters(event.spot.distance_to_railing())} from the railing"
  }

  match (event.what, reaction.lesson) {
    (:meal(_), some(:own_meal)) => "Ate a peanut {place}."
    (:meal(eater), some(_)) => "Watched {eater.title} eat in peace."
    (:meal(eater), none) => "Couldn’t see {eater.title}’s meal."
    (:snatch(_), some(:own_snatch)) => "Snatched a peanut {place}."
    (:snatch(taker), some(_)) => "Watched {taker.title} snatch one."
    (:snatch(taker), none) => "Couldn’t see {taker.title}’s snatch."
    (_, some(:own_startle)) => "Startled by a close landing!"
    (_, some(:others_startle)) => "Saw {words.list(reaction.frights_seen)} take fright."
    (_, some(_)) => "Saw one land at a polite distance."
    (_, none) => "Couldn’t see where that one landed."
  }
}
