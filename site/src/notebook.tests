import ./crow { Fright, Happening }
import ./mind { Mind }
import ./players
import ./yard

const spot = Spot { x: 490, y: 380 }

fn note(what: Happening, lesson: mind.Lesson?) -> Text? {
  reactions = [
    Reaction { name: :pepper, lesson: :own_startle },
    Reaction { name: :soot, lesson: :own_startle },
    Reaction { name: :mote, lesson, frights_seen: [:soot] },
  ]
  note_on_event(:mote, Event { what, spot }, reactions)
}

test "a note says what the crow did, saw or missed" {
  expect note(:meal(:mote), :own_meal) == "Ate a peanut 4.6 m from the railing."
  expect note(:meal(:parson), :others_meal) == "Watched Parson eat in peace."
  expect note(:meal(:parson), none) == "Couldn’t see Parson’s meal."
  expect note(:snatch(:mote), :own_snatch) == "Snatched a peanut 4.6 m from the railing."
  frights = [Fright { name: :pepper, spot }, Fright { name: :soot, spot }]
  expect note(:landing(frights), :others_startle) == "Saw Soot take fright."
  expect note_on(:mote, :beaten(loser: :mote, winner: :soot)) == "Lost the race to Soot."
  expect note_on(:soot, :beaten(loser: :mote, winner: :soot)) is none
  expect note_on(:mote, :buried(:mote)) == "Buried a peanut for later."
  expect note_on(:soot, :buried(:mote)) is none
}

test "the notebook has a share for each peanut, and a visitor's gap has closed" {
  var game = Evening(3)
  var book = Notebook(game)
  while game.visitors.is_empty() {
    expect game.toss(players.careful_aim(game))
    players.sit(edit game, edit book, 12.0)
  }

  expect book.entries.map(entry => entry.gap) == game.crows.map(crow => gap_of(crow.mind))
  expect book.entries.map(entry => entry.share()) == game.crows.map(crow => share_of(crow.mind))
  entry = book.entries[Int(game.visitors[0])]
  expect entry.shares.size == game.peanuts.tossed() + 1
  expect entry.came_at == game.peanuts.tossed()
  expect entry.shares[0] < entry.share() and entry.gap == 0
  expect entry.notes.any(written => written.text == "Came to the railing!")
}

test "a crow that has eaten by the pumpkins has no further to go than it came" {
  var bramble = Mind(:bramble, 100)
  bramble.learn(:gentle_landing, Spot { x: 480, y: 330 })
  bramble.learn(:own_meal, Spot { x: 490, y: 380 })

  // The meal was 4.6 m from the end of the railing.
  gap = gap_of(bramble) else panic("it dares nowhere")
  expect gap <= 460
  expect gap_of(Mind(:bramble, 100)) is some(first) and gap < first
}

// What a crow makes of a gentle first landing, and of the meal that follows.
fn after_first_meal(name: Name, landing: Spot, eater: Name, meal: Spot) -> Mind {
  var thinker = Mind(name, 50)
  thinker.learn(:gentle_landing, landing)
  thinker.learn(if name == eater { :own_meal } else { :others_meal }, meal)
  thinker
}

fn figures(thinker: Mind) -> Text {
  "{words.meters(gap_of(thinker) else panic("it dares nowhere"))}, {share_of(thinker)}%"
}

test "a first meal by the pumpkins shows in every crow's courage" {
  minds = Name.all.map(name => after_first_meal(name, Spot { x: 480, y: 330 }, :bramble, spot))
  bramble = minds[Int(Name.bramble)]
  expect gap_of(bramble) is some(260..=280) and share_of(bramble) == 65
  expect figures(minds[Int(Name.mote)]) == "4.3 m, 55%"
  for thinker in minds { expect share_of(thinker) > share_of(Mind(thinker.name, 50)) }
}

test "a first meal behind the scarecrow wins more of the lawn, though none of it is nearer" {
  pepper = after_first_meal(:pepper, Spot { x: 150, y: 800 }, :pepper, Spot { x: 160, y: 860 })
  expect figures(pepper) == "3.0 m, 72%"
}

test "a night takes a well fed crow from all the way to 2.8 m, and from 83% of the lawn to 72%" {
  var pepper = Mind(:pepper, 50)
  for _ in 0..20 { pepper.learn(:gentle_landing, spot) }
  for _ in 0..4 { pepper.learn(:own_meal, yard.railing_spot(0)) }
  expect figures(pepper) == "0.0 m, 83%"
  expect figures(pepper.after_night(50)) == "2.8 m, 72%"
}

test "a new evening keeps yesterday's log, and opens with one note of the night" {
  set_time_limit(120s)
  var game = Evening(3)
  var book = Notebook(game)
  players.play_out(edit game, edit book)
  (monday, closed) = (copy game, copy book)
  players.sleep(edit game, edit book)
  expect book.is_true_to(game) and not closed.is_true_to(game)
  expect Name.all.any(name => monday.peanuts.hidden_by(name) > 0)
  for i, entry in book.entries {
    was = closed.entries[i]
    expect entry.earlier == [DayLog { shares: was.shares, notes: was.notes }]
    expect entry.came_at is none and entry.share() < was.share()
    [Note { peanut: 0, text }] = entry.notes else panic("there isn't just one note")
    expect text.contains("courage {was.share()}% → {entry.share()}% ({words.gap(entry.gap)})")
    expect text.contains("hunger {monday.crows[i].mind.hunger}% → {game.crows[i].mind.hunger}%")
    hidden = monday.peanuts.hidden_by(entry.name)
    expect if hidden == 0 { text.ends_with("%.") } else { text.contains("% (hid {hidden} peanut") }
  }
}
