import ./crow { Fright, Happening }
import ./mind { Mind }
import ./players

const spot = Spot { x: 490, y: 380 }

fn note(what: Happening, lesson: mind.Lesson?) -> Text? {
  reactions = [
    Reaction { name: :pepper, lesson: :own_startle },
    Reaction { name: :soot, lesson: :own_startle },
    Reaction { name: :mote, lesson, frights_seen: [:soot] },
  ]
  note_on_event(:mote, Event { what, spot }, reactions)
}

test "a note says what the crow did, saw or missed" {
  expect note(:meal(:mote), :own_meal) == "Ate a peanut 4.6 m from the railing."
  expect note(:meal(:parson), :others_meal) == "Watched Parson eat in peace."
  expect note(:meal(:parson), none) == "Couldn’t see Parson’s meal."
  expect note(:snatch(:mote), :own_snatch) == "Snatched a peanut 4.6 m from the railing."
  frights = [Fright { name: :pepper, spot }, Fright { name: :soot, spot }]
  expect note(:landing(frights), :others_startle) == "Saw Soot take fright."
  expect note_on(:mote, :beaten(loser: :mote, winner: :soot)) == "Lost the race to Soot."
  expect note_on(:soot, :beaten(loser: :mote, winner: :soot)) is none
  expect note_on(:mote, :buried(:mote)) == "Buried a peanut for later."
  expect note_on(:soot, :buried(:mote)) is none
}

test "the notebook has a gap for each peanut, and a visitor's has closed" {
  var game = Evening(3)
  var book = Notebook(game)
  while game.visitors.is_empty() {
    expect game.toss(players.careful_aim(game))
    for news in game.advance(12.0) { book.record(news, game) }
  }

  expect book.entries.map(page => page.gap()) == game.crows.map(crow => gap_of(crow.mind))
  entry = book.entries[Int(game.visitors[0])]
  expect entry.gaps.size == game.peanuts.tossed() + 1
  expect entry.came_at == game.peanuts.tossed()
  expect entry.gaps[0] is some(1..=1200) and entry.gap() == 0
  expect entry.notes.any(written => written.text == "Came to the railing!")
}

test "a crow that has eaten by the pumpkins has no further to go than it came" {
  var bramble = Mind(:bramble, 100)
  bramble.learn(:gentle_landing, Spot { x: 480, y: 330 })
  bramble.learn(:own_meal, Spot { x: 490, y: 380 })

  // The meal was 4.6 m from the end of the railing.
  gap = gap_of(bramble) else panic("it dares nowhere")
  expect gap <= 460
  expect gap_of(Mind(:bramble, 100)) is some(first) and gap < first
}
