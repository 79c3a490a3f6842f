import test_tabs { BrowserTab, css, wait }
import ./evening { Evening }
import ./flock { Name }
import ./keys
import ./notebook { Notebook }
import ./players
import ./porch { aim_at, by_brambles, clock, in_bag, sit_down_in_small_tab, tally, toss_at }
import ./yard

with test_tabs

// Plays as a person might, by the page's own words, and returns how far out the peanut was aimed.
fn follow_advice(tab: BrowserTab, last_y: Int) -> Int {
  if tab.has_text(css(".coach"), "Put a peanut on it!") {
    advice = tab.texts(css(".coach"))[0]
    x = if advice.contains("left end") {
      -200
    } else if advice.contains("right end") {
      200
    } else {
      0
    }

    toss_at(tab, yard.railing_spot(x))
    return last_y
  }

  if tab.has_text(css(".coach"), "Sit still") { return last_y }
  for y in max(last_y - 120, 200)..1200 by 40 {
    spot = yard.lawn_spot(min(y / 2, 280), y)
    aim_at(tab, spot)
    if tab.has_text(css(".forecast"), "stay and eat") {
      toss_at(tab, spot)
      return y
    }
  }

  last_y
}

test "following the page's advice wins a visit, which is told at dusk and remembered" {
  set_time_limit(300s)
  tab = sit_down_in_small_tab()
  var y = 900
  for _ in 0..40 {
    if tab.count(css(".gift")) > 0 { break }
    y = follow_advice(tab, y)
    wait(10s)
  }

  expect tab.count(css(".gift")) == 1
  tossed = 30 - in_bag(tab)
  name = tab.texts(css(".entry:has(.gift) button"))[0]
  expect tab.has_text(css(".toast"), "{name} came to the railing")

  // These land where no crow will go in a hurry, and none of them is on the railing.
  for _ in tossed..30 {
    toss_at(tab, yard.lawn_spot(-330, 200))
    wait(2s)
  }

  expect test_tabs.becomes_true(200s, () => tab.is_visible("You made a friend"))
  expect tab.has_text(css(".visitors"), "{name} came after {tossed} peanuts")
  expect tab.texts(css(".best"))
    == ["Your best on a Monday: a visit after {tossed} peanuts, and 1 crow in one evening."]
  expect tab.stored(:local, "record") == "\{\"fewest_peanuts\":{tossed},\"most_visitors\":1}"
}

test "an evening of offering only the railing ends with nobody, and Tuesday follows" {
  set_time_limit(180s)
  tab = sit_down_in_small_tab()
  toss_at(tab, by_brambles)
  wait(8s)
  for _ in 0..29 {
    toss_at(tab, yard.railing_spot(0))
    wait(1500ms)
  }

  expect tab.texts(css(".coach")) == ["That was the last peanut."]
  toss_at(tab, by_brambles)
  wait(4s)
  expect tab.is_visible("Not tonight") and tab.count(css(".best")) == 0
  expect tab.texts(css(".totals")) == ["Of thirty peanuts: 1 eaten, 0 hidden and 29 left lying."]

  // The only peanut that was fetched lay 10 m out, so this is a measure of courage and no more.
  gaps = tab.texts(css(".gap")).map(text => text.replace(" to go", ""))
  least = gaps.min() else panic("there are no crows")
  boldest = tab.texts(css(".entry h3 button"))[gaps.find(least) else panic("it's in the list")]
  expect tab.texts(css(".verdict"))
    == ["{boldest} was the boldest, with the courage to come within {least} of the railing."]

  expect tab.texts(css(".tomorrow")) == ["Tomorrow is Tuesday, with 3:30 of daylight."]
  tab.click("Come back tomorrow")
  expect tally(tab) == "30 0 0 0" and not tab.is_visible("Not tonight")
  expect clock(tab) == "Tuesday 3:30 left"
}

// Plays a Monday with care until that moment, offering the railing to only that many crows, and
// then goes indoors through the page. Most seeds would do. All five have to come in the end, one at
// a time, and Pepper has to be alone in daring the railing first.
fn go_indoors_when(visitors: Int, is_reached: fn(Evening, Notebook) -> Bool) -> BrowserTab {
  var evening = Evening(1)
  var book = Notebook(evening)
  while not is_reached(evening, book) {
    expect not evening.is_over
    _ = evening.toss(players.aim_for(evening, visitors))
    players.sit(edit evening, edit book, 9.0)
  }

  tab = porch.sit_down_to(evening, book)
  porch.go_indoors(tab)
  tab
}

test "the results are headed by how many crows came" {
  set_time_limit(180s)
  (visitors, heading) = each(
    (2, "Two crows came to you"),
    (3, "Three crows came to you"),
    (4, "Four crows came to you"),
    (5, "The whole flock came to you"),
  )
  tab = go_indoors_when(visitors, (game, _) => game.visitors.size == visitors)
  expect tab.texts(css(".ending h2")) == [heading]
}

test "if nobody came, the results name the crow that had the courage to" {
  set_time_limit(120s)
  tab = go_indoors_when(0, (_, book) => book.entries.any(entry => entry.gap == 0))
  expect tab.texts(css(".gap")).map(gap => gap == "all the way")
    == [true, false, false, false, false]
  expect tab.texts(css(".ending h2")) == ["Not tonight"]
  expect tab.texts(css(".verdict"))
    == ["Pepper had the courage for the railing, and needed only a peanut there and an appetite."]
}

test "a player who's still tossing when dusk falls doesn't lose the results" {
  set_time_limit(180s)
  tab = sit_down_in_small_tab()
  for _ in 0..30 { tab.press("down") }
  for _ in 0..30 {
    tab.press("space")
    wait(1500ms)
  }

  aim_at(tab, by_brambles)
  expect test_tabs.becomes_true(10s, () => tab.is_visible("Not tonight"))
  results = tab.texts(css(".ending"))

  // Nothing that plays the game answers the dialog: not a click on the yard, nor any of its keys.
  tab.pointer_down()
  tab.pointer_up()
  expect tab.texts(css(".ending")) == results
  for command in keys.commands {
    tab.press(command.keys)
    expect tab.texts(css(".ending")) == results and tally(tab) == "0 0 0 30"
  }

  // The keyboard still reaches the buttons, once their first second is over.
  wait(1s)
  for key in ["tab", "tab", "space"] { tab.press(key) }
  expect tally(tab) == "30 0 0 0"
}

// Puts the whole bag on the railing, and returns within a quarter of a second of the results.
fn sit_until_dusk() -> BrowserTab {
  tab = sit_down_in_small_tab()
  for _ in 0..30 {
    toss_at(tab, yard.railing_spot(0))
    wait(1500ms)
  }

  expect not tab.is_visible("Not tonight")
  while not tab.is_visible("Not tonight") { wait(250ms) }
  tab
}

test "a click just as dusk falls doesn't bring tomorrow, and nor does a reload" {
  set_time_limit(180s)
  tab = sit_until_dusk()
  tab.click("Come back tomorrow")
  expect tally(tab) == "0 0 0 30" and tab.is_visible("Not tonight")
  tab.reload()
  expect tab.texts(css(".totals")) == ["Of thirty peanuts: 0 eaten, 0 hidden and 30 left lying."]
  wait(2s)
  tab.click("Come back tomorrow")
  expect tally(tab) == "30 0 0 0"
  tab.reload()
  expect tally(tab) == "30 0 0 0" and not tab.is_visible("Not tonight")
}

type Presser = mouse | finger | space | enter

fn begin_press(tab: BrowserTab, presser: Presser, button: Str) {
  match presser {
    :mouse => {
      tab.point_at(button, 20.0, 15.0)
      tab.pointer_down()
    }
    :finger => tab.finger_down(button, 20.0, 15.0)
    :space | :enter => {
      tab.focus(button)
      tab.key_down(presser.name)
    }
  }
}

fn end_press(tab: BrowserTab, presser: Presser) {
  match presser {
    :mouse => tab.pointer_up()
    :finger => tab.finger_up()
    :space | :enter => {
      tab.key_repeat(presser.name)
      tab.key_up(presser.name)
    }
  }
}

test "no button of the results takes a press that begins in their first second, however it ends" {
  set_time_limit(300s)
  presser = Presser.all[each(0..4)]
  tab = sit_until_dusk()
  buttons = tab.texts(css(".ending button"))
  for pause in [0ms, 700ms] {
    wait(pause)
    for button in buttons {
      begin_press(tab, presser, button)
      end_press(tab, presser)
      expect tab.is_visible("Not tonight")
    }
  }

  // This one is held until the first second is over.
  button = buttons[Int(presser) % buttons.size]
  begin_press(tab, presser, button)
  wait(400ms)
  end_press(tab, presser)
  expect tab.is_visible("Not tonight")

  begin_press(tab, presser, button)
  end_press(tab, presser)
  expect not tab.is_visible("Not tonight")
}

const best_monday = `{"fewest_peanuts":16,"most_visitors":3}`

// How many crows are offered the railing on each day.
const visitors_by_day = [5, 5, 4, 2, 1]

// If the crows' ways change, any other seed will do in which just that many come, and Thursday's
// first comes after fewer than 16 peanuts, which would beat `best_monday` if it counted.
const seed_for_seventeen_presents = 26

// Plays that week, stops a turn short of the moment that's asked for, and opens the page there.
fn sit_down_short_of(is_reached: fn(Evening) -> Bool) -> BrowserTab {
  var evening = Evening(seed_for_seventeen_presents)
  var book = Notebook(evening)
  players.play_out(edit evening, edit book)
  loop {
    if evening.is_over { players.sleep(edit evening, edit book) }
    _ = evening.toss(players.aim_for(evening, visitors_by_day[Int(evening.day)]))
    var next = copy evening, next_book = copy book
    players.sit(edit next, edit next_book, 4.5)
    if is_reached(next) { break }
    (evening, book) = (next, next_book)
  }

  tab = porch.sit_down_to(evening, book)
  tab.store(:local, "record", best_monday)
  porch.shrink(tab)
  tab
}

test "an early visit on a later day leaves a present, but isn't a best result" {
  set_time_limit(180s)
  tab = sit_down_short_of(game => game.day == :thursday and not game.visitors.is_empty())
  expect tab.count(css(".gift")) == 0
  expect test_tabs.becomes_true(10s, () => tab.count(css(".gift")) == 1)
  expect 30 - in_bag(tab) < 16
  expect tab.stored(:local, "record") == best_monday
}

test "an evening with no visitors keeps the presents so far, and an unfinished week is no best" {
  set_time_limit(120s)
  tab = porch.sit_down_with(:tuesday, 1.0)
  wait(2s)
  expect tab.texts(css(".totals"))
    == ["Of thirty peanuts: 0 eaten, 0 hidden, 0 left lying and 30 still in the bag."]
  expect tab.is_visible("Not tonight") and tab.is_visible("So far: 5 presents of 25")
  expect tab.texts(css(".days dt")) == ["Monday", "Tuesday"]
  expect tab.texts(css(".days dd"))[1] == "Nobody came."
  expect tab.is_visible("Tomorrow is Wednesday, with 3:00 of daylight.")
  expect tab.stored(:local, "record") is none
}

test "Friday's results sum up the week, which is kept as the best, and a new week starts afresh" {
  set_time_limit(180s)
  tab = sit_down_short_of(game => week.is_finished(game))
  expect test_tabs.becomes_true(20s, () => tab.is_visible("Your week: 17 presents of 25"))
  expect tab.texts(css(".days dt")) == ["Monday", "Tuesday", "Wednesday", "Thursday", "Friday"]
  came = tab.texts(css(".days dd"))
  expect came.map(line => Name.all.count(name => line.contains(name.title))) == [5, 5, 4, 2, 1]
  expect tab.texts(css(".visitors strong")) == [came[4]] and tab.count(css(".tomorrow")) == 0
  expect tab.texts(css(".best")) == [
    "Your best on a Monday: a visit after 16 peanuts, and 3 crows in one evening.",
    "Your best week: 17 presents.",
  ]

  wait(1s)
  tab.click("Start a new week")
  expect clock(tab) == "Monday no time limit"
  expect tab.texts(css(".crow-pepper .courage span")) == ["3.0 m to go", "dares 68% of the lawn"]
  expect tab.stored(:local, "record")
    == `{"fewest_peanuts":16,"most_visitors":3,"most_presents":17}`
}
