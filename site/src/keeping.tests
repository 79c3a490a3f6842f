import random
import test_tabs { BrowserTab, becomes_true, css, open_blank_tab, open_tab, wait }
import ./evening { Evening }
import ./flock { Name }
import ./notebook { Notebook }
import ./players
import ./porch {
  by_brambles, clock, go_indoors, hunger, near_porch, sit_down, sit_down_in_small_tab, sit_down_to,
  tally, toss_at,
}
import ./yard

with test_tabs

const apology = "The last evening couldn’t be resumed, so this is a new week."

fn stored(tab: BrowserTab) -> Evening {
  text = tab.stored(:local, "evening") else panic("nothing is kept")
  Kept.from_text(text)?.evening else panic("it can't be resumed")
}

fn written(tab: BrowserTab) -> List<Text> { tab.texts(css(".tally, .entry h3, .courage, .note")) }

test "a peanut lands once and is eaten once, though the page is reloaded on the way" {
  set_time_limit(120s)
  tab = sit_down()
  toss_at(tab, by_brambles)
  flight = stored(tab).flight else panic("the toss wasn't kept")
  wait(500ms)
  tab.reload()
  expect tally(tab) == "29 0 0 0"
  while tally(tab) != "29 0 0 1" { wait(250ms) }
  expect stored(tab).peanuts.fates[0] == :lying(flight.toss.rest())

  while tally(tab) != "29 0 0 0" { wait(250ms) }
  eater = stored(tab).peanuts.fates[0].owner() else panic("its taking wasn't kept")
  tab.reload()
  expect becomes_true(3s, () => tally(tab) == "29 1 0 0")
  tab.reload()
  expect tally(tab) == "29 1 0 0" and stored(tab).peanuts.fates[0] == :eaten(eater)
  for crow in stored(tab).crows {
    expect crow.mind.memories.size == 2 and crow.mind.memories[0].spot == flight.toss.landing()
    tab.click(crow.name().title)
    meal = if crow.name() == eater { "Ate a peanut" } else { "Watched {eater.title} eat" }
    expect tab.count(css(".notes li")) - tab.count(css(".notes li"), showing: "Lost the race") == 2
    expect tab.count(css(".notes li"), showing: meal) == 1
  }
}

// Opens the page on an evening in which a crow is about to come for a peanut on the railing.
fn sit_down_before_visit() -> BrowserTab {
  var evening = Evening(3)
  var notebook = Notebook(evening)
  loop {
    aim = players.careful_aim(evening)
    expect evening.toss(aim)
    if aim.is_on_railing() { break }
    players.sit(edit evening, edit notebook, 12.0)
  }

  sit_down_to(evening, notebook)
}

test "a visit outlasts a reload, and isn't announced again" {
  set_time_limit(120s)
  tab = sit_down_before_visit()
  expect tab.count(css(".gift")) == 0
  expect becomes_true(30s, () => tab.count(css(".gift")) == 1)
  expect tab.has_text(css(".toast"), "came to the railing")
  (before, line) = (written(tab), tab.attribute(css(".crow-mote polyline"), "points"))
  tab.click("Mote")
  notes = tab.texts(css(".notes li"))

  tab.reload()
  expect written(tab) == before and tab.attribute(css(".crow-mote polyline"), "points") == line
  tab.click("Mote")
  expect tab.texts(css(".notes li")) == notes
  wait(3s)
  expect tab.count(css(".toast")) == 0
}

test "waiting is kept to within five seconds, and an hour away counts for nothing" {
  set_time_limit(120s)
  tab = sit_down()
  wait(19s)
  before = hunger(tab, :mote)
  tab.close()
  wait(1h)

  // Hunger grows by six in five seconds.
  expect before - 6 <= hunger(open_tab("/"), :mote) <= before
}

test "an hour away takes no daylight, and gives back five seconds at most" {
  set_time_limit(120s)
  tab = porch.sit_down_with(:thursday, each(64.0, 65.5, 66.9))
  while clock(tab) != "Thursday 1:00 left" { wait(250ms) }
  tab.close()
  wait(1h)
  expect "Thursday 1:00 left" <= clock(open_tab("/")) <= "Thursday 1:05 left"
}

test "a reload neither repeats a night nor skips one" {
  set_time_limit(120s)
  tab = porch.sit_down_to_results(:monday)
  results = tab.texts(css(".ending"))
  tab.reload()
  expect tab.texts(css(".ending")) == results

  tab.resize(1440, 900)
  wait(1s)
  tab.double_click("Come back tomorrow")
  expect tally(tab) == "30 0 0 0"
  notes = tab.texts(css(".courage, .note"))
  tab.reload()
  expect clock(tab) == "Tuesday 3:30 left" and tab.texts(css(".courage, .note")) == notes
  for name in Name.all {
    tab.click(name.title)
    expect tab.count(css(".notes li"), showing: "Overnight") == 1
  }
}

test "nonsense gives a new evening and an apology, and leaves the best results" {
  best = `{"fewest_peanuts":16,"most_visitors":1}`
  tab = open_blank_tab()
  tab.store(:local, "record", best)
  tab.store(:local, "evening", "caw")
  tab.visit("/")
  expect tab.is_visible(apology) and tally(tab) == "30 0 0 0"
  expect tab.stored(:local, "record") == best
  tab.reload()
  expect not tab.is_visible(apology)
}

test "play goes on when the browser stops keeping it, and an older copy doesn't come back" {
  set_time_limit(120s)
  tab = sit_down()
  toss_at(tab, near_porch)
  wait(3s)
  tab.set_storage_full(true)
  toss_at(tab, by_brambles)
  wait(10s)
  expect tally(tab) == "28 1 0 1" and tab.stored(:local, "evening") is none

  tab.set_storage_full(false)
  wait(5s)
  tab.reload()
  expect tally(tab) == "28 1 0 1"
}

const moved = "The evening has moved to another window. Play here to bring it back."

test "of two windows in view, the evening runs in the one that was last used, and both add to it" {
  set_time_limit(180s)
  (first, second) = (sit_down(), sit_down())
  expect first.is_visible(moved) and not second.is_visible(moved)
  toss_at(first, by_brambles)
  expect second.is_visible(moved) and not first.is_visible(moved)
  wait(10s)
  expect tally(first) == "29 1 0 0" and tally(second) == "29 1 0 0"

  toss_at(second, yard.railing_spot(0))
  wait(4s)
  expect tally(first) == "28 1 0 1" and tally(second) == "28 1 0 1"

  // The evening doesn't run on in one while the other has a question open.
  first.click("Start over")
  hungry = hunger(second, :mote)
  wait(8s)
  expect hunger(second, :mote) == hungry
  first.click("Back to Monday")
  expect tally(second) == "30 0 0 0"
  wait(4s)
  second.reload()
  expect tally(second) == "30 0 0 0"
}

fn switch(from: BrowserTab, to: BrowserTab) {
  from.hide()
  to.show()
}

test "a tab that's only opened, and then left, takes nothing from the one that's being played" {
  set_time_limit(120s)
  played = sit_down()
  toss_at(played, by_brambles)
  played.hide()
  idle = sit_down()
  switch(idle, played)
  wait(10s)
  expect tally(played) == "29 1 0 0"
  switch(played, idle)
  expect tally(idle) == "29 1 0 0"
  wait(3s)
  idle.reload()
  expect tally(idle) == "29 1 0 0"
}

test "a tab that's opened in the background leaves the evening where it is, until it's turned to" {
  set_time_limit(120s)
  played = sit_down()
  toss_at(played, by_brambles)
  background = open_blank_tab()
  background.hide()
  background.visit("/")
  wait(10s)
  expect tally(played) == "29 1 0 0" and not played.is_visible(moved)
  switch(played, background)
  expect tally(background) == "29 1 0 0" and not background.is_visible(moved)
}

fn skip_to_tomorrow(tab: BrowserTab) {
  go_indoors(tab)
  porch.answer_results(tab, "Come back tomorrow")
}

test "a tab that's returned to takes up the week that was played in another" {
  set_time_limit(180s)
  first = sit_down_in_small_tab()
  first.hide()
  second = sit_down_in_small_tab()
  for _ in 0..2 { skip_to_tomorrow(second) }
  toss_at(second, near_porch)
  while clock(second) != "Wednesday 2:30 left" { wait(250ms) }

  switch(second, first)
  expect "Wednesday 2:30 left" <= clock(first) <= "Wednesday 2:35 left"
  expect tally(first) == "29 0 0 1"
  first.click("Start over")
  first.click("Keep playing")
  go_indoors(first)

  switch(first, second)
  expect clock(second) == "Wednesday dusk" and second.is_visible("Not tonight")
}

test "a page that's returned to, and finds nonsense kept, carries on with the week that it has" {
  set_time_limit(120s)
  tab = sit_down_in_small_tab()
  skip_to_tomorrow(tab)
  toss_at(tab, yard.railing_spot(0))
  wait(3s)
  tab.hide()
  tab.store(:local, "evening", "caw")
  tab.show()
  expect clock(tab).starts_with("Tuesday") and tally(tab) == "29 0 0 1"
  expect not tab.is_visible(apology)
  wait(5s)
  tab.reload()
  expect clock(tab).starts_with("Tuesday") and tally(tab) == "29 0 0 1"
  expect not tab.is_visible(apology)
}

test "two windows in view both show the week's results, and then the new week" {
  set_time_limit(180s)
  first = porch.sit_down_with(:friday, 2.0)
  second = sit_down_in_small_tab()
  wait(3s)
  expect first.has_text(css(".ending h2"), "Your week: ")
  expect first.has_text(css(".ending"), "Your best week: ")
  expect second.texts(css(".ending")) == first.texts(css(".ending"))

  (pressed, other) = if each(true, false) { (first, second) } else { (second, first) }
  porch.answer_results(pressed, "Start a new week")
  for tab in [pressed, other] {
    expect clock(tab) == "Monday no time limit" and tab.count(css(".ending")) == 0
  }

  expect other.is_visible(moved) and not pressed.is_visible(moved)
}

test "a question that was left open goes when the page takes up another's play" {
  set_time_limit(120s)
  (button, answer) = each(("Call it a night", "Go indoors"), ("Start over", "Back to Monday"))
  first = sit_down_in_small_tab()
  toss_at(first, near_porch)
  first.click(button)
  first.hide()
  first.show()
  expect first.is_visible(answer)

  first.hide()
  second = sit_down_in_small_tab()
  skip_to_tomorrow(second)
  switch(second, first)
  expect not first.is_visible(answer) and clock(first) == "Tuesday 3:30 left"
  wait(2500ms)
  expect clock(first) == "Tuesday 3:28 left"
}

test "a page that hasn't heard of another's play finds it before it saves or acts" {
  set_time_limit(120s)
  (evening, notebook) = porch.week_until(:tuesday)
  tab = sit_down_in_small_tab()
  tab.store(:local, "evening", Kept { stamp: [1], evening, notebook }.text(), is_heard: false)
  if each(true, false) {
    wait(3500ms)
  } else {
    tab.click("Start over")
    expect tab.is_visible("Keep playing")
  }

  expect clock(tab) == "Tuesday 3:30 left" and stored(tab).crows == evening.crows
}

// Whether the later evening has all that had been played in the earlier one.
fn follows_from(later: Evening, earlier: Evening) -> Bool {
  knows_as_much = Name.all.all(name => {
    (now, was) = (later.crow(name).mind.memories, earlier.crow(name).mind.memories)
    now.size >= was.size and now[..was.size] == was
  })

  if later.day != earlier.day { return knows_as_much and Int(later.day) > Int(earlier.day) }
  knows_as_much
    and later.peanuts.tossed() >= earlier.peanuts.tossed()
    and (later.is_over or not earlier.is_over)
    and (later.daylight else 0.0) <= (earlier.daylight else 0.0)
}

test "whichever pages are open, in view or played in, none takes back what has been kept" {
  set_time_limit(240s)
  var rng = random.new(each(0..4))
  tabs = [sit_down_in_small_tab(), sit_down_in_small_tab(), sit_down_in_small_tab()]
  for _ in 0..30 {
    before = stored(tabs[0])
    tab = tabs[rng.below(tabs.size)]
    tab.show()
    match rng.below(6) {
      0 => tab.hide()
      1 => tab.reload()
      2 => wait(3500ms)
      _ if tab.count(css(".ending")) > 0 => {
        wait(1s)
        if before.day != :friday { tab.click("Come back tomorrow") }
      }
      3 => go_indoors(tab)
      else => toss_at(tab, by_brambles)
    }

    expect follows_from(stored(tab), before)
  }
}
