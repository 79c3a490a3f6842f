// Calling it a night, through the page.
import test_tabs { BrowserTab, becomes_true, css, role, wait }
import ./evening { Evening }
import ./flock { Name }
import ./notebook { Notebook }
import ./players
import ./porch {
  answer_results, by_brambles, clock, go_indoors, in_bag, sit_down, sit_down_to, sit_down_with,
  tally, toss_at, totals,
}
import ./yard

with test_tabs

const offer = role(:button, "Call it a night")

test "a Monday can be left with a full bag, and Tuesday follows as usual" {
  tab = sit_down()
  tab.click(offer)
  expect tab.is_visible("30 peanuts are still in the bag.")
  tab.click("Go indoors")
  expect totals(tab)
    == "Of thirty peanuts: 0 eaten, 0 hidden, 0 left lying and 30 still in the bag."
  expect tab.is_visible("So far: 0 presents of 25") and clock(tab) == "Monday dusk"
  answer_results(tab, "Come back tomorrow")
  expect clock(tab) == "Tuesday 3:30 left" and tally(tab) == "30 0 0 0" and tab.is_visible(offer)
  expect tab.texts(css(".crow-soot .share")) == ["dares 62% of the lawn"]
}

test "the question counts the bag down to its last peanut, and to none" {
  set_time_limit(180s)
  tab = porch.sit_down_in_small_tab()
  for _ in 0..29 {
    toss_at(tab, yard.railing_spot(0))
    wait(1500ms)
  }

  tab.click(offer)
  expect tab.is_visible("1 peanut is still in the bag.")
  tab.click("Stay out")
  toss_at(tab, yard.railing_spot(0))
  tab.click(offer)
  expect tab.is_visible("0 peanuts are still in the bag.") and tally(tab) == "0 0 0 29"
  tab.click("Go indoors")
  expect totals(tab) == "Of thirty peanuts: 0 eaten, 0 hidden and 30 left lying."
}

test "the evening stands still for the question, and staying out leaves it as it was" {
  set_time_limit(120s)
  tab = sit_down_with(:tuesday, 119.9)
  shown = tab.texts(css(".clock, .tally, .entry"))
  tab.click(offer)
  tab.set_frame_rate(1)
  wait(1m)
  tab.set_frame_rate(4)
  if each(true, false) { tab.click("Stay out") } else { tab.press("escape") }
  expect clock(tab) == "Tuesday 2:00 left" and tab.texts(css(".clock, .tally, .entry")) == shown
  toss_at(tab, by_brambles)
  wait(3s)
  expect in_bag(tab) == 29 and clock(tab) != "Tuesday 2:00 left"
}

test "the button goes at sunset, before the results, and nothing shifts" {
  set_time_limit(120s)
  tab = sit_down_with(:tuesday, 0.6)
  toss_at(tab, by_brambles)
  notebook = tab.bounding_box(css(".notebook"))
  expect tab.is_visible(offer)
  wait(1s)
  expect clock(tab) == "Tuesday the sun has set" and tab.count(css(".ending")) == 0
  expect not tab.is_visible(offer) and tab.bounding_box(css(".notebook")).y == notebook.y
}

// If the crows' ways change, any other seed will do in which each of the first fifteen peanuts is
// eaten, with no visit, and Pepper is then the first to come for the sixteenth.
const seed_for_pepper = 35

// Opens the page on a Monday when fifteen are eaten, and Pepper is flying to the sixteenth, which
// is on the railing.
fn sit_down_as_pepper_comes() -> BrowserTab {
  var game = Evening(seed_for_pepper)
  var book = Notebook(game)
  for _ in 0..15 {
    expect game.toss(players.aim_for(game, 0))
    players.sit(edit game, edit book, 25.0)
  }

  expect game.peanuts.tally().eaten == 15 and game.toss(yard.railing_spot(0))
  while game.crow(:pepper).wanted() != 15 or game.crow(:pepper).body.gait() != :flying {
    expect game.visitors.is_empty()
    players.sit(edit game, edit book, 0.1)
  }

  tab = sit_down_to(game, book)
  porch.shrink(tab)
  tab
}

test "a crow that's on its way to the railing leaves the peanut there, and no present" {
  set_time_limit(120s)
  tab = sit_down_as_pepper_comes()
  go_indoors(tab)
  expect totals(tab)
    == "Of thirty peanuts: 15 eaten, 0 hidden, 1 left lying and 14 still in the bag."
  expect tab.is_visible("So far: 0 presents of 25")
  answer_results(tab, "Sit a while")
  tab.set_frame_rate(4)
  wait(1m)
  expect tally(tab) == "14 15 0 1" and tab.count(css(".gift")) == 0 and not tab.is_visible(offer)
}

test "a visit counts as a present and a best result, whether or not its peanut is finished" {
  set_time_limit(120s)
  tab = sit_down_as_pepper_comes()
  tab.store(:local, "record", `{"fewest_peanuts":18,"most_visitors":1}`)
  expect becomes_true(15s, () => tab.count(css(".crow-pepper .gift")) == 1)
  wait(each(0s, 15s))
  go_indoors(tab)
  expect totals(tab).ends_with(" 0 left lying and 14 still in the bag.")
  expect tab.texts(css(".tally dd")).sum(count => count.to_int() else panic("no figure")) == 30
  expect tab.is_visible("So far: 1 present of 25")
  expect tab.texts(css(".best"))
    == ["Your best on a Monday: a visit after 16 peanuts, and 1 crow in one evening."]
}

test "going indoors on Friday finishes the week, which can be the best" {
  set_time_limit(180s)
  var game = Evening(3)
  var book = Notebook(game)
  for visitors in [5, 5, 4, 0] {
    while game.visitors.size < visitors and not game.is_over {
      _ = game.toss(players.aim_for(game, visitors))
      players.sit(edit game, edit book, if game.day == :monday { 9.0 } else { 4.5 })
    }

    players.go_indoors(edit game, edit book)
    players.sleep(edit game, edit book)
  }

  tab = sit_down_to(game, book)
  tab.store(:local, "record", `{"most_visitors":0,"most_presents":12}`)
  go_indoors(tab)
  tab.reload()
  expect tab.is_visible("Your week: 14 presents of 25") and tab.is_visible("Start a new week")
  expect tab.texts(css(".best")) == ["Your best week: 14 presents."]
}

test "a reload brings back the results of an evening that was left, and then there's one night" {
  tab = sit_down()
  go_indoors(tab)
  tab.reload()
  expect tab.is_visible("Not tonight")
  answer_results(tab, "Sit a while")
  toss_at(tab, by_brambles)
  expect tally(tab) == "30 0 0 0" and tab.count(css(".forecast")) == 0
  tab.click("Come back tomorrow")
  tab.reload()
  expect clock(tab) == "Tuesday 3:30 left"
  for name in Name.all {
    tab.click(name.title)
    expect tab.count(css(".notes li"), showing: "Overnight") == 1
  }
}

test "a reload during the question resumes the evening" {
  tab = sit_down()
  tab.click(offer)
  tab.reload()
  expect clock(tab) == "Monday no time limit" and not tab.is_visible("Stay out")
  toss_at(tab, by_brambles)
  expect becomes_true(10s, () => tally(tab) == "29 1 0 0")
}

test "another tab that's still out on the porch doesn't reopen the evening" {
  set_time_limit(120s)
  first = sit_down()
  toss_at(first, by_brambles)
  second = sit_down()
  (leaver, stayer) = if each(true, false) { (first, second) } else { (second, first) }
  go_indoors(leaver)
  leaver.close()
  wait(8s)
  expect tally(stayer) == "29 0 0 1" and stayer.is_visible("Not tonight")
  stayer.reload()
  expect totals(stayer)
    == "Of thirty peanuts: 0 eaten, 0 hidden, 1 left lying and 29 still in the bag."
}

test "the keyboard can call it a night, with a peanut in the air, and the help says how" {
  tab = sit_down()
  tab.click("How to play")
  expect tab.has_text(css(".help"), "“Call it a night”")
  for key in ["escape", "up", "space", "tab", "space"] { tab.press(key) }
  expect tab.is_visible("29 peanuts are still in the bag.") and tab.is_focused("Stay out")
  for key in ["tab", "enter"] { tab.press(key) }
  expect totals(tab)
    == "Of thirty peanuts: 0 eaten, 0 hidden, 1 left lying and 29 still in the bag."
  expect tab.is_focused(css(".ending h2"))
  expect tab.count(css(".note"), showing: "Saw one land") > 0
}

test "on a phone, the button keeps its words, and the yard lies between it and Start over" {
  tab = porch.sit_down_at_touch_screen(each(320, 390), 700)
  (button, canvas) = (tab.bounding_box(offer), tab.bounding_box(css("canvas")))
  expect tab.bounding_box("Start over").y < canvas.y and canvas.y + canvas.height < button.y
  expect button.height >= 44.0 and button.width > 200.0 and button.y + button.height <= 700.0
  tab.tap(offer)
  tab.tap("Go indoors")
  expect tab.is_visible("Not tonight")
}
