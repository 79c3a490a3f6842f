import test_tabs { BrowserTab, css, role, wait }
import ./keys
import ./porch { aim_at, by_brambles, clock, sit_down, tally, toss_at }
import ./yard

with test_tabs

// A small canvas is quicker to paint.
fn sit_down_for_long() -> BrowserTab {
  tab = sit_down()
  tab.resize(400, 900)
  wait(250ms)
  tab
}

// Plays as a person might, by the page's own words, and returns how far out the peanut was aimed.
fn follow_advice(tab: BrowserTab, last_y: Int) -> Int {
  if tab.has_text(css(".coach"), "Put a peanut on it!") {
    advice = tab.texts(css(".coach"))[0]
    x = if advice.contains("left end") {
      -200
    } else if advice.contains("right end") {
      200
    } else {
      0
    }

    toss_at(tab, yard.railing_spot(x))
    return last_y
  }

  if tab.has_text(css(".coach"), "Sit still") { return last_y }
  for y in max(last_y - 120, 200)..1200 by 40 {
    spot = yard.lawn_spot(min(y / 2, 280), y)
    aim_at(tab, spot)
    if tab.has_text(css(".forecast"), "stay and eat") {
      toss_at(tab, spot)
      return y
    }
  }

  last_y
}

test "following the page's advice wins a visit, which is told at dusk and remembered" {
  set_time_limit(300s)
  tab = sit_down_for_long()
  var y = 900
  for _ in 0..40 {
    if tab.count(css(".gift")) > 0 { break }
    y = follow_advice(tab, y)
    wait(10s)
  }

  expect tab.count(css(".gift")) == 1
  tossed = 30 - (tab.texts(css(".tally dd"))[0].to_int() else 0)
  name = tab.texts(css(".entry:has(.gift) button"))[0]
  expect tab.has_text(css(".toast"), "{name} came to the railing")

  // These land where no crow will go in a hurry, and none of them is on the railing.
  for _ in tossed..30 {
    toss_at(tab, yard.lawn_spot(-330, 200))
    wait(2s)
  }

  expect test_tabs.becomes_true(200s, () => tab.is_visible("You made a friend"))
  expect tab.has_text(css(".visitors"), "{name} came after {tossed} peanuts")
  expect tab.texts(css(".best"))
    == ["Your best: a visit after {tossed} peanuts, and 1 crow in one evening."]
  expect tab.stored(:local, "record") == "\{\"fewest_peanuts\":{tossed},\"most_visitors\":1}"
}

test "an evening of offering only the railing ends with nobody, and Tuesday follows" {
  set_time_limit(180s)
  tab = sit_down_for_long()
  toss_at(tab, by_brambles)
  wait(8s)
  for _ in 0..29 {
    toss_at(tab, yard.railing_spot(0))
    wait(1500ms)
  }

  expect tab.texts(css(".coach")) == ["That was the last peanut."]
  toss_at(tab, by_brambles)
  wait(4s)
  expect tab.is_visible("Not tonight") and tab.count(css(".best")) == 0
  expect tab.texts(css(".totals")) == ["Of thirty peanuts: 1 eaten, 0 hidden and 29 left lying."]

  // The only peanut that was fetched lay 10 m out, so this is a measure of courage and no more.
  gaps = tab.texts(css(".gap")).map(text => text.replace(" to go", ""))
  least = gaps.min() else panic("there are no crows")
  boldest = tab.texts(css(".entry h3 button"))[gaps.find(least) else panic("it's in the list")]
  expect tab.texts(css(".verdict"))
    == ["{boldest} was the boldest, with the courage to come within {least} of the railing."]

  expect tab.texts(css(".tomorrow")) == ["Tomorrow is Tuesday, with 3:30 of daylight."]
  tab.click("Come back tomorrow")
  expect tally(tab) == "30 0 0 0" and not tab.is_visible("Not tonight")
  expect clock(tab) == "Tuesday 3:30 left"
}

test "a player who's still tossing when dusk falls doesn't lose the results" {
  set_time_limit(180s)
  tab = sit_down_for_long()
  for _ in 0..30 { tab.press("down") }
  for _ in 0..30 {
    tab.press("space")
    wait(1500ms)
  }

  aim_at(tab, by_brambles)
  expect test_tabs.becomes_true(10s, () => tab.is_visible("Not tonight"))
  results = tab.texts(css(".ending"))

  // Nothing that plays the game answers the dialog: not a click on the yard, nor any of its keys.
  tab.pointer_down()
  tab.pointer_up()
  expect tab.texts(css(".ending")) == results
  for command in keys.commands {
    tab.press(command.keys)
    expect tab.texts(css(".ending")) == results and tally(tab) == "0 0 0 30"
  }

  // The keyboard still reaches the buttons, once their first second is over.
  wait(1s)
  for key in ["tab", "tab", "space"] { tab.press(key) }
  expect tally(tab) == "30 0 0 0"
}

// Puts the whole bag on the railing, and returns within a quarter of a second of the results.
fn sit_until_dusk() -> BrowserTab {
  tab = sit_down_for_long()
  for _ in 0..30 {
    toss_at(tab, yard.railing_spot(0))
    wait(1500ms)
  }

  expect not tab.is_visible("Not tonight")
  while not tab.is_visible("Not tonight") { wait(250ms) }
  tab
}

test "a click just as dusk falls doesn't bring tomorrow, and nor does a reload" {
  set_time_limit(180s)
  tab = sit_until_dusk()
  tab.click("Come back tomorrow")
  expect tally(tab) == "0 0 0 30" and tab.is_visible("Not tonight")
  tab.reload()
  expect tab.texts(css(".totals")) == ["Of thirty peanuts: 0 eaten, 0 hidden and 30 left lying."]
  wait(2s)
  tab.click("Come back tomorrow")
  expect tally(tab) == "30 0 0 0"
  tab.reload()
  expect tally(tab) == "30 0 0 0" and not tab.is_visible("Not tonight")
}

type Presser = mouse | finger | space | enter

fn begin_press(tab: BrowserTab, presser: Presser, button: Str) {
  match presser {
    :mouse => {
      tab.point_at(button, 20.0, 15.0)
      tab.pointer_down()
    }
    :finger => tab.finger_down(button, 20.0, 15.0)
    :space | :enter => {
      tab.focus(button)
      tab.key_down(presser.name)
    }
  }
}

fn end_press(tab: BrowserTab, presser: Presser) {
  match presser {
    :mouse => tab.pointer_up()
    :finger => tab.finger_up()
    :space | :enter => {
      tab.key_repeat(presser.name)
      tab.key_up(presser.name)
    }
  }
}

test "no button of the results takes a press that begins in their first second, however it ends" {
  set_time_limit(300s)
  presser = Presser.all[each(0..4)]
  tab = sit_until_dusk()
  buttons = tab.texts(css(".ending button"))
  for pause in [0ms, 700ms] {
    wait(pause)
    for button in buttons {
      begin_press(tab, presser, button)
      end_press(tab, presser)
      expect tab.is_visible("Not tonight")
    }
  }

  // This one is held until the first second is over.
  button = buttons[Int(presser) % buttons.size]
  begin_press(tab, presser, button)
  wait(400ms)
  end_press(tab, presser)
  expect tab.is_visible("Not tonight")

  begin_press(tab, presser, button)
  end_press(tab, presser)
  expect not tab.is_visible("Not tonight")
}

test "starting over asks first, even with a peanut in the air" {
  tab = sit_down()
  toss_at(tab, by_brambles)
  tab.click("Start over")
  tab.click("Keep playing")
  expect tally(tab) == "29 0 0 0"
  tab.click("Start over")
  tab.click("Back to Monday")
  wait(5s)
  expect tally(tab) == "30 0 0 0"
  expect tab.texts(css(".crow-mote .note")) == ["Has an eye on your bag."]
}
