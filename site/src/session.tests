import test_tabs { BrowserTab, becomes_true, css, wait }
import ./porch { by_brambles, clock, sit_down, sit_down_with, tally, toss_at }

with test_tabs

test "Monday has no time limit" { expect clock(sit_down()) == "Monday no time limit" }

test "the clock warns at 0:30, and a peanut that's tossed just before sunset is the last" {
  set_time_limit(180s)
  tab = sit_down_with(:tuesday, 31.9)
  expect clock(tab) == "Tuesday 0:32 left"
  while clock(tab) != "Tuesday 0:30 left" {
    expect tab.count(css(".toast, .clock.low")) == 0
    wait(250ms)
  }

  expect tab.is_visible("Half a minute until sunset!") and tab.count(css(".clock.low")) == 1
  wait(29500ms)
  toss_at(tab, by_brambles)
  wait(500ms)
  expect clock(tab) == "Tuesday the sun has set" and tab.count(css(".ending, .forecast")) == 0
  expect becomes_true(4s, () => tab.is_visible("Not tonight"))
  expect tab.texts(css(".totals"))
    == ["Of thirty peanuts: 0 eaten, 0 hidden, 1 left lying and 29 still in the bag."]

  wait(1s)
  tab.click("Sit a while")
  toss_at(tab, by_brambles)
  expect tally(tab) == "29 0 0 1"
  tab.click("Come back tomorrow")
  expect clock(tab) == "Wednesday 3:00 left" and tally(tab) == "30 0 0 0"
}

fn sky_light(tab: BrowserTab) -> Int { tab.color_at(css("canvas"), 200.0, 4.0).g }

test "the sky darkens with the clock, though the bag is full" {
  set_time_limit(120s)
  seconds_left = each(205.0, 5.0)
  tab = sit_down_with(:tuesday, seconds_left)
  wait(500ms)
  expect if seconds_left > 100.0 { sky_light(tab) > 170 } else { sky_light(tab) < 110 }
}

type Break = help | question | hidden_page

test "the evening stands still for the help, a question or a hidden page, on any day" {
  set_time_limit(180s)
  tab = if each(true, false) { sit_down() } else { sit_down_with(:tuesday, 121.0) }
  wait(1s)
  toss_at(tab, by_brambles)
  shown = tab.texts(css(".clock, .tally, .hunger, .note"))
  for reason in Break.all {
    match reason {
      :help => tab.click("How to play")
      :question => tab.click("Start over")
      :hidden_page => tab.hide()
    }

    tab.set_frame_rate(1)
    wait(if reason == :help { 1m } else { 10s })
    tab.set_frame_rate(4)
    match reason {
      :help => tab.click("Back to the porch")
      :question => tab.click("Keep playing")
      :hidden_page => tab.show()
    }

    expect tab.texts(css(".clock, .tally, .hunger, .note")) == shown
  }

  expect becomes_true(10s, () => tally(tab) == "29 1 0 0")
}

test "hiding the page again and again takes only the daylight that it was in view for" {
  set_time_limit(120s)
  tab = sit_down_with(:tuesday, 119.9)
  for _ in 0..8 {
    tab.hide()
    wait(5s)
    tab.show()
    wait(1s)
  }

  expect clock(tab) == "Tuesday 1:52 left"
}
