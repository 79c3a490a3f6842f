// Starting over. The other question, calling it a night, is in indoors.tests.
import test_tabs { css, wait }
import ./porch { by_brambles, clock, sit_down, sit_down_to_results, tally, toss_at }

with test_tabs

test "starting over asks first, even with a peanut in the air" {
  tab = sit_down()
  toss_at(tab, by_brambles)
  tab.click("Start over")
  tab.click("Keep playing")
  expect tally(tab) == "29 0 0 0"
  tab.click("Start over")
  tab.click("Back to Monday")
  wait(5s)
  expect tally(tab) == "30 0 0 0"
  expect tab.texts(css(".crow-mote .note")) == ["Has an eye on your bag."]
}

test "starting over asks first all week, even before an evening's first toss" {
  set_time_limit(120s)
  tab = sit_down_to_results(:monday)
  tab.click("Sit a while")
  tab.click("Start over")
  tab.click("Keep playing")
  tab.click("Come back tomorrow")
  tab.click("Start over")
  tab.click("Back to Monday")
  expect clock(tab) == "Monday no time limit" and tally(tab) == "30 0 0 0"
  tab.click("Start over")
  expect not tab.is_visible("Keep playing")
}

test "starting over doesn't ask once the week is finished" {
  set_time_limit(120s)
  tab = sit_down_to_results(:friday)
  tab.click("Sit a while")
  expect tab.is_visible("Start a new week") and not tab.is_visible("Come back tomorrow")
  tab.click("Start over")
  expect clock(tab) == "Monday no time limit" and not tab.is_visible("Start a new week")
}
