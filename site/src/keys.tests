import test_tabs { css, wait }
import ./porch { in_bag, sit_down, tally }

with test_tabs

test "the arrows aim and Space tosses" {
  tab = sit_down()
  tab.press("up")
  expect tab.has_text(css(".forecast"), "would stay and eat it there.")
  tab.press("space")
  wait(10s)
  expect tally(tab) == "29 1 0 0"
}

test "aiming down goes as far as the railing" {
  tab = sit_down()
  for _ in 0..30 { tab.press("down") }
  tab.press("space")
  wait(2s)
  expect tally(tab) == "29 0 0 1"
  expect tab.texts(css(".forecast")) == ["Too near you, for now."]
}

test "holding Space down tosses just one peanut" {
  tab = sit_down()
  tab.press("down")
  tab.key_down("space")
  for _ in 0..2 {
    wait(3s)
    tab.key_repeat("space")
  }

  tab.key_up("space")
  expect in_bag(tab) == 29
}

test "Space on a button presses it, and keys in the help toss nothing" {
  tab = sit_down()
  tab.press("up")
  tab.press_in("How to play", "space")
  expect tab.is_visible("How to befriend a crow")
  tab.press("up")
  tab.press("space")
  tab.press("escape")
  expect not tab.is_visible("How to befriend a crow") and tally(tab) == "30 0 0 0"
}
