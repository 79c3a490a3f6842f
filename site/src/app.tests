import test_tabs { css, wait }
import ./porch { aim_at, by_brambles, sit_down }

with test_tabs

test "the yard and its advice fit the window, and stay still as the words change" {
  tab = sit_down()
  (width, height) = each((1440, 900), (1280, 640), (920, 700), (768, 1024), (360, 740))
  tab.resize(width, height)
  wait(250ms)
  yard = tab.bounding_box(css(".yard"))
  expect not tab.overflows_horizontally(css("html")) and yard.y + yard.height <= F64(height)
  aim_at(tab, by_brambles)
  expect tab.bounding_box(css(".yard")) == yard
}

test "the page stands up to being poked at random" {
  set_time_limit(120s)
  tab = sit_down()
  tab.run_random_steps(60)
  expect tab.count(css(".entry")) == 5
}
