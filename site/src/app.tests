import test_tabs { css, open_tab, wait }

with test_tabs

test "the yard has a blue sky over a green lawn" {
  tab = open_tab("/")
  wait(100ms)
  box = tab.bounding_box(css("canvas"))
  sky = tab.color_at(css("canvas"), box.width * 0.45, 2.0)
  lawn = tab.color_at(css("canvas"), box.width * 0.65, box.height * 0.65)
  expect sky.b > sky.r and lawn.g > lawn.r > lawn.b
}
