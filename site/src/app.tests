import test_tabs { css, open_tab }

with test_tabs

test "the first view has dark sky above and the road below" {
  tab = open_tab("/")
  sky = tab.color_at(css("canvas"), 640.0, 5.0)
  expect sky.b > 2 * sky.r and sky.b < 120
  road = tab.color_at(css("canvas"), 630.0, 790.0)
  expect 70 < road.r < 95 and 100 < road.b < 120
}
