import test_tabs { css, open_tab }

with test_tabs

test "the rind is orange, and candlelight shows through an eye" {
  tab = open_tab("/")
  rind = tab.color_at(css("#lantern"), 420.0, 240.0)
  expect rind.r > 180 and rind.g < 150 and rind.b < 90
  expect tab.color_at(css("#lantern"), 316.0, 315.0).g > 170
}
