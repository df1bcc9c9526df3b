import test_tabs { css, open_tab }

with test_tabs

test "the valley is painted under a dark sky" {
  tab = open_tab("/")
  expect tab.color_at(css("canvas"), 500.0, 3.0).r < 90
  expect tab.color_at(css("canvas"), 500.0, 500.0).r > 130
}
