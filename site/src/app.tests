import test_tabs { css, open_tab, wait }
import ./seats { color_at, has_ice_at, lead_to, take_seat }

with test_tabs

test "the valley is painted under a dark sky" {
  tab = open_tab("/")
  expect tab.color_at(css("canvas"), 500.0, 3.0).r < 90
  expect tab.color_at(css("canvas"), 500.0, 500.0).r > 130
}

test "he takes his time to follow the pointer, and stays on his peak" {
  tab = take_seat()
  expect has_ice_at(tab, 290.0, 440.0) and has_ice_at(tab, 1010.0, 410.0)
  lead_to(tab, 560.0, 420.0)
  wait(1s)
  expect not has_ice_at(tab, 560.0, 420.0)
  wait(9s)
  expect has_ice_at(tab, 560.0, 420.0) and has_ice_at(tab, 215.0, 105.0)
}

test "the end of the thread turns red when it's far enough away to hurry him" {
  tab = take_seat()
  lead_to(tab, 400.0, 400.0)
  wait(500ms)
  expect color_at(tab, 408.0, 400.0).g > 180
  lead_to(tab, 700.0, 400.0)
  wait(500ms)
  expect color_at(tab, 708.0, 400.0).r > color_at(tab, 708.0, 400.0).g + 60
}
