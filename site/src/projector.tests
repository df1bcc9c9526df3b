import test_tabs { wait }
import ./seats { has_ice_at, has_water_at, take_seat, year }

with test_tabs

test "the ice withdraws from the bottom up, and uncovers the lake where he waited" {
  set_time_limit(120s)
  tab = take_seat()
  tab.click("Skip to the thaw")
  wait(5s)
  expect year(tab) == 10_000
  expect has_ice_at(tab, 640.0, 450.0) and not has_ice_at(tab, 640.0, 760.0)
  expect not has_water_at(tab, 250.0, 445.0)

  wait(14s)
  expect has_water_at(tab, 250.0, 445.0) and not has_water_at(tab, 640.0, 450.0)
  expect has_ice_at(tab, 232.0, 232.0) and has_ice_at(tab, 1060.0, 240.0)
}
