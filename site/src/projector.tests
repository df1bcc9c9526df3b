import test_tabs { css, wait }
import ./helpers/seats {
  begin_film, has_ice_at, has_water_at, lead_to, see_the_end, take_seat, year,
}

with test_tabs

test "the ice withdraws from the bottom up, and uncovers the lake where he waited" {
  set_time_limit(120s)
  tab = take_seat()
  tab.click("Skip to the thaw")
  wait(5s)
  expect year(tab) == 10_000
  expect has_ice_at(tab, 640.0, 450.0) and not has_ice_at(tab, 640.0, 760.0)
  expect not has_water_at(tab, 250.0, 445.0)

  wait(14s)
  expect has_water_at(tab, 250.0, 445.0) and not has_water_at(tab, 640.0, 450.0)
  expect has_ice_at(tab, 232.0, 232.0) and has_ice_at(tab, 1060.0, 240.0)
}

test "a second courtship starts afresh, and keeps nothing of the first one's landscape" {
  set_time_limit(180s)
  tab = take_seat()
  see_the_end(tab)
  lead_to(tab, 250.0, 445.0)
  tab.click("Court her again")
  wait(1s)
  expect year(tab) == 0 and tab.count(css(".gazetteer")) == 0 and has_ice_at(tab, 290.0, 440.0)

  begin_film(tab)
  expect tab.address() == "/?glacier=1"
  lead_to(tab, 150.0, 650.0)
  wait(9s)
  tab.click("Pause")
  see_the_end(tab)
  expect has_water_at(tab, 120.0, 650.0) and not has_water_at(tab, 250.0, 430.0)

  tab.click("Court another")
  begin_film(tab)
  expect tab.address().starts_with("/?glacier=") and tab.address() != "/?glacier=1"
}

test "a link that's copied after Court another introduces the glacier who's on the card" {
  set_time_limit(180s)
  tab = take_seat()
  see_the_end(tab)
  tab.click("Court another")
  introduction = tab.texts(css(".opening p"))
  tab.reload()
  expect tab.texts(css(".opening p")) == introduction
}
