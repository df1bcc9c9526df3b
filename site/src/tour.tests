import test_tabs { becomes_true, css, wait }
import ./rules/temperament { Temperament }
import ./seats { color_at, lead_to, remark, see_the_end, take_seat }

with test_tabs

test "doing nothing leaves his lake and her tarn, and pointing at one tells its story" {
  set_time_limit(120s)
  tab = take_seat()
  see_the_end(tab)
  expect tab.texts(css(".gazetteer strong"))
    == ["Lake Um", "Perhaps Tarn", "{Temperament(1).name}’s Glen"]
  expect tab.texts(css(".summary"))
    == ["2 lakes, 1 valley, 0 gifts, and two rivers that never meet."]

  unlit = color_at(tab, 250.0, 445.0)
  lead_to(tab, 250.0, 445.0)
  wait(500ms)
  expect remark(tab) == "Lake Um"
  expect tab.texts(css(".remark small")) == ["In the year 1, he hesitated here for 10,000 years."]
  expect color_at(tab, 250.0, 445.0).r > unlit.r + 40
  lead_to(tab, 640.0, 700.0)
  expect remark(tab) == "The End"
  tab.click(css(".gazetteer button", showing: "Perhaps Tarn"))
  expect remark(tab) == "Perhaps Tarn"
}

test "a nudged boulder brings a pink stone, which still stands on his side at the end" {
  set_time_limit(120s)
  tab = take_seat()
  lead_to(tab, 430.0, 510.0)
  wait(10s)
  expect becomes_true(20s, () => remark(tab) == "She let fall a pebble, quite by accident.")
  see_the_end(tab)

  // A first gift stops 60 to the right of him, and 105 below.
  stone = color_at(tab, 487.0, 606.0)
  expect (stone.r, stone.g, stone.b) == (242, 160, 170)
  lead_to(tab, 490.0, 615.0)
  expect remark(tab) == "{Temperament(1).name}’s Gift"
}
