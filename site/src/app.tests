import test_tabs { becomes_true, css, open_blank_tab, open_tab, wait }
import ./helpers/seats {
  begin_film, color_at, colors_along, has_ice_at, hold_key, is_ink, lead_to, remark, take_seat,
  year,
}
import ./rules/geometry { point }
import ./rules/stones
import ./rules/temperament { Temperament }

with test_tabs

test "the valley is painted under a dark sky" {
  set_time_limit(120s)
  tab = open_tab("/")
  expect tab.color_at(css("canvas"), 500.0, 3.0).r < 90
  expect tab.color_at(css("canvas"), 500.0, 500.0).r > 130
}

test "the glaciers have faces, boulders lie in the valley, and forests come and go" {
  set_time_limit(120s)
  tab = take_seat()
  for brow in [point(278.0, 400.0), point(1027.0, 390.0)] {
    expect colors_along(tab, brow, point(0.0, 1.0), 25).any(is_ink)
  }

  for boulder in stones.scatter_boulders(1) {
    expect color_at(tab, boulder.to.x + 7.0, boulder.to.y + 7.0).r < 125
  }

  before = colors_along(tab, point(650.0, 600.0), point(3.0, 0.0), 150).map(is_ink)
  wait(7s)
  after = colors_along(tab, point(650.0, 600.0), point(3.0, 0.0), 150).map(is_ink)
  expect List.filled_by(150, i => i).count(i => before[i] != after[i]) > 6
}

test "he takes his time to follow the pointer, and stays on his peak" {
  set_time_limit(120s)
  tab = take_seat()
  expect has_ice_at(tab, 290.0, 440.0) and has_ice_at(tab, 1010.0, 410.0)
  lead_to(tab, 560.0, 420.0)
  wait(1s)
  expect not has_ice_at(tab, 560.0, 420.0)
  wait(9s)
  expect has_ice_at(tab, 560.0, 420.0) and has_ice_at(tab, 215.0, 105.0)
}

test "the end of the thread turns red when it's far enough away to hurry him" {
  set_time_limit(120s)
  tab = take_seat()
  lead_to(tab, 400.0, 400.0)
  wait(500ms)
  expect color_at(tab, 408.0, 400.0).g > 180
  lead_to(tab, 700.0, 400.0)
  wait(500ms)
  expect color_at(tab, 708.0, 400.0).r > color_at(tab, 708.0, 400.0).g + 60
}

test "the picture flickers, unless the device asks for less motion" {
  set_time_limit(120s)
  is_steady = each(false, true)
  tab = open_blank_tab()
  tab.set_reduced_motion(is_steady)
  tab.visit("/")
  tab.set_frame_rate(4)
  begin_film(tab)
  before = [700.0, 800.0, 900.0].map(x => color_at(tab, x, 750.0))
  wait(2s)
  expect (before == [700.0, 800.0, 900.0].map(x => color_at(tab, x, 750.0))) == is_steady
}

test "no years pass before it begins, in an intermission or in a hidden tab" {
  set_time_limit(120s)
  tab = open_tab("/")
  tab.set_frame_rate(4)
  wait(2s)
  expect year(tab) == 0
  begin_film(tab)
  wait(2s)
  expect 100 <= year(tab) <= 120

  tab.click("Pause")
  paused_in = year(tab)
  wait(2s)
  expect year(tab) == paused_in and remark(tab) == "Intermission"
  expect tab.attribute(css("progress"), "value") == "{paused_in}"
  tab.click("Resume")
  tab.hide()
  wait(1m)
  tab.show()
  wait(1s)
  expect paused_in + 30 <= year(tab) <= paused_in + 80
}

test "pointing at her makes him shed icebergs, and she goes up her mountain" {
  set_time_limit(120s)
  tab = take_seat()
  lead_to(tab, 1010.0, 380.0)
  expect becomes_true(8s, () => remark(tab) == "It was all too sudden. Parts of him fell off.")
  wait(3s)
  expect not has_ice_at(tab, 1010.0, 420.0) and has_ice_at(tab, 1060.0, 240.0)

  // He stopped near (650, 410), so any ice this far below him is an iceberg.
  expect [505.0, 520.0, 535.0, 550.0].any(y => has_ice_at(tab, 720.0, y))
}

test "a link names the glacier, and a garbled one still opens" {
  set_time_limit(120s)
  tab = open_tab("/?glacier=1")
  her = Temperament(1)
  expect tab.has_text(css(".opening"), "{her.name}, who is said to be {her.nature.name}.")
  tab.visit(each("/?glacier=ice", "/?glacier=-9223372036854775808"))
  begin_film(tab)
}

test "the piano is off until it's asked for, and plays on through a skip" {
  set_time_limit(120s)
  tab = take_seat()
  expect tab.attribute("Piano", "aria-pressed") == "false"
  tab.click("Piano")
  wait(3s)
  tab.click("Skip to the thaw")
  wait(1s)
  expect tab.attribute("Piano", "aria-pressed") == "true"
}

test "it fits a phone, upright or on its side" {
  set_time_limit(120s)
  tab = open_tab("/")
  for (width, height) in [(390, 800), (800, 380)] {
    tab.resize(width, height)
    button = tab.bounding_box("Begin")
    expect button.y + button.height < F64(height) and not tab.overflows_horizontally(css("html"))
  }
}

test "only on an upright phone does the opening card suggest turning it" {
  set_time_limit(120s)
  tab = open_tab("/?glacier=8")
  for (width, height) in [(1280, 800), (390, 800), (800, 390), (320, 568)] {
    tab.resize(width, height)
    expect tab.is_visible("Turn your phone: the picture is larger sideways.") == (width < height)
  }
}

test "the README's first film, played with the keys alone, ends with its summary" {
  set_time_limit(300s)
  tab = open_tab("/?glacier=1")
  tab.set_frame_rate(4)
  tab.press("enter")
  expect becomes_true(25s, () => remark(tab) == "She, too, said nothing. It was thrilling.")
  hold_key(tab, "right", 5s)
  for _ in 0..5 {
    if not tab.is_focused("Skip to the thaw") { tab.press("tab") }
  }

  tab.press("enter")
  wait(19s)
  expect remark(tab) == "The End"
  expect tab.texts(css(".summary"))
    == ["4 lakes, 3 valleys, 0 gifts, and two rivers that never meet."]
}
