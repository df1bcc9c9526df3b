import test_tabs { becomes_true, css, open_tab, wait }
import ./helpers/seats { begin_film, has_ice_at, lead_to, remark, take_seat }

with test_tabs

test "an arrow key leads him for as long as it's held" {
  set_time_limit(120s)
  tab = take_seat()
  tab.key_down("down")
  wait(3s)
  tab.key_up("down")
  wait(5s)
  expect has_ice_at(tab, 290.0, 540.0) and not has_ice_at(tab, 290.0, 640.0)
}

test "an arrow doesn't lead him if it's part of a shortcut, or after the window is left" {
  set_time_limit(120s)
  tab = take_seat()
  is_shortcut = each(true, false)
  if is_shortcut { tab.key_down("ctrl") }
  tab.key_down("down")
  if not is_shortcut {
    tab.hide()
    tab.show()
  }

  wait(4s)
  expect has_ice_at(tab, 290.0, 440.0) and not has_ice_at(tab, 290.0, 540.0)
}

test "with Shift he hurries, and can rush" {
  set_time_limit(120s)
  tab = take_seat()
  tab.key_down("shift")
  tab.key_down("right")
  expect becomes_true(7s, () => remark(tab).starts_with("It was all too sudden."))
}

test "a held key counts whenever it was pressed: before the film, in an intermission or after" {
  set_time_limit(300s)
  (shift_at, arrow_at) = each((0, 2), (1, 2), (2, 0), (2, 1))
  tab = open_tab("/?glacier=1")
  tab.set_frame_rate(4)
  for moment in 0..3 {
    if moment == 1 {
      begin_film(tab)
      tab.click("Pause")
    }

    if moment == 2 { tab.click("Resume") }
    if moment == shift_at { tab.key_down("shift") }
    if moment == arrow_at { tab.key_down("right") }
  }

  expect becomes_true(7s, () => remark(tab).starts_with("It was all too sudden."))
}

test "he stops when the pointer leaves, a finger lifts or a touch is interrupted" {
  set_time_limit(120s)
  tab = take_seat()
  ending = each("leaves", "lifts", "is interrupted")
  if ending == "leaves" {
    lead_to(tab, 290.0, 780.0)
  } else {
    tab.finger_down(css("canvas"), 260.0, 700.0)
  }

  wait(1500ms)
  match ending {
    "leaves" => tab.hover("Pause")
    "lifts" => tab.finger_up()
    else => tab.cancel_touch()
  }

  wait(5s)
  expect has_ice_at(tab, 290.0, 540.0) and not has_ice_at(tab, 290.0, 650.0)
}
