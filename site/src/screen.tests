// What's painted on the finished map.
import test_tabs { wait }
import ./picture/lettering
import ./rules/courtship { Courtship }
import ./rules/geometry { point }
import ./rules/meltwater
import ./rules/players { play_out }
import ./seats {
  color_at, colors_along, has_water_at, is_ink, is_water, lead_to, rivers_leaving, see_the_end,
  take_seat,
}

with test_tabs

test "hesitating all the way across paints every lake, with land between his water and hers" {
  set_time_limit(300s)
  tab = take_seat(address: "/?glacier=57051")
  stops = List.filled_by(14, i => 340.0 + 47.0 * F64(i))
  for x in stops {
    lead_to(tab, x, 480.0)
    wait(7s)
  }

  see_the_end(tab)
  lead_to(tab, 640.0, 60.0)
  wait(500ms)
  for x in stops { expect has_water_at(tab, x, 486.0) }
  expect rivers_leaving(tab) == 2

  // Somewhere, 8 units of the valley's green floor cross the whole chain.
  expect stops[..13].any(x => [19.5, 27.5].all(aside => {
    floor = colors_along(tab, point(x + aside, 456.0), point(0.0, 4.0), 13)
    not floor.any(is_water) and floor.any(color => color.g > color.r + 35)
  }))
}

test "the finished map has its lettering, its boulders and running water" {
  set_time_limit(120s)
  var film = Courtship(1)
  play_out(edit film)
  tab = take_seat()
  see_the_end(tab)
  lettered = lettering.finished(film).labels()
  expect lettered.size == 3
  for label in lettered {
    letters = colors_along(tab, label.center - point(25.0, 0.0), point(1.0, 0.0), 50)
    expect letters.any(is_ink) and letters.count(color => color.r > 225) > 10
  }

  for boulder in film.boulders {
    stone = color_at(tab, boulder.to.x - 6.0, boulder.to.y - 6.0)
    expect (stone.r, stone.g, stone.b) == (141, 132, 120)
  }

  stream = meltwater.rivers(film.chronicle).his.filter(place => 600.0 < place.y < 660.0)
  before = stream.map(place => color_at(tab, place.x, place.y))
  wait(500ms)
  expect before.any(is_water) and before != stream.map(place => color_at(tab, place.x, place.y))
}
