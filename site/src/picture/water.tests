import math { tau }
import /site/src/helpers/improviser { whole_film }
import /site/src/helpers/maps { map_after, map_of }
import /site/src/helpers/players { creep, play_out }
import /site/src/helpers/water_checks { expect_true_water }
import /site/src/rules/chronicle { Deed, Who }
import /site/src/rules/courtship { Courtship }
import /site/src/rules/geometry { at_angle }
import ./raster { columns, rows }

fn expect_to_cross_and_keep_apart(stride: F64) {
  var film = Courtship(57051), x = 340.0
  while x < 952.0 {
    creep(edit film, point(x, 480.0), (stride * 10.0).to_int_clamped())
    x += stride
  }

  play_out(edit film)
  expect not film.has_touched()
  map = map_of(film)
  expect_true_water(map)
  hesitations = film.chronicle.events.filter(it => it.who == :he and it.deed is :hesitated(_))
  expect hesitations.size >= 14 and hesitations.all(event => map.is_wet(event.place))
}

test "hesitating all the way across leaves every lake, but no chain from his river to hers" {
  set_time_limit(120s)
  expect_to_cross_and_keep_apart(each(47.0, 30.0))
}

test "in whole films, the waters join at the first touch and nowhere else, and no lake is stranded" {
  set_time_limit(300s)
  for seed in 0..30 { expect_true_water(map_of(whole_film(seed))) }
}

test "even long hesitations that are only a few units apart leave the rivers apart" {
  set_time_limit(120s)
  for (stride, years) in [(5.0, 150), (12.0, 150), (40.0, 3000)] {
    chain = List.filled_by((560.0 / stride).to_int_clamped(), i => {
      (Who.he, point(360.0 + stride * F64(i), 680.0), Deed.hesitated(years))
    })

    expect_true_water(map_after(chain))
  }
}

test "a ring of lakes around the meeting place doesn't join the rivers again" {
  set_time_limit(300s)
  meeting = point(600.0, 500.0)
  for radius in [0.0, 20.0, 45.0, 80.0, 150.0] {
    for who in Who.all {
      ring = List.filled_by(
        20,
        i => (who, meeting + at_angle(F64(i) * tau / 20.0) * radius, Deed.hesitated(500)),
      )
      expect_true_water(map_after(ring + [(Who.both, meeting, Deed.touched)]))
    }
  }
}

test "a gift's island doesn't fill a small lake" {
  set_time_limit(120s)
  place = point(560.0, 560.0)
  map = map_after([(:she, place, :hesitated(140)), (:she, place, :gave(place))])
  expect_true_water(map)
  expect not map.is_wet(place)
}

test "a garden or a crag neither adds nor dries any water, on a lake, on a river or on land" {
  set_time_limit(120s)
  (meeting, lake) = (point(600.0, 500.0), point(800.0, 620.0))
  plain = [(Who.both, meeting, Deed.touched), (Who.both, lake, Deed.hesitated(150))]
  deed = each(Deed.granted(:linger), Deed.quarreled)
  planted =
    [meeting, lake, point(600.0, 640.0), point(400.0, 680.0)].map(it => (Who.both, it, deed))
  (before, after) = (map_after(plain), map_after(planted + plain))
  expect_true_water(before)
  expect_true_water(after)
  for row in 0..rows {
    for column in 0..columns {
      expect after.terrain.water.wetness(column, row) == before.terrain.water.wetness(column, row)
    }
  }
}
