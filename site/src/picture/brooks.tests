import math
import /site/src/helpers/improviser { whole_film }
import /site/src/helpers/maps { Finished, length_of, map_after, map_of, summary_of }
import /site/src/helpers/players { after_pausing_at, creep, hold, play_out, wedded }
import /site/src/helpers/water_checks { expect_true_water }
import /site/src/rules/chronicle { Deed, Who }
import /site/src/rules/courtship { Courtship }

fn checked_brooks(map: Finished) -> List<Brook> {
  expect_true_water(map)
  map.terrain.water.brooks
}

fn Brook.mouth(self) -> Point { @course[@course.size - 1] }

test "lakes that lie on their rivers have no brook" {
  set_time_limit(120s)
  var film = Courtship(1)
  play_out(edit film)
  expect checked_brooks(map_of(film)).is_empty()
  expect summary_of(film) == "2 lakes, 1 valley, 0 gifts, and two rivers that never meet."
}

test "a stranded lake has one brook, which runs east into his river" {
  set_time_limit(120s)
  film = after_pausing_at([point(150.0, 560.0)])
  [brook] = checked_brooks(map_of(film)) else panic("there's just one brook")
  expect brook.lake.form.middle().distance_to(point(150.0, 560.0)) < 5.0
  expect brook.course[0].x > 170.0 and brook.mouth().distance_to(point(300.0, 530.0)) < 30.0
  expect length_of(brook.course) < 160.0
  expect summary_of(film).starts_with("4 lakes, 3 valleys")
}

test "two stranded lakes that overlap share a brook" {
  set_time_limit(120s)
  film = after_pausing_at([point(150.0, 560.0), point(150.0, 590.0)])
  [one, other] = checked_brooks(map_of(film)) else panic("each of the two has it")
  expect one.course == other.course and one.lake != other.lake
  expect distance_from(meltwater.rivers(film.chronicle).his, one.mouth()) < 5.0
  expect summary_of(film).starts_with("5 lakes")
}

test "the couple's stranded lake has a brook into the joined river" {
  set_time_limit(120s)
  var film = wedded(1, place: point(290.0, 475.0))
  expect film.chronicle.first_touch() is some(touch)
    and touch.place.distance_to(point(500.0, 515.0)) < 5.0
  creep(edit film, point(400.0, 690.0), 800)
  creep(edit film, point(600.0, 690.0), 900)
  creep(edit film, point(400.0, 690.0), 600)
  play_out(edit film)
  brook = checked_brooks(map_of(film))
      .first_where(it => it.lake.form.middle().distance_to(point(600.0, 690.0)) < 10.0)
    else panic("their lake has no brook")
  expect brook.lake.cause.who == :both
  expect distance_from(meltwater.rivers(film.chronicle).joined, brook.mouth()) < 9.0
  expect 80.0 < length_of(brook.course) < 135.0
}

test "the ponds of a rush stay stranded" {
  set_time_limit(120s)
  var film = Courtship(1)
  hold(edit film, none, 1200)
  for _ in 0..500 { film.pass_year(film.she.ice.snout()) }
  creep(edit film, point(290.0, 440.0), 1500)
  play_out(edit film)
  expect film.he.icebergs.size == 4 and checked_brooks(map_of(film)).is_empty()
}

fn brooks_after(deeds: [(Point, Deed)], boulders: [Stone] = []) -> List<Brook> {
  checked_brooks(map_after(deeds.map(((place, deed)) => (Who.he, place, deed)), boulders: boulders))
}

test "lakes that lie along one way are strung on one brook" {
  set_time_limit(120s)
  (far, near) = (point(120.0, 690.0), point(240.0, 650.0))
  [lower, upper] = brooks_after([(far, :hesitated(150)), (near, :hesitated(150))])
    else panic("there are two lakes")
  expect lower.lake.form.middle() == near and distance_from(upper.course, near) < 20.0
  expect upper.course.ends_with(lower.course[5..])
}

test "a brook goes around a gift, a pond or a boulder that's in its way" {
  set_time_limit(120s)
  lake = (point(130.0, 680.0), Deed.hesitated(150))
  plain = brooks_after([lake])[0].course
  spot = plain[plain.size / 2]
  for brooks in [
    brooks_after([lake, (spot, :gave(spot))]),
    brooks_after([lake, (spot, :rushed([spot]))]),
    brooks_after([lake], boulders: [Stone { from: spot, to: spot, radius: 17.0 }]),
  ] {
    expect brooks[0].course.all(place => ground.distance(spot, place) > 19.0)
    expect length_of(brooks[0].course) < length_of(plain) * 1.2
  }
}

test "a lake that only shows around a gift's island has a brook from its outer shore" {
  set_time_limit(120s)
  place = point(560.0, 560.0)
  expect brooks_after([(place, :hesitated(12)), (place, :gave(place))]).size == 1
}

test "a lake at the end of a trail of ponds from his river drains to hers, which is nearer" {
  set_time_limit(120s)
  ponds = List.filled_by(6, i => point(420.0 + 60.0 * F64(i), 680.0))
  brooks = brooks_after([(ponds[0], :rushed(ponds)), (point(780.0, 680.0), :hesitated(150))])
  expect brooks[0].mouth().x > 860.0 and length_of(brooks[0].course) < 110.0
}

test "in whole films, brooks take short ways, and as a rule run to the nearest river" {
  set_time_limit(300s)
  var count = 0, to_nearest = 0
  for seed in 30..60 {
    film = whole_film(seed)
    rivers = meltwater.rivers(film.chronicle)
    courses = [rivers.his, rivers.hers, rivers.joined]
    for brook in map_of(film).terrain.water.brooks {
      (source, mouth) = (brook.course[0], brook.mouth())
      expect length_of(brook.course) < 1.7 * distance_from(courses.flatten(), source) + 30.0
      count += 1
      if courses.find_min_by(it => distance_from(it, source))
          == courses.find_min_by(it => distance_from(it, mouth)) {
        to_nearest += 1
      }
    }
  }

  expect count > 100 and to_nearest * 100 >= count * 95
}

test "a brook finds the gap in a ring of islands, and a lake that's quite walled in has none" {
  set_time_limit(120s)
  (lake, gifts) = (point(560.0, 600.0), each(11, 12))
  ring = List.filled_by(gifts, i => {
    way = geometry.at_angle(F64(i) * math.tau / 12.0)
    foot = lake + point(way.x, way.y * slant) * 56.0
    (Who.she, foot, Deed.gave(foot))
  })

  map = map_after(ring + [(Who.he, lake, Deed.hesitated(150))])
  expect map.terrain.water.brooks.size == 12 - gifts
  for (_, foot, _) in ring {
    expect map.terrain.water.brook.at(foot) < 0.0 and not map.is_wet(foot)
  }
}
