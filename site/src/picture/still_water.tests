// Each hesitation and iceberg leaves water that can be seen and pointed at.
import random
import /site/src/helpers/improviser { whole_film }
import /site/src/helpers/maps { Finished, map_after, map_of, places_near }
import /site/src/helpers/players { creep, hold, play_out, sway, touch }
import /site/src/helpers/water_checks { expect_true_water, spots_of_pools, water_showing_near }
import /site/src/rules/chronicle { Deed, Who }
import /site/src/rules/courtship { Courtship }
import /site/src/rules/geometry { Point, at_angle, point }
import /site/src/rules/stones { Stone }

// Well out in still water, and well away from any river, the landform is named. It isn't named on
// the grass.
fn expect_plain_water(map: Finished, name: Str, spot: Point, depth: F64) {
  expect_true_water(map)
  water = map.terrain.water
  open = places_near(spot, 25)
    .filter(place => map.wetness(place) > depth and water.river.at(place) < -depth)
  expect open.count(place => map.name_at(place) == name) > 10
  expect_unnamed_on_grass(map, name, places_near(spot, 40))
}

fn expect_unnamed_on_grass(map: Finished, name: Str, places: [Point]) {
  for place in places.filter(it => map.wetness(it) < -5.0) {
    expect map.name_at(place) != name or map.terrain.water.brook.at(place) > -9.0
  }
}

test "a hesitation just below the meeting is plainly a lake" {
  set_time_limit(120s)
  var film = Courtship(1)
  creep(edit film, point(605.0, 530.0), 700)
  hold(edit film, none, 300)
  creep(edit film, point(480.0, 440.0), 500)
  for _ in 0..8 {
    sway(edit film)
    hold(edit film, none, 300)
  }

  touch(edit film)
  play_out(edit film)
  expect film.chronicle.first_touch() is some(touch)
    and touch.place.distance_to(point(575.0, 509.0)) < 2.0
  expect_plain_water(map_of(film), "Lake Um", point(604.0, 530.0), 8.0)
}

// Just enough of a journey to give a river its course.
fn journey(who: Who, places: [(Int, Int)]) -> (Who, Point, Deed) {
  path = places.map(((x, y)) => point(F64(x), F64(y)))
  (who, path[0], if who == :both { :flowed_together(path) } else { :wandered(path) })
}

test "a tarn in the narrow fork below the meeting has its water" {
  set_time_limit(120s)
  map = map_after([
    (:she, point(1010.0, 410.0), :hesitated(140)),
    (:she, point(901.0, 411.0), :hesitated(140)),
    (:he, point(962.0, 548.0), :hesitated(600)),
    (:he, point(1000.0, 532.0), :hesitated(540)),
    journey(:he, [
      (579, 406), (825, 429), (858, 451), (880, 474), (908, 436), (911, 396), (937, 383),
    ]),
    journey(:she, [(1060, 417), (1053, 409)]),
    (:both, point(995.4, 381.1), :touched),
    journey(:both, [(992, 426), (988, 466), (985, 506), (978, 549), (980, 671)]),
  ])

  expect_plain_water(map, "Perhaps Tarn", point(1010.0, 410.0), 5.0)
}

test "an iceberg in the fork below the meeting leaves a pond" {
  set_time_limit(120s)
  icebergs = [point(763.9, 458.9), point(734.1, 543.6), point(672.0, 591.4), point(575.2, 656.6)]
  map = map_after([
    (:he, point(601.0, 498.0), :rushed(icebergs)),
    (:she, point(799.0, 458.0), :hesitated(120)),
    journey(:he, [(315, 471), (564, 485), (601, 498), (639, 483), (651, 516)]),
    journey(:she, [(903, 473), (925, 513), (948, 550), (916, 569), (878, 581), (839, 591)]),
    journey(:she, [(810, 569), (783, 539), (773, 537)]),
    (:both, point(712.9, 521.2), :touched),
    journey(:both, [(710, 571), (710, 612), (712, 657), (749, 672), (787, 688)]),
  ])

  expect_plain_water(map, "The Blunder Ponds", icebergs[1], 5.0)
}

test "anywhere around the meeting, even under a boulder, a lone lake or pond shows and is named" {
  set_time_limit(300s)
  var chance = random.new(each(0..60))
  meeting = point(450.0 + 400.0 * chance.float(), 420.0 + 180.0 * chance.float())
  spot = meeting + at_angle(chance.float() * 3.8 - 0.3) * (50.0 * chance.float())
  (who, deed) = match chance.below(3) {
    0 => (Who.he, Deed.hesitated(chance.between(150, 3000)))
    1 => (Who.she, Deed.hesitated(140))
    else => (Who.he, Deed.rushed([spot]))
  }

  // Each river comes in from above or from below.
  banks = [(Who.he, -90.0), (Who.she, 90.0)].map(((traveler, aside)) => {
    bend = meeting + point(aside, 130.0 * chance.float() - 65.0)
    (traveler, bend, Deed.wandered([bend]))
  })

  stone = spot + at_angle(chance.float() * 6.3) * (15.0 * chance.float())
  boulders: List<Stone> = if chance.chance(0.2) {
    [Stone { from: stone, to: stone, radius: 20.0 }]
  } else {
    []
  }

  map = map_after(banks + [(who, spot, deed), (:both, meeting, :touched)], boulders: boulders)
  expect_true_water(map)
  name = if deed is :rushed(_) {
    "The Blunder Ponds"
  } else if who == :he {
    "Lake Um"
  } else {
    "Perhaps Tarn"
  }

  expect water_showing_near(map, spot).count(place => map.name_at(place) == name) >= 20
  expect_unnamed_on_grass(map, name, places_near(spot, 35))
}

test "in whole films, each hesitation and iceberg leaves water that shows" {
  set_time_limit(300s)
  map = map_of(whole_film(each(0..10)))
  expect_true_water(map)
  for entry in map.atlas.entries {
    for spot in spots_of_pools(entry.landform.cause) {
      expect_unnamed_on_grass(map, entry.name, places_near(spot, 35))
    }
  }
}
