// Looks at the carved water as a player would, without asking whose it's meant to be.
import math { tau }
import /site/src/picture/ground
import /site/src/picture/raster { column_at, columns, place_of, row_at, rows }
import /site/src/rules/chronicle { Event }
import /site/src/rules/geometry { Point, at_angle, distance_from, point }
import /site/src/rules/meltwater { Rivers }
import /site/src/rules/valley { Side, refuge }
import ./maps { Finished, places_near }

pub fn expect_true_water(map: Finished) {
  rivers = map.terrain.rivers
  expect_rivers_to_join_only_at_the_touch(map, rivers)
  expect_pools_to_show(map)
  expect_true_brooks(map, rivers)
}

fn pixel(place: Point) -> Int { row_at(place.y) * columns + column_at(place.x) }

fn expect_rivers_to_join_only_at_the_touch(map: Finished, rivers: Rivers) {
  meeting = map.chronicle.first_touch()?.place
  courses = [rivers.his, rivers.hers, rivers.joined]
  for i, side in [Side.his, :hers] {
    // Close to the meeting place the banks may be thin, but farther off they're plain to see.
    for (hop, berth) in [(0.8, 23.0), (8.0, 60.0)] {
      reached = hopped_from(map, refuge(side), hop, meeting, berth)
      for j, course in courses {
        expect course.any(place => reached[pixel(place)]) == (i == j)
      }
    }

    swum = hopped_from(map, refuge(side), 0.8, none, 0.0)
    expect courses[i].all(place => place.y > 799.0 or swum[pixel(place)])
    expect rivers.joined.all(place => place.y > 799.0 or swum[pixel(place)])
  }
}

// The pixels that a frog can reach by swimming, and by hopping this far over land, while it keeps
// a distance from the meeting place.
fn hopped_from(map: Finished, from: Point, hop: F64, meeting: Point?, berth: F64) -> List<Bool> {
  moves =
    List.filled_by(8, i => at_angle(F64(i) * tau / 8.0)).flat_map(way => [way * 0.8, way * hop])
  var is_reached = List.filled(columns * rows, false), waiting: List<Int> = [pixel(from)]
  while waiting.pop() is some(at) {
    for move in moves {
      place = place_of(at % columns, at / columns) + move
      if is_reached[pixel(place)] or not map.is_wet(place) { continue }
      if meeting is some(center) and place.distance_to(center) < berth { continue }
      is_reached[pixel(place)] = true
      waiting.push(pixel(place))
    }
  }

  is_reached
}

// The spots at which a deed should leave a lake or ponds.
pub fn spots_of_pools(event: Event) -> List<Point> {
  match event.deed {
    :hesitated(_) => [event.place]
    :rushed(icebergs) => icebergs
    else => []
  }
}

// The still water near a spot, leaving out any that's lost in a river or behind a boulder.
pub fn water_showing_near(map: Finished, spot: Point) -> List<Point> {
  places_near(spot, 35).filter(place => {
    map.wetness(place) > 0.0
      and map.terrain.water.pool.at(place) > 0.0
      and map.terrain.water.river.at(place) < 0.0
      and map.terrain.boulders.all(boulder => boulder.to.distance_to(place) > boulder.radius)
  })
}

fn expect_pools_to_show(map: Finished) {
  for event in map.chronicle.events {
    least = if event.deed is :hesitated(_) { 100 } else { 35 }
    for spot in spots_of_pools(event) { expect water_showing_near(map, spot).size >= least }
  }
}

// Just the stranded lakes have brooks, which take their water to a river and leave the ponds alone.
fn expect_true_brooks(map: Finished, rivers: Rivers) {
  water = map.terrain.water
  on_rivers = (rivers.his + rivers.hers + rivers.joined).filter(place => place.y < 799.0)
  before = swum_without_brooks(map, on_rivers)
  after = swum_from(on_rivers, place => map.is_wet(place))
  var lakes = List<Point>(), stranded = 0
  for landform in map.terrain.landforms {
    :lake(center, _) = landform.form else continue
    spot = open_water_near(map, center)
    lakes.push(spot)
    expect after[pixel(spot)]
    own = water.brooks.first_where(brook => brook.lake.cause == landform.cause)
    expect (own is none) == before[pixel(spot)]
    if own is some(brook) {
      expect swum_without_brooks(map, [spot])[pixel(brook.course[0])]
      stranded += 1
    }
  }

  expect water.brooks.size == stranded
  in_lakes = swum_without_brooks(map, lakes)
  courses = water.brooks.flat_map(brook => brook.course)
  for landform in map.terrain.landforms {
    if landform.form is :kettles(ponds) {
      for pond in ponds.map(place => pixel(open_water_near(map, place))) {
        expect after[pond] == (before[pond] or in_lakes[pond])
      }
    } else if landform.form is :standing_stone(foot) {
      expect courses.all(place => ground.distance(foot, place) > 19.0)
    }
  }

  for brook in water.brooks {
    expect brook.course.all(place => after[pixel(place)])
    expect water.river.at(brook.course[brook.course.size - 1]) > 0.0
  }

  // No brook is carved but those that are known by their lakes.
  for at in 0..columns * rows {
    place = place_of(at % columns, at / columns)
    if water.brook.at(place) > -0.5 { expect distance_from(courses, place) < 6.0 }
  }
}

// The pixels that a fish can swim to from any of these places.
fn swum_from(places: [Point], can_swim: fn(Point) -> Bool) -> List<Bool> {
  var is_reached = List.filled(columns * rows, false), waiting = places.map(pixel)
  while waiting.pop() is some(at) {
    if not (0 <= at < columns * rows) or is_reached[at] { continue }
    if not can_swim(place_of(at % columns, at / columns)) { continue }
    is_reached[at] = true
    for down in [-columns, 0, columns] { waiting.extend([at + down - 1, at + down, at + down + 1]) }
  }

  is_reached
}

fn swum_without_brooks(map: Finished, places: [Point]) -> List<Bool> {
  water = map.terrain.water
  swum_from(places, place => {
    still = min(water.pool.at(place), -water.island.at(place))
    map.is_wet(place) and max(water.river.at(place), still) > -0.5
  })
}

// The nearest place that's well out in still water, or the deepest if it's all shallow.
fn open_water_near(map: Finished, center: Point) -> Point {
  around = List.filled_by(61 * 61, i => center + point(F64(i % 61 - 30), F64(i / 61 - 30)))
  around.filter(place => map.is_wet(place)).min_by(place => {
    depth = min(map.terrain.water.pool.at(place), map.wetness(place))
    (-min(depth, 2.0), place.distance_to(center))
  }) else panic("there's no water near {center.x}, {center.y}")
}
