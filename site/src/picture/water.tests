// Looks at the carved water as a player would, without asking whose it's meant to be.
import math { tau }
import /site/src/helpers/chronicles { chronicle_of }
import /site/src/helpers/improviser { whole_film }
import /site/src/helpers/players { creep, play_out }
import /site/src/rules/chronicle { Chronicle, Deed, Event, Who }
import /site/src/rules/courtship { Courtship }
import /site/src/rules/geometry { at_angle, point }
import /site/src/rules/valley { refuge }
import ./raster { column_at, columns, place_of, row_at, rows }

fn pixel(place: Point) -> Int { row_at(place.y) * columns + column_at(place.x) }

fn Water.is_wet(self, place: Point) -> Bool { @wetness(column_at(place.x), row_at(place.y)) > -0.5 }

// The pixels that a frog can reach by swimming, and by hopping this far over land, while it keeps
// a distance from the meeting place.
fn Water.reached(self, from: Point, hop: F64, meeting: Point?, berth: F64) -> List<Bool> {
  moves =
    List.filled_by(8, i => at_angle(F64(i) * tau / 8.0)).flat_map(way => [way * 0.8, way * hop])
  var is_reached = List.filled(columns * rows, false), waiting: List<Int> = [pixel(from)]
  while waiting.pop() is some(at) {
    for move in moves {
      place = place_of(at % columns, at / columns) + move
      if is_reached[pixel(place)] or not @is_wet(place) { continue }
      if meeting is some(center) and place.distance_to(center) < berth { continue }
      is_reached[pixel(place)] = true
      waiting.push(pixel(place))
    }
  }

  is_reached
}

// How many pixels of still water there are within 30 units.
fn Water.lake_pixels_near(self, center: Point) -> Int {
  var count = 0
  for row in row_at(center.y - 30.0)..=row_at(center.y + 30.0) {
    for column in column_at(center.x - 30.0)..=column_at(center.x + 30.0) {
      if @wetness(column, row) > 0.0 and @pool.get(column, row) > 0.0 { count += 1 }
    }
  }

  count
}

// The pixels that a fish can swim to from any of these places.
fn Water.swum_from(self, places: [Point]) -> List<Bool> {
  var is_reached = List.filled(columns * rows, false), waiting = places.map(pixel)
  while waiting.pop() is some(at) {
    if not (0 <= at < columns * rows) or is_reached[at] { continue }
    if not @is_wet(place_of(at % columns, at / columns)) { continue }
    is_reached[at] = true
    for down in [-columns, 0, columns] { waiting.extend([at + down - 1, at + down, at + down + 1]) }
  }

  is_reached
}

// The nearest place that's well out in still water, or the deepest if it's all shallow.
fn Water.open_water_near(self, center: Point) -> Point {
  around = List.filled_by(61 * 61, i => center + point(F64(i % 61 - 30), F64(i / 61 - 30)))
  around.filter(place => @is_wet(place)).min_by(place => {
    depth = min(@pool.at(place), @wetness(column_at(place.x), row_at(place.y)))
    (-min(depth, 2.0), place.distance_to(center))
  }) else panic("there's no water near {center.x}, {center.y}")
}

// Just the stranded lakes have brooks, which take their water to a river and leave the ponds alone.
fn Water.expect_true_brooks(self, landforms: [Landform], rivers: Rivers) {
  on_rivers = (rivers.his + rivers.hers + rivers.joined).filter(place => place.y < 799.0)
  without = Water { ..self, brook: Grid(-99.0), brooks: [] }
  (before, after) = (without.swum_from(on_rivers), @swum_from(on_rivers))
  var lakes = List<Point>(), stranded = 0
  for landform in landforms {
    :lake(center, _) = @as_carved(landform).form else continue
    spot = @open_water_near(center)
    lakes.push(spot)
    expect after[pixel(spot)]
    own = @brooks.first_where(brook => brook.lake == landform)
    expect (own is none) == before[pixel(spot)]
    if own is some(brook) {
      expect without.swum_from([spot])[pixel(brook.course[0])]
      stranded += 1
    }
  }

  expect @brooks.size == stranded
  in_lakes = without.swum_from(lakes)
  for landform in landforms {
    if @as_carved(landform).form is :kettles(ponds) {
      for pond in ponds.map(place => pixel(@open_water_near(place))) {
        expect after[pond] == (before[pond] or in_lakes[pond])
      }
    } else if landform.form is :standing_stone(foot) {
      expect @brooks.all(brook => brook.course.all(place => ground.distance(foot, place) > 19.0))
    }
  }

  for brook in @brooks {
    expect brook.course.all(place => after[pixel(place)])
    expect @river.at(brook.course[brook.course.size - 1]) > 0.0
  }

  // No brook is carved but those that are known by their lakes.
  courses = @brooks.flat_map(brook => brook.course)
  for at in 0..columns * rows {
    place = place_of(at % columns, at / columns)
    if @brook.at(place) > -0.5 { expect geometry.distance_from(courses, place) < 6.0 }
  }
}

// Returns the water, once it's seen to join at the first touch and nowhere else, and to have the
// right brooks.
pub fn checked_water(chronicle: Chronicle, roughness: Grid, boulders: [Stone] = []) -> Water {
  (landforms, rivers) = (landscape.survey(chronicle), meltwater.rivers(chronicle))
  water = Water(landforms, rivers, roughness, boulders: boulders)
  water.expect_true_brooks(landforms, rivers)
  meeting = chronicle.first_touch()?.place
  courses = [rivers.his, rivers.hers, rivers.joined]
  for i, side in [valley.Side.his, :hers] {
    // Close to the meeting place the banks may be thin, but farther off they're plain to see.
    for (hop, berth) in [(0.8, 23.0), (8.0, 60.0)] {
      reached = water.reached(refuge(side), hop, meeting, berth)
      for j, course in courses {
        expect course.any(place => reached[pixel(place)]) == (i == j)
      }
    }

    swum = water.reached(refuge(side), 0.8, none, 0.0)
    expect courses[i].all(place => place.y > 799.0 or swum[pixel(place)])
    expect rivers.joined.all(place => place.y > 799.0 or swum[pixel(place)])
  }

  for event in chronicle.events {
    if event.deed is :hesitated(_) { expect water.lake_pixels_near(event.place) > 150 }
    if event.deed is :rushed(icebergs) {
      for place in icebergs { expect water.lake_pixels_near(place) > 50 }
    }
  }

  water
}

fn expect_to_cross_and_keep_apart(stride: F64) {
  var film = Courtship(57051), x = 340.0
  while x < 952.0 {
    creep(edit film, point(x, 480.0), (stride * 10.0).to_int_clamped())
    x += stride
  }

  play_out(edit film)
  expect film.chronicle.first_touch() is none
  water = checked_water(film.chronicle, ground.roughness())
  hesitations = film.chronicle.events.filter(it => it.who == :he and it.deed is :hesitated(_))
  expect hesitations.size >= 14 and hesitations.all(event => water.is_wet(event.place))
}

test "hesitating all the way across leaves every lake, but no chain from his river to hers" {
  set_time_limit(120s)
  expect_to_cross_and_keep_apart(each(47.0, 30.0))
}

test "in whole films, the waters join at the first touch and nowhere else, and no lake is stranded" {
  set_time_limit(300s)
  roughness = ground.roughness()
  for seed in 0..30 {
    film = whole_film(seed)
    _ = checked_water(film.chronicle, roughness, boulders: film.boulders)
  }
}

test "even long hesitations that are only a few units apart leave the rivers apart" {
  set_time_limit(120s)
  roughness = ground.roughness()
  for (stride, years) in [(5.0, 150), (12.0, 150), (40.0, 3000)] {
    chain = List.filled_by((560.0 / stride).to_int_clamped(), i => {
      (Who.he, point(360.0 + stride * F64(i), 680.0), Deed.hesitated(years))
    })

    _ = checked_water(chronicle_of(chain), roughness)
  }
}

test "a ring of lakes around the meeting place doesn't join the rivers again" {
  set_time_limit(300s)
  (meeting, roughness) = (point(600.0, 500.0), ground.roughness())
  for radius in [0.0, 20.0, 45.0, 80.0, 150.0] {
    for who in Who.all {
      ring = List.filled_by(
        20,
        i => (who, meeting + at_angle(F64(i) * tau / 20.0) * radius, Deed.hesitated(500)),
      )
      _ = checked_water(chronicle_of(ring + [(Who.both, meeting, Deed.touched)]), roughness)
    }
  }
}

test "a gift's island doesn't fill a small lake" {
  set_time_limit(120s)
  place = point(560.0, 560.0)
  chronicle = chronicle_of([(:she, place, :hesitated(140)), (:she, place, :gave(place))])
  expect not checked_water(chronicle, ground.roughness()).is_wet(place)
}

test "a garden or a crag neither adds nor dries any water, on a lake, on a river or on land" {
  set_time_limit(120s)
  (meeting, lake) = (point(600.0, 500.0), point(800.0, 620.0))
  plain = [(Who.both, meeting, Deed.touched), (Who.both, lake, Deed.hesitated(150))]
  deed = each(Deed.granted(:linger), Deed.quarreled)
  planted =
    [meeting, lake, point(600.0, 640.0), point(400.0, 680.0)].map(it => (Who.both, it, deed))
  roughness = ground.roughness()
  before = checked_water(chronicle_of(plain), roughness)
  after = checked_water(chronicle_of(planted + plain), roughness)
  for row in 0..rows {
    for column in 0..columns {
      expect after.wetness(column, row) == before.wetness(column, row)
    }
  }
}
