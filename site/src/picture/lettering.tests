import /site/src/helpers/improviser { whole_film }
import /site/src/helpers/maps { Finished, map_of }
import /site/src/helpers/players { after_pausing_at, grant, hurry, play_out, sway, wedded }
import /site/src/rules/courtship { Courtship }
import /site/src/rules/landscape { Form, Landform, heft }
import ./keepsakes
import ./terrain

test "an esker that a lake has drowned isn't lettered, but hers is, and his is still listed" {
  set_time_limit(120s)
  var film = Courtship(1)
  sway(edit film)
  play_out(edit film)
  map = map_of(film)
  expect map.atlas.entries.any(entry => entry.name == "Foxtrot Esker")
  eskers = map.letterer().labels().filter(label => label.name.ends_with("Esker"))
  expect eskers.map(label => label.name) == ["Curtsy Esker"]
  expect not map.is_wet(eskers[0].target)
}

test "a garden and a crag are lettered, though both are in lakes, and the garden comes first" {
  set_time_limit(120s)
  var film = wedded(1)
  grant(edit film)
  hurry(edit film, point(-1.0, 0.0), 240)
  play_out(edit film)
  map = map_of(film)
  lettered = map.letterer().labels()
  names = lettered.map(label => label.name)
  expect names[..2] == ["The Meeting of the Waters", "Sandwich Gardens"]
    and names.last() == "Huff Crag"
  expect map.wetness(lettered[1].target) > 0.0 and names.has("Lake Contentment")
  expect_true_names(map, film, lettered)
}

test "at any width, the names keep off Lake Um's brook" {
  set_time_limit(120s)
  film = after_pausing_at([point(150.0, 560.0)])
  map = map_of(film)
  letterer = map.letterer()
  for width in [305, 375, 390, 496, 800, 1152] {
    for label in letterer.labels(width: width) {
      expect not map.terrain.water.brooks[0].course.any(place => covers(label, place))
    }
  }
}

fn is_near_any(places: [Point], place: Point, reach: F64) -> Bool {
  places.any(other => ground.distance(other, place) < reach)
}

// This landform is what's carved at the place, and no other kind of landform is on top of it.
fn shows(map: Finished, landform: Landform, place: Point) -> Bool {
  (is_wet, heap) = (map.wetness(place) > 0.0, map.terrain.heap.at(place))
  is_in_other_lake = map.atlas.entries.any(it => {
    it.landform.form is :lake(center, radius)
      and ground.distance(center, place) < radius
      and (landform.form is not :lake(_, _) or it.landform.cause.who != landform.cause.who)
  })

  is_behind_a_rock = map.atlas.entries.any(it => match it.landform.form {
    :crag(foot) => place.distance_to(foot - point(0.0, 10.0)) < 17.0
    :standing_stone(foot) => place.distance_to(foot - point(0.0, 9.0)) < 11.0
    else => false
  })

  match landform.form {
    :standing_stone(foot) => place.distance_to(foot - point(0.0, 9.0)) < 8.0
    :confluence(meeting) => is_wet and place.distance_to(meeting) < 9.0
    :lake(center, radius) =>
      is_wet and not is_in_other_lake and is_near_any([center], place, radius)
    :kettles(ponds) => is_wet and not is_in_other_lake and is_near_any(ponds, place, 8.0)
    :esker(center, reach) => {
      crest = terrain.wriggle(center, reach, heft(landform.cause.who), landform.cause.year)
      not is_wet and heap > 3.0 and is_near_any(crest, place, 4.0)
    }
    :moraines(ridges) =>
      not is_wet and heap > 3.0 and ridges.any(ridge => is_near_any(ridge.crest(), place, 4.0))
    :garden(center) => is_near_any([center], place, 24.0) and not is_behind_a_rock
    :crag(foot) => (place.x - foot.x).abs() < 16.0 and foot.y - 30.0 < place.y < foot.y
    :valley(path) => not is_wet
      and heap < 1.0
      and map.terrain.depth.at(place) > 10.0
      and is_near_any(path, place, 40.0)
    else => false
  }
}

fn expect_true_names(map: Finished, film: Courtship, lettered: [Label]) {
  for label in lettered {
    named = map.atlas.entries.first_where(it => it.name == label.name)
      else panic("{label.name} is unlisted")
    expect shows(map, named.landform, label.target)
    if named.landform.form is :standing_stone(_) { continue }
    expect film.boulders.all(boulder => boulder.to.distance_to(label.target) > boulder.radius)
    for ice in [film.he.ice, film.she.ice] { expect ice.snout().distance_to(label.target) > 66.0 }
  }
}

// A dot for each unit of a name's line.
fn dots_of(label: Label) -> List<Point> {
  start = label.line().from
  count = start.distance_to(label.target).to_int_clamped(1, 2000)
  List.filled_by(count + 1, i => start.mix(label.target, F64(i) / F64(count)))
}

// Half the width and height of a name's letters.
fn extent_of(label: Label) -> Point {
  point(F64(label.name.char_count()) * 0.23 + 0.4, 0.6) * F64(label.size)
}

fn covers(label: Label, place: Point, margin: Point = Point {}) -> Bool {
  (gap, extent) = (place - label.center, extent_of(label) + margin)
  gap.x.abs() < extent.x and gap.y.abs() < extent.y
}

fn expect_no_clutter(lettered: [Label], forms: [Form]) {
  for i, label in lettered {
    for side in [-1.0, 1.0] {
      expect valley.frame.has(label.center + extent_of(label) * side)
    }

    expect not covers(label, label.target)
    for form in forms {
      if form is :standing_stone(foot) {
        expect not covers(label, foot - point(0.0, 9.0), margin: point(10.0, 14.0))
      } else if form is :confluence(meeting) {
        expect not covers(label, meeting, margin: point(9.0, 9.0))
      }
    }

    for j, other in lettered {
      if i == j { continue }
      expect not covers(label, other.center, margin: extent_of(other))
      dots = dots_of(other)
      expect not dots.any(dot => covers(label, dot))
      expect not dots_of(label).any(dot => dots.any(it => it.distance_to(dot) < 1.0))
    }
  }
}

test "in whole films, each name points at what it names, and none is in another's way" {
  set_time_limit(300s)
  film = whole_film(each(0..24))
  map = map_of(film)
  letterer = map.letterer()
  for width in [305, 390, 496, 1152] {
    lettered = letterer.labels(width: width)
    expect_true_names(map, film, lettered)
    expect_no_clutter(lettered, map.atlas.entries.map(entry => entry.landform.form))
    expect lettered.all(label => label.size * width >= 11 * 1280)
    expect lettered.any(it => it.name.starts_with("The Meeting")) == film.has_touched()
    expect lettered.any(it => it.name.contains("’s Gift")) == (film.she.gifts.size > 0)
    gardens = map.atlas.entries.filter(entry => entry.landform.form is :garden(_))
    expect lettered.count(label => gardens.any(it => it.name == label.name)) == min(gardens.size, 1)
  }

  // In these films every kind shows somewhere, and a wide screen has room for all their names.
  expect letterer.labels().size
    == Set.of(map.atlas.entries.filter_map(entry => kind_of(entry.landform))).size
}

fn kind_of(landform: Landform) -> Text? {
  match landform.form {
    :lake(_, _) => "lake {landform.cause.who.name}"
    :confluence(_) => "meeting"
    :standing_stone(_) => "gift"
    :valley(_) => "valley"
    :moraines(_) => "moraines"
    :kettles(_) => "ponds"
    :esker(_, _) => "esker"
    :garden(_) => "garden"
    :crag(_) => "crag"
    else => none
  }
}

test "the meeting's line leaves room for the name of a gift that stands just above it" {
  expect_room_for_two([point(120.0, 352.1)] + List.filled(8, point(120.0, 340.0)))
}

const longest_names: List<Text> = [
  "The Meeting of the Waters", "Malaspina’s Gift No. 12", "Second Thoughts Water No. 2",
  "Malaspina’s Mirror", "Lake Contentment", "Good Intentions Valley", "Good Day Sir Moraines",
  "The Mortification Pools", "Two Left Feet Ridge",
]

test "however they crowd, names keep clear, and the meeting and her gift are kept" (
  corner: (u8, u8),
  offsets: [(u8, u8); 9],
) {
  set_time_limit(120s)
  origin = point(120.0 + F64(corner.0) * 3.5, 340.0 + F64(corner.1))
  var places = offsets.map(((x, y)) => origin + point(F64(x), F64(y)) * 0.55)

  // A gift that stood any nearer would hide the meeting.
  if places[0].distance_to(places[1]) < 12.0 { places[1] = places[0] + point(12.0, 0.0) }
  expect_room_for_two(places)
}

fn expect_room_for_two(places: [Point]) {
  foot = places[1] + point(0.0, 14.0)
  sights = Sights {
    kinds: List.filled_by(9, i => [Sight { name: longest_names[i], place: places[i] }]),
    treasures: [places[0].surroundings(14.0), (foot - point(0.0, 9.0)).surroundings(16.0)],
  }

  for width in [305, 390, 496, 1152] {
    lettered = labels(sights, [], size_at(width))
    expect_no_clutter(lettered, [:confluence(places[0]), :standing_stone(foot)])
    expect lettered[..2].map(label => label.name) == longest_names[..2]
  }
}

test "however the meeting, her gift and a garden crowd, a wide screen letters all three" (
  corner: (u8, u8),
  offsets: [(u8, u8); 3],
) {
  set_time_limit(120s)
  origin = point(300.0 + F64(corner.0) * 2.3, 480.0 + F64(corner.1) * 0.5)
  var places = offsets.map(((x, y)) => origin + point(F64(x), F64(y)) * 0.4)
  if places[0].distance_to(places[1]) < 12.0 { places[1] = places[0] + point(12.0, 0.0) }
  foot = places[1] + point(0.0, 14.0)
  treasures = [places[0].surroundings(14.0), (foot - point(0.0, 9.0)).surroundings(16.0)]
  blooms = keepsakes.blooms(places[2]).filter(bloom => not treasures.any(it => it.has(bloom)))
  names = longest_names[..2] + ["May I Have This Garden No. 2"]
  kinds: List<List<Sight>> = [
    [Sight { name: names[0], place: places[0] }],
    [Sight { name: names[1], place: places[1] }],
    [Sight { name: names[2], place: blooms.first() else return }],
  ]

  for width in [305, 390, 496, 1152] {
    lettered = labels(Sights { kinds, treasures, foremost: 3 }, [], size_at(width))
    expect_no_clutter(lettered, [:confluence(places[0]), :standing_stone(foot)])
    kept = lettered.map(label => label.name)

    // On a phone, three long names can't always point into one small patch.
    expect kept == names or (width < 1152 and kept == names[..2])
  }
}
