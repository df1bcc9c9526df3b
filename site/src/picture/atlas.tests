import /site/src/helpers/improviser { whole_film }
import /site/src/helpers/maps { Finished, map_after, map_of }
import /site/src/helpers/players {
  creep, frightened_at, grant, hold, play_out, sway, touch, wedded,
}
import /site/src/rules/chronicle { Deed, Who }
import /site/src/rules/courtship { Courtship }
import /site/src/rules/geometry { distance_from, point }
import /site/src/rules/landscape
import /site/src/rules/meltwater
import /site/src/rules/valley
import ./keepsakes

type Move = creep(u8, u8) | hurry(u8, u8) | dance | reach_out

fn somewhere(x: u8, y: u8) -> Point { point(F64(x) * 5.0, F64(y) * 3.1) }

fn perform(edit film: Courtship, move: Move) {
  match move {
    :creep(x, y) => creep(edit film, somewhere(x, y), 700)
    :hurry(x, y) => hold(edit film, somewhere(x, y), 300)
    :dance => sway(edit film)
    :reach_out => if film.she.is_willing() { touch(edit film) }
  }

  hold(edit film, none, 220)
}

test "any whole film ends with both at home, two rivers, and a map that can be read" (
  seed: u8,
  moves: [Move; 6],
) {
  set_time_limit(300s)
  var film = Courtship(seed)
  while film.is_ice_age() {
    for move in moves { perform(edit film, move) }
  }

  play_out(edit film)
  rivers = meltwater.rivers(film.chronicle)
  expect film.he.ice.snout().distance_to(rivers.his[0]) < 30.0
  expect film.she.ice.snout().distance_to(rivers.hers[0]) < 30.0

  for entry in gazetteer.entries(landscape.survey(film.chronicle), "Eira") {
    place = entry.landform.form.middle()
    expect valley.frame.has(place) and Footprint(entry).covers(place)
  }
}

test "a landform of any kind that has its ground to itself is named at its middle" {
  set_time_limit(120s)
  path = [point(560.0, 600.0), point(600.0, 610.0), point(640.0, 600.0)]
  deeds: List<Deed> = [
    :hesitated(150), :approached(path), :wandered(path), :flowed_together(path),
    :swayed(point(0.0, 20.0)), :nudged(path[2]), :bumped(path[2]), :gave(path[2]), :rushed(path),
    :retreated(path, 600), :touched, :granted(:sway), :quarreled,
  ]
  map = map_after([(Who.he, path[0], each(deeds))])
  [entry] = map.atlas.entries else panic("one deed leaves one landform")
  expect map.name_at(entry.landform.form.middle()) == entry.name
}

test "pointing at a lake names the lake, and not the ground that it has drowned" {
  set_time_limit(120s)
  var film = Courtship(1)
  creep(edit film, point(150.0, 600.0), 600)
  play_out(edit film)
  expect map_of(film).name_at(point(150.0, 600.0)) == "Lake Um"
}

test "each of the six ridges on her bent way home shows, and pointing at it names the moraines" {
  set_time_limit(120s)
  var film = frightened_at(point(760.0, 420.0))
  play_out(edit film)
  map = map_of(film)
  (entries, carved) = (map.atlas.entries, map.terrain)
  [moraines] = entries.filter(it => it.landform.form is :moraines(_)) else panic("she fled once")
  expect moraines.landform.form is :moraines(ridges) and ridges.size == 6 and ridges.all(ridge => {
    showing = ridge.crest()
      .filter(place => carved.heap.at(place) > 3.0 and carved.water.pool.at(place) < 0.0)
    showing.count(place => map.name_at(place) == moraines.name) >= 7
  })
}

// Where it's plain what has been carved at a place, that's the kind of landform that's named.
fn expect_to_name_what_shows(map: Finished, place: Point) {
  carved = map.terrain
  named = map.atlas.entry_at(place)?.landform.form
  if named is some(:standing_stone(spot) | :confluence(spot)) {
    expect spot.distance_to(place) < 30.0
    return
  }

  if named is some(:garden(spot) | :crag(spot)) {
    expect spot.distance_to(place) < 42.0
    return
  }

  lake = carved.water.pool.at(place)
  if lake > 8.0 { expect named is some(:lake(_, _) | :kettles(_)) }
  if lake > -99.0 { return }

  // A brook is thin, so it may be pointed at from a little way off.
  if carved.water.brook.at(place) > -8.0 and named is some(:lake(_, _)) { return }
  if carved.heap.at(place) > 3.5 { expect named is some(:esker(_, _) | :moraines(_)) }

  // A ridge or a furrow is thin, so it may be pointed at from a little way off.
  nearby = [-12.0, -6.0, 0.0, 6.0, 12.0]
  if nearby.any(x => nearby.any(y => carved.heap.at(place + point(x, y * slant)) > 0.0)) { return }
  if carved.depth.at(place) >= 26.0 { expect named is some(:valley(_) | :vale(_)) }
  if carved.depth.at(place) == 5.0 {
    expect named is some(:scoured_ground(_) | :valley(_) | :vale(_))
  }
}

test "in whole films, pointing anywhere names what's to be seen there" {
  set_time_limit(300s)
  map = map_of(whole_film(each(0..10)))
  for x in 0..1280 by 9 {
    for y in 300..800 by 7 { expect_to_name_what_shows(map, point(F64(x), F64(y))) }
  }

  // The middle of a retreat's moraines is on one of the ridges.
  for entry in map.atlas.entries.filter(it => it.landform.form is :moraines(_)) {
    expect map.terrain.heap.at(entry.landform.form.middle()) > 3.0
  }
}

test "in whole films, pointing at a brook names a lake that it drains, or what's on top of it" {
  set_time_limit(300s)
  map = map_of(whole_film(each(0..10)))
  water = map.terrain.water
  for place in water.brooks.flat_map(brook => brook.course).filter(it => water.pool.at(it) < -1.0) {
    named = map.atlas.entry_at(place)?.landform else panic("nothing is named")
    expect match named.form {
      :standing_stone(spot) | :confluence(spot) | :garden(spot) | :crag(spot) =>
        spot.distance_to(place) < 42.0
      :kettles(ponds) => distance_from(ponds, place) <= 15.0
      else => water.brooks.any(
        it => it.lake.cause == named.cause and distance_from(it.course, place) < 10.0
      )
    }
  }
}

test "on a shared brook each lake names itself, and the brook names the last lake above" {
  set_time_limit(120s)
  (far, near, garden) = (point(120.0, 690.0), point(240.0, 650.0), point(320.0, 630.0))
  map = map_after([
    (:he, far, :hesitated(150)),
    (:he, near, :hesitated(150)),
    (:both, garden, :granted(:sway)),
  ])

  named = map.terrain.water.brooks[1].course.map(place => map.name_at(place))
  expect named.chunks_by(it => it).map(run => run[0])[..3]
    == ["Lake Um", "Lake Nearly", "The Ballroom Beds"]
  expect map.name_at(near) == "Lake Nearly"
}

test "pointing at a picnic's lilies names the garden, and at the open water, the lake" {
  set_time_limit(120s)
  var film = wedded(1)
  grant(edit film)
  center = film.front()
  play_out(edit film)
  map = map_of(film)
  for lily in keepsakes.blooms(center) { expect map.name_at(lily) == "Sandwich Gardens" }
  expect map.name_at(center + point(32.0, 0.0)) == "Lake Contentment"
}

test "a gift, a crag or the meeting in the middle of a garden can be told from its flowers" {
  set_time_limit(120s)
  place = point(500.0, 560.0)
  deed = each(Deed.gave(place), Deed.quarreled, Deed.touched)
  map = map_after([(:both, place, deed), (:both, place, :granted(:sway))])
  [middle, garden] = map.atlas.entries else panic("two deeds leave two landforms")
  for height in [0.0, 7.0, 14.0, 20.0] {
    expect map.name_at(place - point(0.0, height)) == middle.name
  }

  expect keepsakes.blooms(place).count(bloom => map.name_at(bloom) == garden.name) >= 2
}
