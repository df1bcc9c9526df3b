import /site/src/helpers/chronicles { chronicle_of }
import /site/src/helpers/improviser { whole_film }
import /site/src/helpers/players {
  creep, frightened_at, grant, hold, play_out, sway, touch, wedded,
}
import /site/src/rules/chronicle { Chronicle, Deed, Event }
import /site/src/rules/courtship { Courtship }
import /site/src/rules/geometry { distance_from }
import /site/src/rules/meltwater
import /site/src/rules/valley
import /site/src/words/gazetteer
import ./keepsakes
import ./lettering

type Move = creep(u8, u8) | hurry(u8, u8) | dance | reach_out

fn somewhere(x: u8, y: u8) -> Point { point(F64(x) * 5.0, F64(y) * 3.1) }

fn perform(edit film: Courtship, move: Move) {
  match move {
    :creep(x, y) => creep(edit film, somewhere(x, y), 700)
    :hurry(x, y) => hold(edit film, somewhere(x, y), 300)
    :dance => sway(edit film)
    :reach_out => if film.she.is_willing() { touch(edit film) }
  }

  hold(edit film, none, 220)
}

test "any whole film ends with both at home, two rivers, and a map that can be read" (
  seed: u8,
  moves: [Move; 6],
) {
  set_time_limit(300s)
  var film = Courtship(seed)
  while film.is_courting() {
    for move in moves { perform(edit film, move) }
  }

  play_out(edit film)
  rivers = meltwater.rivers(film.chronicle)
  expect film.he.ice.snout().distance_to(rivers.his[0]) < 30.0
  expect film.she.ice.snout().distance_to(rivers.hers[0]) < 30.0

  entries = gazetteer.entries(film.chronicle, "Eira")
  for entry in entries {
    place = entry.landform.form.place()
    expect valley.frame.has(place) and entry_at([entry], place) == entry.number
  }
}

test "pointing at a lake names the lake, and not the ground that it has drowned" {
  var film = Courtship(1)
  creep(edit film, point(150.0, 600.0), 600)
  play_out(edit film)
  entries = gazetteer.entries(film.chronicle, "Eira")
  expect entry_at(entries, point(150.0, 600.0)).map(at => entries[at].name) == "Lake Um"
}

test "each of the six ridges on her bent way home shows, and pointing at it names the moraines" {
  set_time_limit(120s)
  var film = frightened_at(point(760.0, 420.0))
  play_out(edit film)
  entries = gazetteer.entries(film.chronicle, "Eira")
  carved = terrain.Terrain(landscape.survey(film.chronicle), meltwater.rivers(film.chronicle))
  [moraines] = entries.filter(it => it.landform.form is :moraines(_)) else panic("she fled once")
  expect moraines.landform.form is :moraines(ridges) and ridges.size == 6 and ridges.all(ridge => {
    showing = ridge.crest()
      .filter(place => carved.heap.at(place) > 3.0 and carved.water.pool.at(place) < 0.0)
    showing.count(place => entry_at(entries, place) == moraines.number) >= 7
  })
}

// Where it's plain what has been carved at a place, that's the kind of landform that's named.
fn expect_to_name_what_shows(map: Atlas, carved: terrain.Terrain, place: Point) {
  named = map.entry_at(place).map(at => map.entries[at].landform.form)
  if named is some(:standing_stone(spot) | :confluence(spot)) {
    expect spot.distance_to(place) < 30.0
    return
  }

  if named is some(:garden(spot) | :crag(spot)) {
    expect spot.distance_to(place) < 42.0
    return
  }

  lake = carved.water.pool.at(place)
  if lake > 8.0 { expect named is some(:lake(_, _) | :kettles(_)) }
  if lake > -99.0 { return }

  // A brook is thin, so it may be pointed at from a little way off.
  if carved.water.brook.at(place) > -8.0 and named is some(:lake(_, _)) { return }
  if carved.heap.at(place) > 3.5 { expect named is some(:esker(_, _) | :moraines(_)) }

  // A ridge or a furrow is thin, so it may be pointed at from a little way off.
  nearby = [-12.0, -6.0, 0.0, 6.0, 12.0]
  if nearby.any(x => nearby.any(y => carved.heap.at(place + point(x, y * slant)) > 0.0)) { return }
  if carved.depth.at(place) >= 26.0 { expect named is some(:valley(_) | :vale(_)) }
  if carved.depth.at(place) == 5.0 {
    expect named is some(:scoured_ground(_) | :valley(_) | :vale(_))
  }
}

test "in whole films, pointing anywhere names what's to be seen there" {
  set_time_limit(300s)
  chronicle = whole_film(each(0..10)).chronicle
  entries = gazetteer.entries(chronicle, "Eira")
  carved = terrain.Terrain(landscape.survey(chronicle), meltwater.rivers(chronicle))
  map = Atlas(entries, carved.water)
  for x in 0..1280 by 9 {
    for y in 300..800 by 7 {
      expect_to_name_what_shows(map, carved, point(F64(x), F64(y)))
    }
  }

  // A label for moraines points to one of the ridges.
  for entry in entries.filter(it => it.landform.form is :moraines(_)) {
    expect carved.heap.at(entry.landform.form.place()) > 3.0
  }
}

test "in whole films, pointing at a brook names a lake that it drains, or what's on top of it" {
  set_time_limit(300s)
  film = whole_film(each(0..10))
  map = lettering.finished(film)
  water = map.carved.water
  atlas = Atlas(gazetteer.entries(film.chronicle, "Eira"), water)
  for place in water.brooks.flat_map(brook => brook.course).filter(it => water.pool.at(it) < -1.0) {
    number = atlas.entry_at(place) else panic("nothing is named")
    named = map.entries[number].landform
    expect match named.form {
      :standing_stone(spot) | :confluence(spot) | :garden(spot) | :crag(spot) =>
        spot.distance_to(place) < 42.0
      :kettles(ponds) => distance_from(ponds, place) <= 15.0
      else => water.brooks.any(
        it => it.lake.cause == named.cause and distance_from(it.course, place) < 10.0
      )
    }
  }
}

test "on a shared brook each lake names itself, and the brook names the last lake above" {
  set_time_limit(120s)
  (far, near, garden) = (point(120.0, 690.0), point(240.0, 650.0), point(320.0, 630.0))
  chronicle = chronicle_of([
    (:he, far, :hesitated(150)),
    (:he, near, :hesitated(150)),
    (:both, garden, :granted(:sway)),
  ])

  entries = gazetteer.entries(chronicle, "Eira")
  brooks = terrain.Terrain(landscape.survey(chronicle), meltwater.rivers(chronicle)).water.brooks
  named = brooks[1].course.map(place => entry_at(entries, place, brooks: brooks))
  expect named.chunks_by(it => it).map(run => run[0])[..3] == [0, 1, 2]
  expect entry_at(entries, near, brooks: brooks) == 1
}

test "pointing at a picnic's lilies names the garden, and at the open water, the lake" {
  var film = wedded(1)
  grant(edit film)
  center = film.front()
  play_out(edit film)
  entries = gazetteer.entries(film.chronicle, "Eira")
  for lily in keepsakes.blooms(center) {
    expect entry_at(entries, lily).map(at => entries[at].name) == "Sandwich Gardens"
  }

  expect entry_at(entries, center + point(32.0, 0.0)).map(at => entries[at].name)
    == "Lake Contentment"
}

test "a gift, a crag or the meeting in the middle of a garden can be told from its flowers" {
  place = point(500.0, 560.0)
  deed = each(Deed.gave(place), Deed.quarreled, Deed.touched)
  chronicle = chronicle_of([(:both, place, deed), (:both, place, :granted(:sway))])
  entries = gazetteer.entries(chronicle, "Eira")
  for height in [0.0, 7.0, 14.0, 20.0] { expect entry_at(entries, place - point(0.0, height)) == 0 }
  expect keepsakes.blooms(place).count(bloom => entry_at(entries, bloom) == 1) >= 2
}
