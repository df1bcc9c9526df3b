import /site/src/helpers/chronicles { chronicle_of }
import /site/src/helpers/improviser { whole_film }
import /site/src/helpers/players { creep, play_out, touch, woo }
import ./chronicle { Deed, Who }
import ./courtship { Courtship }

// The least distance between two rivers, leaving out the surroundings of one place.
fn gap(one: [Point], other: [Point], except: Point) -> F64 {
  var least = 1e9
  for place in one.filter(it => it.distance_to(except) > 25.0) {
    for far in other { least = min(least, place.distance_to(far)) }
  }

  least
}

test "the rivers run from the two mountains to the first touch, and on out of the picture" {
  var film = Courtship(each(0..3))
  woo(edit film)
  touch(edit film)
  meeting = film.he.ice.snout().mix(film.she.ice.snout(), 58.0 / 108.0)
  creep(edit film, point(900.0, 700.0), 900)
  play_out(edit film)

  water = rivers(film.chronicle)
  expect water.his[0] == valley.refuge(:his) and water.hers[0] == valley.refuge(:hers)
  expect water.his.last() == meeting and water.hers.last() == meeting and water.joined[0] == meeting
  expect water.joined[water.joined.size - 1].y > valley.height
}

test "his river follows his valley, and if they never touched it leaves alone" {
  var film = Courtship(1)
  creep(edit film, point(150.0, 560.0), 600)
  play_out(edit film)

  water = rivers(film.chronicle)
  expect gap(water.his, [point(190.0, 525.0)], Point {}) < 15.0
  expect water.joined.is_empty()
  for river in [water.his, water.hers] { expect river[river.size - 1].y > valley.height }
}

test "every touch is on the ground for which the rivers are proved to run the whole way" (
  seed: u16,
) {
  set_time_limit(300s)
  if whole_film(seed).chronicle.first_touch() is some(touch) {
    expect meeting_ground.has(touch.place)
  }
}

fn spot(x: u8, y: u8) -> Point { point(150.0 + F64(x) * 3.8, 375.0 + F64(y) * 1.2) }

test "however their tracks are tangled, the rivers keep clear of each other until they meet" (
  steps: List<(Who, u8, u8)>,
  x: u8,
  y: u8,
) {
  meeting = spot(x, y)
  tangle = steps[..min(steps.size, 12)].map(((who, across, down)) => {
    place = spot(across, down)
    (who, place, Deed.wandered([place]))
  })

  water = rivers(chronicle_of(tangle + [(Who.both, meeting, Deed.touched)]))
  expect water.his[0] == valley.refuge(:his) and water.hers[0] == valley.refuge(:hers)
  expect gap(water.his, water.hers, meeting) > 8.0
  expect gap(water.his + water.hers, water.joined, meeting) > 8.0
}
