import /site/src/helpers/improviser { whole_film }
import /site/src/helpers/maps { map_after }
import /site/src/helpers/players { hold, play_out }
import /site/src/rules/courtship { Courtship }
import /site/src/rules/geometry { point }

test "each deed marks the ground where it was done, and nowhere else" {
  set_time_limit(120s)
  map = map_after([
    (:he, point(900.0, 650.0), :hesitated(10_000)),
    (:he, point(100.0, 700.0), :approached([point(100.0, 700.0), point(300.0, 700.0)])),
    (:he, point(1000.0, 400.0), :gave(point(930.0, 650.0))),
    (:he, point(860.0, 650.0), :swayed(point(0.0, 20.0))),
    (:he, point(640.0, 480.0), :touched),
  ])

  terrain = map.terrain
  expect map.wetness(point(860.0, 650.0)) > 0.0 and not map.is_wet(point(800.0, 650.0))
  expect terrain.depth.at(point(200.0, 700.0)) == 26.0
    and terrain.depth.at(point(200.0, 620.0)) == 0.0
  expect map.wetness(point(640.0, 480.0)) > 0.0 and not map.is_wet(point(640.0, 450.0))

  // An esker doesn't fill in the lake that it crosses.
  expect terrain.heap.at(point(860.0, 650.0)) > 3.0 and map.wetness(point(860.0, 650.0)) > 0.0

  // A gift that's in a lake has an island to stand on.
  expect not map.is_wet(point(930.0, 650.0))
}

// The most ridges that a straight walk from a place crosses, leaving out any that her snout hides.
fn Terrain.ridges_in_sight(self, start: Point, her: Point) -> Int {
  var most = 0
  for turn in 0..180 {
    var crossed = 0, was_high = false
    for step in 0..1000 {
      place = start + at_angle(F64(turn) * pi / 90.0) * F64(step)

      // A walk that grazes one ridge's lumps mustn't count it twice.
      is_high =
        @heap.at(place) > (if was_high { 1.5 } else { 3.0 }) and place.distance_to(her) > 66.0
      if is_high and not was_high { crossed += 1 }
      was_high = is_high
    }

    most = max(most, crossed)
  }

  most
}

fn expect_ridges_for_each_retreat(film: Courtship, edit terrain: Terrain) {
  for landform in landscape.survey(film.chronicle) {
    :retreated(path, years) = landform.cause.deed else continue
    to = path[path.size - 1]
    terrain.heap = Grid(0.0)
    terrain.carve(landform)
    expect terrain.ridges_in_sight(to, film.she.ice.snout()) == max(1, years / 100)
  }
}

test "a second rush leaves its ridges too, though she's already up her mountain" {
  set_time_limit(120s)
  var film = Courtship(1), terrain = map_after([]).terrain
  hold(edit film, point(1010.0, 380.0), 1000)
  play_out(edit film)
  expect film.he.icebergs.size >= 8
  expect_ridges_for_each_retreat(film, edit terrain)
}

test "in whole films, each century of each retreat leaves a ridge that can be seen" {
  set_time_limit(300s)
  var terrain = map_after([]).terrain
  for seed in 0..30 {
    expect_ridges_for_each_retreat(whole_film(seed), edit terrain)
  }
}
