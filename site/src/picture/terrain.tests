import /site/src/rules/chronicle { Chronicle, Deed, Event }
import /site/src/rules/geometry { point }
import /site/src/rules/meltwater
import ./raster { column_at, row_at }

fn terrain_after(deeds: [(Point, Deed)]) -> Terrain {
  var chronicle = Chronicle()
  for (place, deed) in deeds { chronicle.record(Event { year: 1, who: :he, place, deed }) }
  Terrain(landscape.survey(chronicle), meltwater.rivers(chronicle))
}

fn Terrain.is_wet(self, x: F64, y: F64) -> Bool { @water.wetness(column_at(x), row_at(y)) > 0.0 }

test "each deed marks the ground where it was done, and nowhere else" {
  set_time_limit(120s)
  terrain = terrain_after([
    (point(900.0, 650.0), :hesitated(10_000)),
    (point(100.0, 700.0), :approached([point(100.0, 700.0), point(300.0, 700.0)])),
    (point(1000.0, 400.0), :gave(point(930.0, 650.0))),
    (point(860.0, 650.0), :swayed(point(0.0, 20.0))),
    (point(640.0, 480.0), :touched),
  ])

  expect terrain.is_wet(860.0, 650.0) and not terrain.is_wet(800.0, 650.0)
  expect terrain.depth.at(point(200.0, 700.0)) == 26.0
    and terrain.depth.at(point(200.0, 620.0)) == 0.0
  expect terrain.is_wet(640.0, 480.0) and not terrain.is_wet(640.0, 450.0)

  // An esker doesn't fill in the lake that it crosses.
  expect terrain.heap.at(point(860.0, 650.0)) > 3.0 and terrain.is_wet(860.0, 650.0)

  // A gift that's in a lake has an island to stand on.
  expect not terrain.is_wet(930.0, 650.0)
}
