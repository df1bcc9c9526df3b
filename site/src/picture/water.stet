// All the water on the finished map, a pixel at a time.
import /site/src/rules/geometry { Point, mix }
import /site/src/rules/landscape { Landform }
import /site/src/rules/meltwater { Rivers }
import ./drainage { Pool, Shore }
import ./ground { raise }
import ./noise { scatter }
import ./raster { Grid }

// A lake covers any ridge, but it leaves this much dry ground around a gift.
const island_radius = 19.0

// `lake` and `river` are distances from the bank, and are positive in the water.
pub type Water { pub readonly lake: Grid, pub readonly river: Grid, island: Grid }

pub fn Water.new(landforms: [Landform], rivers: Rivers, roughness: Grid) -> Water {
  var water = Water { lake: Grid(-99.0), river: Grid(-99.0), island: Grid(-99.0) }
  water.run_river(rivers.his, 2.0, 4.2)
  water.run_river(rivers.hers, 2.0, 3.8)
  water.run_river(rivers.joined, 6.5, 9.0)
  for landform in landforms {
    match landform.form {
      :standing_stone(place) =>
        raise(edit water.island, [place], 50.0, (_, offset) => island_radius - offset.length())
      :confluence(place) => water.run_river([place, place], 9.0, 9.0)
      else => {}
    }
  }

  reaches = drainage.reaches(rivers)
  var lakes = still_waters(landforms)
  for edit pool in lakes {
    // One that's under a gift's island has to show around it.
    if water.island.at(pool.center) > 0.0 {
      pool.radius = max(pool.radius, water.island.at(pool.center) + 9.0)
    }
  }

  drainage.drain(edit lakes, reaches)
  pools = lakes + reaches
  for pool in lakes { water.flood(pool, pools, rivers.joined.first(), roughness) }
  water
}

fn still_waters(landforms: [Landform]) -> List<Pool> {
  landforms.flat_map(landform => match landform.form {
    :lake(center, radius) => [Pool { center, radius }]
    :kettles(places) => List.filled_by(places.size, i => {
      Pool { center: places[i], radius: 8.0 + 4.0 * scatter(i, landform.cause.year) }
    })
    else => []
  })
}

// How far into the water a pixel is. It's negative on land.
pub fn Water.wetness(self, column: Int, row: Int) -> F64 {
  max(@river.get(column, row), min(@lake.get(column, row), -@island.get(column, row)))
}

fn Water.flood(edit self, pool: Pool, others: [Pool], meeting: Point?, roughness: Grid) {
  reach = pool.radius * 1.4 + 14.0
  shore = Shore(pool, reach, others, meeting)
  raise(edit @lake, [pool.center], reach, (place, offset) => {
    bay = roughness.at(place)
    natural = pool.radius + min(pool.radius * 0.22, 10.0) * bay - offset.length()
    if natural < -10.0 { natural } else { min(natural, shore.room(place) - 2.5 * bay.abs()) }
  })
}

fn Water.run_river(edit self, course: [Point], first_width: F64, last_width: F64) {
  for i in 1..course.size {
    width = mix(first_width, last_width, F64(i) / F64(course.size))
    raise(edit @river, course[i - 1..=i], width + 12.0, (_, offset) => width - offset.length())
  }
}
