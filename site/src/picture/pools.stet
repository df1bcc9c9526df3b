// The still water that the landforms call for: a pool for each lake, and one for each iceberg.
import /site/src/rules/geometry { Point }
import /site/src/rules/landscape { Landform }
import /site/src/rules/meltwater { Basin }
import ./drainage { Reach, Shore }
import ./ground
import ./noise { scatter }
import ./raster { Grid }

// Only a lake is given a brook.
pub type Kind = lake(Landform) | pond

// A ragged pool follows the ground, and keeps back from other basins' waters.
pub type Outline = round | ragged(Shore)

pub data Pool {
  kind: Kind,
  center: Point,
  radius: F64,
  basin: Basin = :his,
  outline: Outline = :round,
}

// Each pool at its own spot, with its basin and its shore.
pub fn lay_out(
  landforms: [Landform],
  island: Grid,
  reaches: [Reach],
  meeting: Point?,
) -> List<Pool> {
  claim are_among(landforms, result)

  var pools = left_by(landforms)
  for edit pool in pools {
    // One that's under a gift's island has to show around it.
    inland = island.at(pool.center)
    if inland > 0.0 { pool.radius = max(pool.radius, inland + 9.0) }
  }

  drainage.assign_basins(edit pools, reaches)
  pools.map(pool => Pool { ..pool, outline: :ragged(Shore(pool, pools, reaches, meeting)) })
}

fn left_by(landforms: [Landform]) -> List<Pool> {
  claim are_among(landforms, result)

  landforms.flat_map(landform => match landform.form {
    :lake(center, radius) => [Pool { kind: :lake(landform), center, radius }]
    :kettles(places) => List.filled_by(places.size, i => {
      Pool { kind: :pond, center: places[i], radius: 8.0 + 4.0 * scatter(i, landform.cause.year) }
    })
    else => []
  })
}

// A pool has no effect on the ground beyond this distance.
pub fn Pool.extent(self) -> F64 { @radius * 1.4 + 14.0 }

// How far into the pool's water a place would be.
pub fn Pool.level_at(self, place: Point, roughness: Grid) -> F64 {
  distance = ground.distance(@center, place)
  :ragged(shore) = @outline else return @radius - distance
  bay = roughness.at(place)
  natural = @radius + min(@radius * 0.22, 10.0) * bay - distance
  if natural < -10.0 { natural } else { min(natural, shore.room(place) - 2.5 * bay.abs()) }
}

pub spec fn is_lake_among(landforms: [Landform], lake: Landform) -> Bool {
  lake.form is :lake(_, _) and any landform in landforms { identical(landform, lake) }
}

pub spec fn are_among(landforms: [Landform], pools: [Pool]) -> Bool {
  every pool in pools {
    if pool.kind is :lake(lake) { is_lake_among(landforms, lake) }
  }
}
