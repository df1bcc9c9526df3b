// All the water on the finished map, a pixel at a time. brooks.stet has the making of the brooks.
part brooks

import /site/src/rules/geometry { Point, mix, point }
import /site/src/rules/landscape { Form, Landform }
import /site/src/rules/meltwater { Basin, Rivers }
import /site/src/rules/stones { Stone }
import ./drainage
import ./ground { raise, slant }
import ./pools { Pool, are_among, is_lake_among }
import ./raster { Grid, column_at, row_at }
import ./resettling
import ./watershed { Pixel, Watershed, are_near, pixel_at }

// Water begins to show at this wetness, since its edge is soft.
pub const waterline = -0.5

// A lake covers any ridge, but it leaves this much dry ground around a gift.
const island_radius = 19.0

// A brook's banks are this many times as steep as a river's. Wider ones would swamp it.
const steepness = 2.0

// `pool`, `river` and `brook` are distances from the bank, and are positive in the water. A pool is
// a lake or a pond.
pub type Water {
  pub readonly pool: Grid,
  pub readonly river: Grid,
  pub readonly brook: Grid,
  pub readonly brooks: List<Brook> = [],
  pub readonly island: Grid,
  pub readonly watershed: Watershed,
  moves: List<Move> = [],
}

// A pool that had no room at its own spot, and the pool that was carved for it nearby.
data Move { from: Pool, to: Pool }

// Its `heart` is its deepest pixel.
data Lake { landform: Landform, heart: Pixel }

pub fn Water.new(
  landforms: [Landform],
  rivers: Rivers,
  roughness: Grid,
  boulders: [Stone],
) -> Water {
  claim identical(result.watershed.meeting, rivers.joined.first())
  claim every brook in result.brooks { result.is_unbroken(brook) }
  claim every brook in result.brooks { is_lake_among(landforms, brook.lake) }
  claim if result.brooks.is_empty() { identical(result.brook, Grid(-99.0)) }

  var water = Water {
    pool: Grid(-99.0),
    river: Grid(-99.0),
    brook: Grid(-99.0),
    island: Grid(-99.0),
    watershed: Watershed(rivers.joined.first()),
  }

  water.run_rivers(rivers, landforms)
  water.raise_islands(landforms)
  reaches = drainage.reaches(rivers)
  still = pools.lay_out(landforms, water.island, reaches, water.watershed.meeting)
  lakes = water.flood_all(still, roughness, boulders)
  water.add_brooks(lakes, reaches, obstacles(landforms.map(it => water.as_carved(it)), boulders))
  water
}

// A lake, or a rush's ponds, where their water really lies. Any other landform is as it was.
pub fn Water.as_carved(self, landform: Landform) -> Landform {
  form: Form = match landform.form {
    :lake(_, _) if @moved_lake(landform) is some(pool) => :lake(pool.center, pool.radius)
    :kettles(places) => :kettles(places.map(place => @moved_pond(place)?.center else place))
    else => landform.form
  }

  Landform { ..landform, form }
}

fn Water.moved_lake(self, landform: Landform) -> Pool? {
  @moves.first_where(move => move.from.kind is :lake(own) and own == landform)?.to
}

fn Water.moved_pond(self, place: Point) -> Pool? {
  @moves.first_where(move => move.from.kind is :pond and move.from.center == place)?.to
}

// How far into the water a pixel is. It's negative on land.
pub fn Water.wetness(self, column: Int, row: Int) -> F64 {
  claim if result > waterline { @watershed.may_be_wet(Pixel { column, row }) }

  // Only a river crosses a gift's island.
  claim if result > waterline and @island.get(column, row) >= 0.5 {
    @river.get(column, row) > waterline
  }

  pool_or_brook = max(@pool.get(column, row), @brook.get(column, row) * steepness)
  level = max(@river.get(column, row), min(pool_or_brook, -@island.get(column, row)))
  if level > waterline and not @watershed.may_be_wet(Pixel { column, row }) {
    waterline
  } else {
    level
  }
}

pub fn Water.wetness_at(self, place: Point) -> F64 { @wetness(column_at(place.x), row_at(place.y)) }
pub fn Water.is_wet_at(self, pixel: Pixel) -> Bool { @wetness(pixel.column, pixel.row) > waterline }
pub fn Water.basin_at(self, pixel: Pixel) -> Basin? { @watershed.owner(pixel) }

// Nothing can swim from one basin to another, even by hopping two pixels, but through the
// confluence.
pub proof fn no_way_across(water: Water, way: [Pixel]) {
  require way.size > 0
  require every pixel in way {
    water.wetness(pixel.column, pixel.row) > waterline and not water.watershed.is_confluence(pixel)
  }

  require every i in 1..way.size { are_near(way[i - 1], way[i]) }
  claim water.watershed.owner(way[0]) is some(basin)
    and water.watershed.owner(way[way.size - 1]) == basin

  if way.size > 1 { no_way_across(water, way[..way.size - 1]) }
}

fn Water.run_rivers(edit self, rivers: Rivers, landforms: [Landform]) {
  @run_river(rivers.his, :his, 2.0, 4.2)
  @run_river(rivers.hers, :hers, 2.0, 3.8)
  @run_river(rivers.joined, :joined, 6.5, 9.0)
  for landform in landforms {
    if landform.form is :confluence(place) { @run_river([place, place], :joined, 9.0, 9.0) }
  }
}

fn Water.run_river(edit self, course: [Point], basin: Basin, first_width: F64, last_width: F64) {
  for i in 1..course.size {
    width = mix(first_width, last_width, F64(i) / F64(course.size))
    pour(
      edit @river,
      edit @watershed,
      basin,
      course[i - 1..=i],
      width + 12.0,
      (_, offset) => width - offset.length(),
    )
  }
}

fn Water.raise_islands(edit self, landforms: [Landform]) {
  for landform in landforms {
    :standing_stone(place) = landform.form else continue
    raise(edit @island, [place], 50.0, (_, offset) => island_radius - offset.length())
  }
}

// Returns the lakes among them. Pools that have no room come last, so that they take nothing from
// the others.
fn Water.flood_all(edit self, all: [Pool], roughness: Grid, boulders: [Stone]) -> List<Lake> {
  claim every lake in result { has_lake(all, lake.landform) }

  var lakes = List<Lake>(), crowded = List<Pool>()
  for pool in all {
    invariant every other in crowded {
      any given in all { identical(given, other) }
    }

    if resettling.has_room(pool, self, roughness, boulders) {
      @flood(pool, roughness, edit lakes)
    } else {
      crowded.push(pool)
    }
  }

  for pool in crowded {
    moved = resettling.resettled(pool, self, boulders)
    if moved is some(to) { @moves.push(Move { from: pool, to }) }
    @flood(moved else pool, roughness, edit lakes)
  }

  lakes
}

spec fn has_lake(all: [Pool], landform: Landform) -> Bool {
  any pool in all { identical(pool.kind, :lake(landform)) }
}

// If the pool is a lake, it's added to `lakes`.
fn Water.flood(edit self, pool: Pool, roughness: Grid, edit lakes: List<Lake>) {
  var heart = pool.center, deepest = -F64.infinity()
  pour(edit @pool, edit @watershed, pool.basin, [pool.center], pool.extent(), (place, _) => {
    level = pool.level_at(place, roughness)
    depth = min(level, -@island.at(place))
    if depth > deepest { (heart, deepest) = (place, depth) }
    level
  })

  if pool.kind is :lake(landform) { lakes.push(Lake { landform, heart: pixel_at(heart) }) }
}

// Like `raise`, but it also asks the watershed for each pixel that it wets.
fn pour(
  edit grid: Grid,
  edit watershed: Watershed,
  basin: Basin,
  path: [Point],
  reach: F64,
  level: fn(Point, Point) -> F64,
) {
  raise(edit grid, path, reach, (place, offset) => {
    wetness = level(place, offset)
    if wetness > waterline {
      watershed.admit(Pixel { column: column_at(place.x), row: row_at(place.y) }, basin)
    }

    wetness
  })
}
