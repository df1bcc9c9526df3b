// Carves the landforms and the rivers into the ground, a pixel at a time.
import math { pi }
import /site/src/rules/geometry { Point, at_angle, mix, point, ramp }
import /site/src/rules/landscape { Landform, heft }
import /site/src/rules/meltwater { Rivers }
import ./noise { bumps, hills, scatter }
import ./raster { Grid, column_at, place_of, row_at }

// A circle on the ground looks this much shorter than it's wide.
pub const slant = 0.72

// A lake covers any ridge, but it leaves this much dry ground around a gift.
const island_radius = 19.0

// `lake` and `river` are distances from the bank, and are positive in the water.
pub type Terrain {
  pub readonly roughness: Grid,
  pub readonly depth: Grid,
  pub readonly heap: Grid,
  pub readonly scouring: Grid,
  pub readonly lake: Grid,
  pub readonly river: Grid,
  island: Grid,
}

pub fn Terrain.new(landforms: [Landform], rivers: Rivers) -> Terrain {
  var terrain = Terrain {
    roughness: Grid.filled_by(place => hills(place.x / 46.0, place.y / 32.0, 4)),
    depth: Grid(0.0),
    heap: Grid(0.0),
    scouring: Grid(0.0),
    lake: Grid(-99.0),
    river: Grid(-99.0),
    island: Grid(-99.0),
  }

  for landform in landforms { terrain.carve(landform) }
  terrain.run_river(rivers.his, 2.0, 4.2)
  terrain.run_river(rivers.hers, 2.0, 3.8)
  terrain.run_river(rivers.joined, 6.5, 9.0)
  terrain
}

// How far into the water a pixel is. It's negative on land.
pub fn Terrain.wetness(self, column: Int, row: Int) -> F64 {
  max(@river.get(column, row), min(@lake.get(column, row), -@island.get(column, row)))
}

fn Terrain.carve(edit self, landform: Landform) {
  size = heft(landform.cause.who)
  match landform.form {
    :lake(center, radius) => @flood(center, radius)
    :valley(path) => @dig(path, 62.0 * size, 26.0 * size)
    :scoured_ground(path) => @scour(path, 40.0 * size)
    :vale(path) => @dig(path, 70.0 * size, 28.0)
    :esker(center, reach) =>
      @pile(wriggle(center, reach, size, landform.cause.year), 10.0 * size.sqrt(), 7.0)
    :furrow(from, to) => @plow(from, to)
    :standing_stone(place) => {
      @pile([place], 27.0, 6.0)
      raise(edit @island, [place], 50.0, (_, offset) => island_radius - offset.length())
    }
    :kettles(places) => for i, place in places {
      @flood(place, 8.0 + 4.0 * scatter(i, landform.cause.year))
    }
    :moraines(from, to, count) => for i in 0..count {
      @pile(crescent(from.mix(to, F64(i) / 9.0), to.direction_to(from)), 7.0, 6.0)
    }
    :confluence(place) => @run_river([place, place], 9.0, 9.0)
  }
}

// A trough with a flat floor. We see more of its far wall than of its near one.
fn Terrain.dig(edit self, path: [Point], reach: F64, depth: F64) {
  raise(edit @depth, path, reach * 1.3, (place, offset) => {
    distance = offset.length()
    floor = reach * (0.58 + 0.17 * offset.y / max(distance, 1.0))
    depth * ramp(distance * (1.0 + 0.14 * @roughness.at(place)), reach, floor)
  })
}

fn Terrain.flood(edit self, center: Point, radius: F64) {
  raise(edit @lake, [center], radius * 1.4 + 14.0, (place, offset) => {
    radius + min(radius * 0.22, 10.0) * @roughness.at(place) - offset.length()
  })
}

fn Terrain.scour(edit self, path: [Point], reach: F64) {
  @dig(path, reach, 5.0)
  raise(edit @scouring, path, reach, (_, offset) => reach - offset.length())
}

fn Terrain.pile(edit self, path: [Point], reach: F64, height: F64) {
  raise(edit @heap, path, reach, (place, offset) => {
    height * ramp(offset.length(), reach, 0.0) * (0.85 + 0.3 * bumps(place.x / 4.5, place.y / 3.5))
  })
}

// A groove, with a low bank thrown up on either side.
fn Terrain.plow(edit self, from: Point, to: Point) {
  @dig([from, to], 10.0, 5.0)
  for side in [-8.0, 8.0] {
    aside = from.direction_to(to).across() * side
    @pile([from + aside, to + aside], 5.0, 2.4)
  }
}

fn Terrain.run_river(edit self, course: [Point], first_width: F64, last_width: F64) {
  for i in 1..course.size {
    width = mix(first_width, last_width, F64(i) / F64(course.size))
    raise(edit @river, course[i - 1..=i], width + 12.0, (_, offset) => width - offset.length())
  }
}

// The crest of an esker, which wriggles across the line of the sway.
pub fn wriggle(center: Point, reach: Point, size: F64, year: Int) -> List<Point> {
  swing = at_angle(reach.y.atan2(reach.x) + scatter(year, 60) * 0.8 - 0.4)
  List.filled_by(33, i => {
    share = F64(i) / 16.0 - 1.0
    center + (swing.across() * (share * 46.0) + swing * ((share * pi * 1.5).sin() * 11.0)) * size
  })
}

// The arc of rubble that a snout leaves in front of it.
fn crescent(snout: Point, forward: Point) -> List<Point> {
  List.filled_by(13, i => {
    angle = F64(i - 6) * 0.19
    snout + forward * (angle.cos() * 36.0) + forward.across() * (angle.sin() * 50.0)
  })
}

// Raises each pixel within reach of a path to at least `level`, which is given the pixel's place
// and its offset along the ground from the path.
fn raise(edit grid: Grid, path: [Point], reach: F64, level: fn(Point, Point) -> F64) {
  for i in 0..max(1, path.size - 1) {
    (from, to) = (path[i], path[min(i + 1, path.size - 1)])
    for row in row_at(min(from.y, to.y) - reach * slant)..=row_at(
      max(from.y, to.y) + reach * slant
    ) {
      for column in column_at(min(from.x, to.x) - reach)..=column_at(max(from.x, to.x) + reach) {
        place = place_of(column, row)
        grid.set(
          column,
          row,
          max(grid.get(column, row), level(place, offset_from(from, to, place))),
        )
      }
    }
  }
}

// How far a place is from the nearest point of a line, measured along the ground.
pub fn offset_from(from: Point, to: Point, place: Point) -> Point {
  along = point(to.x - from.x, (to.y - from.y) / slant)
  offset = point(place.x - from.x, (place.y - from.y) / slant)
  offset - along * (offset.dot(along) / max(along.dot(along), 1e-9)).clamp(0.0, 1.0)
}
