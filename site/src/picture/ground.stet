// The valley floor as it's seen at a slant, and the way to mark it.
import /site/src/rules/geometry { Point, point }
import ./noise { hills }
import ./raster { Grid, column_at, place_of, row_at }

// A circle on the ground looks this much shorter than it's wide.
pub const slant = 0.72

pub fn roughness() -> Grid {
  Grid.filled_by(place => hills(place.x / 46.0, place.y / 32.0, 4))
}

// Raises each pixel within reach of a path to at least `level`, which is given the pixel's place
// and its offset along the ground from the path.
pub fn raise(edit grid: Grid, path: [Point], reach: F64, level: fn(Point, Point) -> F64) {
  for i in 0..max(1, path.size - 1) {
    (from, to) = (path[i], path[min(i + 1, path.size - 1)])
    for row in row_at(min(from.y, to.y) - reach * slant)..=row_at(
      max(from.y, to.y) + reach * slant
    ) {
      for column in column_at(min(from.x, to.x) - reach)..=column_at(max(from.x, to.x) + reach) {
        place = place_of(column, row)
        grid.set(
          column,
          row,
          max(grid.get(column, row), level(place, offset_from(from, to, place))),
        )
      }
    }
  }
}

pub fn distance(from: Point, to: Point) -> F64 {
  (across, back) = (to.x - from.x, (to.y - from.y) / slant)
  (across * across + back * back).sqrt()
}

// How far a place is from the nearest point of a line, measured along the ground.
pub fn offset_from(from: Point, to: Point, place: Point) -> Point {
  along = point(to.x - from.x, (to.y - from.y) / slant)
  offset = point(place.x - from.x, (place.y - from.y) / slant)
  offset - along * (offset.dot(along) / max(along.dot(along), 1e-9)).clamp(0.0, 1.0)
}
