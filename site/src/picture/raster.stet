// Pictures that are worked out a pixel at a time.
import /site/src/rules/geometry { Point, point }

// There are this many pixels to one of the valley's units.
pub const scale = 1.25
pub const columns = 1600
pub const rows = 1000

pub data Color { red: F64, green: F64, blue: F64 }
pub Color is vector

pub fn rgb(red: F64, green: F64, blue: F64) -> Color { Color { red, green, blue } }
pub fn Color.mix(self, other: Color, share: F64) -> Color { self + (other - self) * share }

pub fn place_of(column: Int, row: Int) -> Point { point(F64(column) / scale, F64(row) / scale) }
pub fn column_at(x: F64) -> Int { (x * scale + 0.5).to_int_clamped(0, columns - 1) }
pub fn row_at(y: F64) -> Int { (y * scale + 0.5).to_int_clamped(0, rows - 1) }

// A number for each pixel.
pub type Grid { values: List<F32> }
  claim @values.size == columns * rows

pub fn Grid.new(value: F64) -> Grid { Grid { values: List.filled(columns * rows, F32(value)) } }
pub fn Grid.get(self, column: Int, row: Int) -> F64 { F64(@values[row * columns + column]) }
pub fn Grid.at(self, place: Point) -> F64 { @get(column_at(place.x), row_at(place.y)) }

pub fn Grid.set(edit self, column: Int, row: Int, value: F64) {
  @values[row * columns + column] = F32(value)
}

pub fn Grid.filled_by(value_at: fn(Point) -> F64) -> Grid {
  Grid {
    values: List.filled_by(columns * rows, i => F32(value_at(place_of(i % columns, i / columns)))),
  }
}

// Four bytes for each pixel. One that has no color is left clear.
pub fn pixels(color_at: fn(Int, Int) -> Color?) -> List<u8> {
  var bytes = List.filled(columns * rows * 4, u8(0))
  for row in 0..rows {
    for column in 0..columns {
      color = color_at(column, row) else continue
      at = (row * columns + column) * 4
      bytes[at] = byte(color.red)
      bytes[at + 1] = byte(color.green)
      bytes[at + 2] = byte(color.blue)
      bytes[at + 3] = 255
    }
  }

  bytes
}

fn byte(level: F64) -> u8 { u8(level.to_int_clamped(0, 255)) }
