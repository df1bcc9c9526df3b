// Irregularity that's the same on every run.
import /site/src/rules/geometry { Point, mix, point }

// A number from 0 to 1 that looks unrelated to those of neighboring arguments.
pub fn scatter(first: Int, second: Int) -> F64 {
  var bits = (u32.wrap(first) *% 374_761_393) +% (u32.wrap(second) *% 668_265_263)
  bits = (bits ^ (bits >> 13)) *% 1_274_126_177
  F64(bits ^ (bits >> 16)) / 4_294_967_296.0
}

// A step of up to 1 in either direction along each axis.
pub fn jitter(first: Int, second: Int) -> Point {
  point(scatter(first, second), scatter(first, second + 7919)) * 2.0 - 1.0
}

// Smooth bumps from -1 to 1, about 1 apart.
pub fn bumps(x: F64, y: F64) -> F64 {
  column = x.floor().to_int_clamped(-1_000_000, 1_000_000)
  row = y.floor().to_int_clamped(-1_000_000, 1_000_000)
  across = eased(x - F64(column))
  above = mix(scatter(column, row), scatter(column + 1, row), across)
  below = mix(scatter(column, row + 1), scatter(column + 1, row + 1), across)
  mix(above, below, eased(y - F64(row))) * 2.0 - 1.0
}

fn eased(share: F64) -> F64 { share * share * (3.0 - 2.0 * share) }

// Bumps upon bumps. Each layer is turned, so that no grid shows.
pub fn hills(x: F64, y: F64, layers: Int) -> F64 {
  if layers == 0 { return 0.0 }
  bumps(x, y) + 0.45 * hills(1.7 * x + 1.3 * y + 5.0, 1.7 * y - 1.3 * x, layers - 1)
}

// Like hills, but with sharp crests.
pub fn jagged_hills(x: F64, y: F64, layers: Int) -> F64 {
  if layers == 0 { return 0.0 }
  0.4
    - bumps(x, y).abs()
    + 0.42 * jagged_hills(1.6 * x + 1.2 * y + 5.0, 1.6 * y - 1.2 * x, layers - 1)
}

expect scatter(each(-3..3), each(-3..3)).is_near(0.5, 0.5)
expect bumps(2.9999, -1.3).is_near(bumps(3.0001, -1.3), 0.001)
