// The mountains, modeled as heights and seen from across the valley, as on a painted backcloth.
import /site/src/rules/geometry { ramp }
import /site/src/rules/valley { Side }
import ./noise { bumps, jagged_hills }
import ./raster { Color, Grid, columns, rgb, scale }

// The mountains stand on the ground between these two lines, with their summits over the third.
const farthest = 190.0
const nearest = 400.0
const summit_line = 275.0

// The ground is seen at a slant, so it's this much deeper than it looks.
const foreshortening = 2.6

// What's seen at each pixel: its altitude, which is negative for the sky, and how it's lit, from -1
// in shadow to 1 in full sun.
pub data Mountains { altitude: Grid, light: Grid }

pub fn Mountains.new() -> Mountains {
  var mountains = Mountains { altitude: Grid(0.0), light: Grid(0.0) }
  var before = profile(-1)
  for column in 0..columns {
    heights = profile(column)
    mountains.project(column, heights, before)
    before = heights
  }

  mountains
}

// The heights along one column, from near to far, a pixel apart.
fn profile(column: Int) -> List<F64> {
  steps = raster.row_at(nearest - farthest)
  List.filled_by(steps, step => height(F64(column) / scale, nearest - F64(step) / scale))
}

// Fills a column from the bottom up. Each piece of ground hides whatever is lower and behind it.
fn Mountains.project(edit self, column: Int, heights: [F64], to_the_left: [F64]) {
  var skyline = raster.row_at(nearest)
  for step in 1..heights.size {
    top = raster.row_at(nearest - F64(step) / scale - heights[step])
    rise = (heights[step] - to_the_left[step]) * scale
    climb = (heights[step] - heights[step - 1]) * scale / foreshortening
    light = (rise * 1.3 - climb * 0.15) / (1.0 + rise * rise + climb * climb).sqrt()
    while skyline > top {
      skyline -= 1
      @altitude.set(column, skyline, heights[step])
      @light.set(column, skyline, light)
    }
  }

  for row in 0..skyline { @altitude.set(column, row, -1.0) }
}

fn height(x: F64, y: F64) -> F64 {
  range = (34.0 + 14.0 * bumps(x / 110.0, 3.0)) * ramp((y - 212.0).abs(), 50.0, 0.0)
  horns = max(horn(:his, x, y), horn(:hers, x, y))
  roughness = min(1.0, (horns + range) / 55.0) * ramp(horns, 230.0, 110.0)
  ridges = jagged_hills(x / 100.0 + y / 170.0, y * foreshortening / 130.0, 5)
  max(0.0, max(horns, range) + ridges * 36.0 * roughness)
}

fn horn(side: Side, x: F64, y: F64) -> F64 {
  peak = valley.peak(side)
  (across, back) = (x - peak.x, (y - summit_line) * foreshortening)
  nearness = max(0.0, 1.0 - (across * across + back * back).sqrt() / 325.0)
  (summit_line - peak.y + 26.0) * nearness * nearness.sqrt()
}

// The summits are covered all year in the old snow that feeds the glaciers.
pub fn under_firn(ground: Color, altitude: F64, light: F64) -> Color {
  firn = rgb(247.0, 247.0, 240.0).mix(rgb(168.0, 182.0, 188.0), ramp(light, -0.1, -1.1))
  ground.mix(firn, ramp(altitude - light.abs() * 30.0, 104.0, 118.0))
}

test "each glacier's peak is on a mountain, just below its summit" {
  peak = valley.peak(each(Side.all))
  expect 10.0 < peak.y - (summit_line - height(peak.x, summit_line)) < 35.0
}
