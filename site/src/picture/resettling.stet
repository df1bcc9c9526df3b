// A lake or a pond can be crowded out by another river's water, or lost in its own river or under a
// stone. This finds it a place nearby where it shows.
import /site/src/rules/geometry { Point, mix, ramp }
import /site/src/rules/meltwater { Basin }
import /site/src/rules/stones { Stone }
import ./ground { slant }
import ./pools { Kind, Pool }
import ./raster { Grid, column_at, row_at }
import ./water { Water, waterline }
import ./watershed { Pixel }

const farthest_move = 25.0
const smallest_radius = 6.0
const largest_radius = 15.0

// Trying every pixel as a center would be slow, so only every third is tried, each way.
const pixels_between_centers = 3

// Once this share of a pool would show, being near its own spot matters more than showing better.
const good_showing = 0.8

// This much ground is left between a pool that has moved and any other river's water. Where the
// rivers are about to meet, less has to do.
const widest_bank = 12.0

fn bank_at(place: Point, meeting: Point?) -> F64 {
  mix(7.0, widest_bank, ramp(place.distance_to(meeting else return widest_bank), 30.0, 45.0))
}

// This many of a pool's pixels have to show. A lake that's crowded off its own spot needs more, or
// what's left of it is only a sliver.
table enough(kind: Kind, is_on_its_spot: Bool) -> Int {
  :pond    | _     => 40
  :lake(_) | true  => 220
  :lake(_) | false => 550
}

// Whether enough of a pool would show where it is.
pub fn has_room(pool: Pool, water: Water, roughness: Grid, boulders: [Stone]) -> Bool {
  var missing = enough(pool.kind, pool.level_at(pool.center, roughness) > smallest_radius)
  for pixel in pixels_around(pool.center, pool.radius * 1.25) {
    place = pixel.place()
    if pool.level_at(place, roughness) > 0.0
        and is_bare(water, boulders, place)
        and water.watershed.would_admit(pixel, pool.basin) {
      missing -= 1
      if missing == 0 { return true }
    }
  }

  false
}

// The nearest round pool that shows well, or else the one that shows most.
pub fn resettled(pool: Pool, water: Water, boulders: [Stone]) -> Pool? {
  claim if result is some(moved) { pool.center.distance_to(moved.center) <= 25.0 }
  claim if result is some(moved) { identical(moved.kind, pool.kind) }

  wet = waters_near(pool.center, water)
  size = min(pool.radius, largest_radius)
  var best: Pool? = none, best_score = (0.0, 0.0)
  for pixel in pixels_around(pool.center, farthest_move / slant) {
    (center, distance) = (pixel.place(), pool.center.distance_to(pixel.place()))
    if not is_worth_trying(pixel) or not (distance <= farthest_move) { continue }

    // A lake that's in no basin can't have a brook.
    if water.watershed.is_confluence(pixel) { continue }
    basin = wet.min_by(((place, _)) => ground.distance(center, place))?.1 else pool.basin
    room = distance_from_others(wet, basin, center) - bank_at(center, water.watershed.meeting)
    radius = min(size, room)
    if radius < smallest_radius { continue }
    shown = (radius / size).powi(2) * bare_share(water, boulders, center, radius)
    score = (min(shown, good_showing), -distance)
    if score > best_score {
      (best, best_score) = (Pool { kind: pool.kind, center, radius, basin, outline: :round }, score)
    }
  }

  best
}

fn is_worth_trying(center: Pixel) -> Bool {
  center.column % pixels_between_centers == 0 and center.row % pixels_between_centers == 0
}

// The water that a pool from this spot could come near, and whose it is. Every center is measured
// against all of it, so it's thinned to a checkerboard, which halves the work and moves no shore by
// more than a pixel.
fn waters_near(spot: Point, water: Water) -> List<(Point, Basin?)> {
  // At the confluence the water is in no basin, and only the rivers have to be kept clear of.
  pixels_around(spot, farthest_move / slant + largest_radius + widest_bank)
    .filter(pixel => (pixel.column + pixel.row) % 2 == 0 and water.is_wet_at(pixel))
    .filter(pixel => water.basin_at(pixel) is not none or water.river.at(pixel.place()) > waterline)
    .map(pixel => (pixel.place(), water.basin_at(pixel)))
}

fn distance_from_others(wet: [(Point, Basin?)], basin: Basin, center: Point) -> F64 {
  var least = F64.infinity()
  for (place, owner) in wet {
    if owner != basin { least = min(least, ground.distance(center, place)) }
  }

  least
}

fn bare_share(water: Water, boulders: [Stone], center: Point, radius: F64) -> F64 {
  places = pixels_around(center, radius).map(pixel => pixel.place())
  F64(places.count(place => is_bare(water, boulders, place))) / F64(max(places.size, 1))
}

// Still water would show here, and wouldn't be taken for the edge of a river.
fn is_bare(water: Water, boulders: [Stone], place: Point) -> Bool {
  water.river.at(place) < -1.5
    and water.island.at(place) < 0.0
    and boulders.all(boulder => boulder.to.distance_to(place) > boulder.radius + 1.0)
}

// The pixels within this distance along the ground.
fn pixels_around(center: Point, reach: F64) -> List<Pixel> {
  var found = List<Pixel>()
  for row in row_at(center.y - reach * slant)..=row_at(center.y + reach * slant) {
    for column in column_at(center.x - reach)..=column_at(center.x + reach) {
      pixel = Pixel { column, row }
      if ground.distance(center, pixel.place()) <= reach { found.push(pixel) }
    }
  }

  found
}
