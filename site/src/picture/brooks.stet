// Which lakes are stranded, and the course that each one's brook might take.
import /site/src/rules/geometry { Point, distance_from, point }
import /site/src/rules/landscape { Landform }
import /site/src/rules/meltwater { Basin }
import /site/src/rules/stones { Stone }
import ./bodies { Bodies }
import ./chart { Chart, Obstacle }
import ./drainage { Reach }
import ./ground { slant }
import ./water { Water, island_radius }
import ./watershed { Pixel, pixel_at }

// A brook is charged this share for going where there's water already, so that lakes share one.
const sharing = 0.6

// Its `heart` is its deepest pixel.
pub data Lake { landform: Landform, heart: Pixel }

// The course runs from the lake's shore to a river, and the bed is the pixels along it. It's lost
// in any lake on the way, and only shows `overland`. Lakes that share a brook each have a copy of
// it.
pub data Brook { lake: Landform, course: List<Point>, bed: List<Pixel>, overland: List<Point> }

pub fn Brook.new(lake: Landform, course: [Point], water: Water) -> Brook {
  var bed = List<Pixel>()
  for i in 1..course.size {
    steps = (course[i - 1].distance_to(course[i]) * 2.0).to_int_clamped() + 1
    for step in 0..=steps {
      pixel = pixel_at(course[i - 1].mix(course[i], F64(step) / F64(steps)))
      if bed.last() != pixel { bed.push(pixel) }
    }
  }

  overland = bed.map(pixel => pixel.place()).filter(place => water.lake.at(place) <= 0.0)
  Brook { lake, course, bed, overland }
}

// A brook keeps off a gift's island. If it can, it leaves the ponds stranded, and doesn't go where
// a stone would hide it.
pub fn obstacles(landforms: [Landform], boulders: [Stone]) -> List<Obstacle> {
  landforms.flat_map(landform => match landform.form {
    :standing_stone(foot) => [
      Obstacle { center: foot, barred: island_radius + 3.5, cramped: island_radius + 6.0 },
      Obstacle { center: foot - point(0.0, 14.0), cramped: 20.0 },
    ]
    :kettles(places) => places.map(center => Obstacle { center, cramped: 22.0 })
    else => []
  }) + boulders.map(it => Obstacle { center: it.to, cramped: it.radius / slant + 7.0 })
}

// The water as it lay before there were any brooks.
pub type Survey { bodies: Bodies, reaches: List<Reach> }

pub fn Survey.new(water: Water, lakes: [Lake], reaches: [Reach]) -> Survey {
  shown = reaches.filter(reach => water.river.at(reach.center) > 0.0)
  seeds = shown.map(reach => pixel_at(reach.center)) + lakes.map(lake => lake.heart)
  Survey { bodies: Bodies(seeds, pixel => water.is_wet_at(pixel)), reaches: shown }
}

// The rivers were seeded first, so a body with a later number has none in it.
pub fn Survey.is_stranded(self, pixel: Pixel) -> Bool {
  @bodies.number_at(pixel) is some(number) and number >= @reaches.size
}

// Those that are nearest a river come first.
pub fn Survey.stranded(self, lakes: [Lake]) -> List<Lake> {
  claim every lake in result {
    any given in lakes { identical(given, lake) }
  }

  rivers = @reaches.map(reach => reach.center)
  lakes
    .filter(lake => @is_stranded(lake.heart))
    .sorted_by(lake => distance_from(rivers, lake.heart.place()))
}

pub fn Survey.share_water(self, one: Lake, other: Lake) -> Bool {
  @bodies.number_at(one.heart) == @bodies.number_at(other.heart)
}

pub fn Survey.nearest_basin(self, pixel: Pixel) -> Basin? {
  @reaches.min_by(reach => reach.center.distance_to(pixel.place()))?.basin
}

// Two courses along one way. The second is plainer, but never cuts a corner.
pub data Plan { basin: Basin, courses: List<List<Point>>, cost: F64 }

// The cheapest way from a lake's shore to the basin's river.
pub fn Survey.plan(self, water: Water, lake: Lake, basin: Basin, chart: Chart) -> Plan? {
  way = try chart.cheapest_way(
    lake.heart.place(),
    place => @share(water, place),
    place => water.river.at(place) > 0.0 and water.basin_at(pixel_at(place)) == basin,
  )

  (own, _) = up_to_running_water(water, way.places)
  line = chart.smoothed(@from_shore(lake, own), place => @share(water, place))
  courses = [chart.winding(line), own].map(start => {
    (upper, lower) = up_to_running_water(water, start)
    @from_shore(lake, upper + lower)
  })

  Plan { basin, courses, cost: way.cost }
}

fn Survey.share(self, water: Water, place: Point) -> F64 {
  if @is_stranded(pixel_at(place)) or is_at_brook(water, place) { sharing } else { 1.0 }
}

fn is_at_brook(water: Water, place: Point) -> Bool { water.brook.at(place) > -1.5 }

// Cuts a line where it first comes to a river or a brook. With it comes the rest of that brook.
fn up_to_running_water(water: Water, line: [Point]) -> (List<Point>, List<Point>) {
  end = line.find_where(place => water.river.at(place) > 1.0 or is_at_brook(water, place))
    else return (line, [])
  if water.river.at(line[end]) > 1.0 { return (line[..=end], []) }
  older = water.brooks.min_by(it => distance_from(it.course, line[end])) else panic("it's at one")
  fork = older.course.find_min_by(it => it.distance_to(line[end])) else panic("it has a course")
  (line[..=end], older.course[fork..])
}

// Leaves out all before the last place that's in the lake's own body of water.
fn Survey.from_shore(self, lake: Lake, line: [Point]) -> List<Point> {
  own = @bodies.number_at(lake.heart)
  line[(line.find_last_where(place => @bodies.number_at(pixel_at(place)) == own) else 0)..]
}
