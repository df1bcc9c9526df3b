// Finds the lakes that are stranded, plans a brook for each, and carves it.
part of water

import /site/src/rules/geometry { distance_from }
import ./bodies { Bodies }
import ./chart { Chart, Obstacle }
import ./drainage { Reach }

// A brook is charged this share for going where there's water already, so that lakes share one.
const sharing = 0.6

// The course runs from the lake's shore to a river, and the bed is the pixels along it. It's lost
// in any lake on the way, and only shows `overland`. Lakes that share a brook each have a copy of
// it.
pub data Brook { lake: Landform, course: List<Point>, bed: List<Pixel>, overland: List<Point> }

fn Brook.new(lake: Landform, course: [Point], water: Water) -> Brook {
  var bed = List<Pixel>()
  for i in 1..course.size {
    steps = (course[i - 1].distance_to(course[i]) * 2.0).to_int_clamped() + 1
    for step in 0..=steps {
      pixel = pixel_at(course[i - 1].mix(course[i], F64(step) / F64(steps)))
      if bed.last() != pixel { bed.push(pixel) }
    }
  }

  overland = bed.map(pixel => pixel.place()).filter(place => water.pool.at(place) <= 0.0)
  Brook { lake, course, bed, overland }
}

// Gives a brook to each of these lakes whose water reaches no river, if there's a way for one.
fn Water.add_brooks(edit self, lakes: [Lake], reaches: [Reach], obstacles: [Obstacle]) {
  proved require @brooks.is_empty()
  claim identical(self, old self) or @adds_brooks_to(old self, lakes)

  spec before = self
  waterways = Waterways(self, lakes, reaches)
  stranded = waterways.stranded(lakes)
  for lake in stranded {
    invariant identical(self, before) or @adds_brooks_to(before, lakes)

    if @brooks.any(brook => brook.lake == lake.landform) { continue }
    @add_brook(stranded.filter(other => waterways.share_water(lake, other)), waterways, obstacles)
  }
}

// Gives one brook to these lakes, which share their water. They may have been given to a far river,
// by way of other pools, so the nearest river is tried as well.
fn Water.add_brook(edit self, lakes: [Lake], waterways: Waterways, obstacles: [Obstacle]) {
  claim identical(self, old self) or @adds_brooks_to(old self, lakes)

  lake = lakes[0]
  basin = @basin_at(lake.heart) else return
  plan = waterways.plan(self, lake, basin, Chart(@watershed, basin, obstacles)) else return
  if waterways.nearest_basin(lake.heart) is some(nearest) and nearest != basin {
    var ceded = copy @watershed
    if ceded.hand_over(lake.heart, nearest, pixel => @is_running_at(pixel))
        and waterways.plan(self, lake, nearest, Chart(ceded, nearest, obstacles)) is some(other)
        and other.cost < plan.cost
        and @try_brook(lakes, other, ceded) {
      return
    }
  }

  _ = @try_brook(lakes, plan, none)
}

// Only these lakes have gained brooks, all are unbroken, and no lake, river or island has been
// reshaped.
spec fn Water.adds_brooks_to(self, earlier: Water, lakes: [Lake]) -> Bool {
  identical((@pool, @river, @island), (earlier.pool, earlier.river, earlier.island))
    and identical(@watershed.meeting, earlier.watershed.meeting)
    and @brooks.size > 0
    and every brook in @brooks {
      @is_unbroken(brook)
        and ((any older in earlier.brooks { identical(older.lake, brook.lake) })
          or any lake in lakes { identical(lake.landform, brook.lake) })
    }
}

fn Water.is_running_at(self, pixel: Pixel) -> Bool {
  max(@river.get(pixel.column, pixel.row), @brook.get(pixel.column, pixel.row)) > waterline
}

// Carves the first of a plan's courses that leaves every brook unbroken, and says whether one did.
// If the lakes have to change their basin for it, `ceded` is the watershed in which they have.
fn Water.try_brook(edit self, lakes: [Lake], plan: Plan, ceded: Watershed?) -> Bool {
  proved require if ceded is some(it) { identical(it.meeting, @watershed.meeting) }
  claim if result { @adds_brooks_to(old self, lakes) } else { identical(self, old self) }

  for course in plan.courses {
    earlier = (@brook, @watershed, @brooks)
    if ceded is some(watershed) { @watershed = watershed }
    @run_brook(course, plan.basin)
    brook = Brook(lakes[0].landform, course, self)
    @brooks.extend(lakes.map(lake => Brook { ..brook, lake: lake.landform }))
    if @brooks.all(it => @carries(it)) { return true }
    (@brook, @watershed, @brooks) = earlier
  }

  false
}

// Its width goes by the river's at its mouth, up to a limit. It isn't foreshortened as a river is,
// or it would be too faint running across the picture, and too like the river running down it.
fn Water.run_brook(edit self, course: [Point], basin: Basin) {
  mouth = course[course.size - 1]
  var width = 0.0
  for row in row_at(mouth.y - 4.0)..=row_at(mouth.y + 4.0) {
    for column in column_at(mouth.x - 4.0)..=column_at(mouth.x + 4.0) {
      width = max(width, min(@river.get(column, row) * 0.43, 1.8))
    }
  }

  pour(edit @brook, edit @watershed, basin, course, width + 16.0, (_, offset) => {
    width - point(offset.x, offset.y * slant).length()
  })
}

// A fish could swim along the brook's bed, from a lake's water to a river's.
spec fn Water.is_unbroken(self, brook: Brook) -> Bool {
  brook.bed.size > 0
    and @pool.get(brook.bed[0].column, brook.bed[0].row) > waterline
    and @river.get(brook.bed[brook.bed.size - 1].column, brook.bed[brook.bed.size - 1].row)
      > waterline
    and (every pixel in brook.bed { @wetness(pixel.column, pixel.row) > waterline })
    and every i in 1..brook.bed.size {
      -1 <= brook.bed[i].column - brook.bed[i - 1].column <= 1
        and -1 <= brook.bed[i].row - brook.bed[i - 1].row <= 1
    }
}

fn Water.carries(self, brook: Brook) -> Bool {
  claim result == @is_unbroken(brook)

  var last = brook.bed.first() else return false
  if not (@pool.get(last.column, last.row) > waterline) { return false }
  for i, pixel in brook.bed {
    invariant last == brook.bed[max(i - 1, 0)]

    is_beside = (pixel.column - last.column).abs() <= 1 and (pixel.row - last.row).abs() <= 1
    if not (is_beside and @is_wet_at(pixel)) { return false }
    last = pixel
  }

  @river.get(last.column, last.row) > waterline
}

// A brook keeps off a gift's island. If it can, it leaves the ponds stranded, and doesn't go where
// a stone would hide it.
fn obstacles(landforms: [Landform], boulders: [Stone]) -> List<Obstacle> {
  landforms.flat_map(landform => match landform.form {
    :standing_stone(foot) => [
      Obstacle { center: foot, barred: island_radius + 3.5, cramped: island_radius + 6.0 },
      Obstacle { center: foot - point(0.0, 14.0), cramped: 20.0 },
    ]
    :kettles(places) => places.map(center => Obstacle { center, cramped: 22.0 })
    else => []
  }) + boulders.map(it => Obstacle { center: it.to, cramped: it.radius / slant + 7.0 })
}

// Which waters were joined, and where the rivers ran, before there were any brooks.
type Waterways { bodies: Bodies, reaches: List<Reach> }

fn Waterways.new(water: Water, lakes: [Lake], reaches: [Reach]) -> Waterways {
  shown = reaches.filter(reach => water.river.at(reach.center) > 0.0)
  seeds = shown.map(reach => pixel_at(reach.center)) + lakes.map(lake => lake.heart)
  Waterways { bodies: Bodies(seeds, pixel => water.is_wet_at(pixel)), reaches: shown }
}

// The rivers were seeded first, so a body with a later number has none in it.
fn Waterways.is_stranded(self, pixel: Pixel) -> Bool {
  @bodies.number_at(pixel) is some(number) and number >= @reaches.size
}

// Those that are nearest a river come first.
fn Waterways.stranded(self, lakes: [Lake]) -> List<Lake> {
  claim every lake in result {
    any given in lakes { identical(given, lake) }
  }

  rivers = @reaches.map(reach => reach.center)
  lakes
    .filter(lake => @is_stranded(lake.heart))
    .sorted_by(lake => distance_from(rivers, lake.heart.place()))
}

fn Waterways.share_water(self, one: Lake, other: Lake) -> Bool {
  @bodies.number_at(one.heart) == @bodies.number_at(other.heart)
}

fn Waterways.nearest_basin(self, pixel: Pixel) -> Basin? {
  @reaches.min_by(reach => reach.center.distance_to(pixel.place()))?.basin
}

// Two courses along one way. The second is plainer, but never cuts a corner.
data Plan { basin: Basin, courses: List<List<Point>>, cost: F64 }

// The cheapest way from a lake's shore to the basin's river.
fn Waterways.plan(self, water: Water, lake: Lake, basin: Basin, chart: Chart) -> Plan? {
  way = try chart.cheapest_way(
    lake.heart.place(),
    place => @share(water, place),
    place => water.river.at(place) > 0.0 and water.basin_at(pixel_at(place)) == basin,
  )

  (own, _) = up_to_running_water(water, way.places)
  line = chart.smoothed(@from_shore(lake, own), place => @share(water, place))
  courses = [chart.winding(line), own].map(start => {
    (upper, lower) = up_to_running_water(water, start)
    @from_shore(lake, upper + lower)
  })

  Plan { basin, courses, cost: way.cost }
}

fn Waterways.share(self, water: Water, place: Point) -> F64 {
  if @is_stranded(pixel_at(place)) or is_at_brook(water, place) { sharing } else { 1.0 }
}

fn is_at_brook(water: Water, place: Point) -> Bool { water.brook.at(place) > -1.5 }

// Cuts a line where it first comes to a river or a brook. With it comes the rest of that brook.
fn up_to_running_water(water: Water, line: [Point]) -> (List<Point>, List<Point>) {
  end = line.find_where(place => water.river.at(place) > 1.0 or is_at_brook(water, place))
    else return (line, [])
  if water.river.at(line[end]) > 1.0 { return (line[..=end], []) }
  older = water.brooks.min_by(it => distance_from(it.course, line[end])) else panic("it's at one")
  fork = older.course.find_min_by(it => it.distance_to(line[end])) else panic("it has a course")
  (line[..=end], older.course[fork..])
}

// Leaves out all before the last place that's in the lake's own body of water.
fn Waterways.from_shore(self, lake: Lake, line: [Point]) -> List<Point> {
  own = @bodies.number_at(lake.heart)
  line[(line.find_last_where(place => @bodies.number_at(pixel_at(place)) == own) else 0)..]
}
