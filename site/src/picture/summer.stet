// The land that the ice uncovers. It's the only part of the film that's in color.
import browser
import /site/src/rules/courtship
import /site/src/rules/geometry { Area, Point, distance_from, point, ramp }
import /site/src/rules/valley { refuge }
import ./forest { Site }
import ./keepsakes
import ./mountains { Mountains, under_firn }
import ./noise { bumps, jitter, scatter }
import ./props
import ./raster { Color, rgb }
import ./strokes { Pen, fill, oval, pen_of, ready, sheet_of }
import ./terrain { Terrain }
import ./water { Water, waterline }

const heath = rgb(204.0, 184.0, 120.0)
const pasture = rgb(168.0, 172.0, 104.0)
const meadow = rgb(112.0, 164.0, 92.0)
const rock = rgb(160.0, 140.0, 120.0)
const gravel = rgb(226.0, 208.0, 166.0)
const shallows = rgb(128.0, 204.0, 204.0)
const deeps = rgb(40.0, 104.0, 146.0)
const rock_flour = rgb(178.0, 234.0, 230.0)
const shadow = rgb(48.0, 54.0, 82.0)
const sunshine = rgb(255.0, 240.0, 200.0)
const haze = rgb(186.0, 196.0, 208.0)

pub fn paint(mountains: Mountains, terrain: Terrain) -> HTMLCanvasElement {
  sheet = sheet_of(raster.pixels((column, row) => color_at(mountains, terrain, column, row)))
  pen = pen_of(sheet)
  ready(pen)
  for site in trees(mountains, terrain) { draw_tree(pen, site) }
  for landform in terrain.landforms {
    if landform.form is :garden(center) { keepsakes.draw_garden(pen, center, terrain.water) }
  }

  for landform in terrain.landforms.sorted_by(it => it.form.middle().y) {
    if landform.form is :crag(foot) { keepsakes.draw_crag(pen, foot) }
  }

  for boulder in terrain.boulders {
    props.draw_stone(pen, boulder, courtship.last_year, props.granite)
  }

  for landform in terrain.landforms.sorted_by(it => it.form.middle().y) {
    if landform.form is :standing_stone(place) { draw_gift(pen, place) }
  }

  sheet
}

// The parts of the finished picture where the ground is hidden by ice, a boulder or a tree.
pub fn hidden_ground(mountains: Mountains, terrain: Terrain) -> List<Area> {
  [refuge(:his), refuge(:hers)].map(snout => snout.surroundings(80.0))
    + terrain.boulders.map(boulder => boulder.to.surroundings(boulder.radius * 1.15 + 2.0))
    + trees(mountains, terrain).map(site => {
      (site.place - point(0.0, site.height * 0.45)).surroundings(site.height * 0.45)
    })
}

fn trees(mountains: Mountains, terrain: Terrain) -> List<Site> {
  forest.sites(mountains, 3600).filter(site => is_wooded(terrain, site))
}

fn color_at(mountains: Mountains, terrain: Terrain, column: Int, row: Int) -> Color? {
  altitude = mountains.altitude.get(column, row)
  if altitude < 0.0 { return none }
  light = mountains.light.get(column, row)
  bareness = ramp(altitude + terrain.roughness.get(column, row) * 14.0, 14.0, 62.0)
  ground = cover(terrain, column, row).mix(rock, bareness)
  land = under_firn(lit(ground, light + carved_light(terrain, column, row)), altitude, light)
  distant = land.mix(haze, ramp(raster.place_of(column, row).y + altitude, 290.0, 200.0) * 0.6)
  watered(distant, terrain, column, row)
}

// Heath on the uplands, grass on the valley floors, and stone wherever the ice has left it bare.
fn cover(terrain: Terrain, column: Int, row: Int) -> Color {
  roughness = terrain.roughness.get(column, row)
  depth = terrain.depth.get(column, row)
  patches = bumps(F64(column) / 260.0, F64(row) / 90.0) + roughness * 0.3
  var color = heath.mix(pasture, ramp(patches, -0.6, 0.6))

  scouring = terrain.scouring.get(column, row)
  if scouring > 0.0 {
    scratched = rock.mix(gravel, 0.45 + 0.3 * bumps(scouring / 1.8, roughness))
    color = color.mix(scratched, ramp(scouring + roughness * 6.0, 6.0, 14.0) * 0.8)
  }

  steepness = (depth - terrain.depth.get(column, row - 1)).abs()
    + (depth - terrain.depth.get(max(column - 1, 0), row)).abs()
  color = color.mix(meadow, ramp(depth, 6.0, 22.0))
  color = color.mix(rock + (depth * 1.3).sin() * 11.0, ramp(steepness, 0.35, 0.7))
  color.mix(gravel.mix(rock, 0.25), ramp(terrain.heap.get(column, row), 1.0, 5.0) * 0.85)
}

fn level(terrain: Terrain, column: Int, row: Int) -> F64 {
  inside = max(column, 0)
  terrain.roughness.get(inside, row) * 1.6
    + terrain.heap.get(inside, row)
    - terrain.depth.get(inside, row)
}

// The sun is low at the upper left, so slopes that face it are bright, and walls cast shadows.
fn carved_light(terrain: Terrain, column: Int, row: Int) -> F64 {
  here = level(terrain, column, row)
  slope = (here - level(terrain, column - 1, row - 1)) * 0.55
  slope.clamp(-0.6, 0.7) - ramp(level(terrain, column - 16, row - 10) - here, 5.0, 11.0) * 0.3
}

fn lit(color: Color, light: F64) -> Color {
  if light > 0.0 {
    color.mix(sunshine, min(light, 1.0) * 0.55)
  } else {
    color.mix(shadow, min(-light, 1.2) * 0.62)
  }
}

// Lakes darken toward the middle, and are pale over a drowned ridge. Meltwater is milky, so a river
// can be followed across one.
fn watered(land: Color, terrain: Terrain, column: Int, row: Int) -> Color {
  wetness = terrain.water.wetness(column, row)
  if wetness < -5.0 { return land }
  shore =
    land.mix(gravel, ramp(wetness, -5.0, -2.5) * 0.6).mix(shadow, ramp(wetness, -2.2, -0.2) * 0.6)
  glint = ramp(bumps(F64(column) / 13.0, F64(row) / 1.7), 0.7, 0.9) * 0.25
  depth = ramp(wetness, -6.0, 20.0) * ramp(terrain.heap.get(column, row), 13.0, 0.0)
  still = shallows.mix(deeps, depth).mix(sunshine, glint)
  water = still.mix(rock_flour, milkiness(terrain.water, column, row) * ramp(wetness, 50.0, -8.0))
  shore.mix(water, ramp(wetness, waterline, 0.7))
}

// A brook is as milky as a river, though it's shallower. It's lost in a lake.
fn milkiness(water: Water, column: Int, row: Int) -> F64 {
  in_brook =
    ramp(water.brook.get(column, row), -2.0, 2.2) * ramp(water.pool.get(column, row), 5.0, 0.0)
  max(ramp(water.river.get(column, row), -2.0, 5.0), in_brook)
}

// The woods keep off the landforms, so that nothing hides them.
fn is_wooded(terrain: Terrain, site: Site) -> Bool {
  is_clear = [site.place, site.place - point(0.0, site.height * 0.7)].all(place => {
    marks = terrain.depth.at(place) + terrain.heap.at(place)
    marks < 0.1 and max(terrain.water.pool.at(place), terrain.water.river.at(place)) < -9.0
  })

  // A brook is thin enough to pass behind a tree, between its foot and its crown.
  is_by_brook = [0.0, 0.3, 0.6, 0.9].any(share => {
    terrain.water.brook.at(site.place - point(0.0, site.height * share)) > -10.0
  })

  is_clear
    and not is_by_brook
    and distance_from(terrain.clearings, site.place) > 55.0
    and bumps(site.place.x / 170.0 + 9.0, site.place.y / 90.0) > site.need * 0.9 - 0.05
}

fn draw_tree(pen: Pen, site: Site) {
  props.draw_shadow(pen, site.place, site.height * 0.25)
  (sunny, shady) = if site.need < 0.07 { ("#dba748", "#a8742f") } else { ("#4f8157", "#2b5544") }
  forest.draw_fir(pen, site.place, site.height * 0.9, sunny, shady)
}

// Her pebble stands upright, and flowers have grown around it.
fn draw_gift(pen: Pen, place: Point) {
  for flower in 0..22 {
    offset = jitter(flower, 70)
    oval(pen, place + point(offset.x * 17.0, offset.y * 9.0 + 2.0), 1.6, 1.4)
    fill(pen, if scatter(flower, 71) < 0.5 { "#fffaf0" } else { "#d9587a" })
  }

  outline = [
    point(-8.0, 3.0), point(-10.0, -9.0), point(-5.0, -21.0), point(3.0, -23.0), point(9.0, -12.0),
    point(8.0, 3.0), point(0.0, 5.0),
  ]
  props.draw_shadow(pen, place + point(3.0, 3.0), 11.0)
  props.draw_solid(
    pen,
    outline.map(it => place + it),
    props.rose_quartz,
    place + point(22.0, -4.0),
    20.0,
  )
}
