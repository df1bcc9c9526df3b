// Carves the landforms and the rivers into the ground, a pixel at a time.
import math { pi }
import /site/src/rules/chronicle { Chronicle }
import /site/src/rules/geometry { Point, at_angle, ramp }
import /site/src/rules/landscape { Landform, heft }
import /site/src/rules/meltwater { Rivers }
import /site/src/rules/stones { Stone }
import ./ground { raise }
import ./noise { bumps, scatter }
import ./raster { Grid }
import ./water { Water }

// The ground is carved for this far on either side of a journey, times the traveler's heft.
pub const valley_reach = 62.0
pub const scouring_reach = 40.0
pub const vale_reach = 70.0

pub type Terrain {
  // They're as they were carved, so a lake or a pond may not be quite where its deed was done.
  pub readonly landforms: List<Landform>,
  pub readonly rivers: Rivers,
  pub readonly boulders: List<Stone>,
  pub readonly roughness: Grid,
  pub readonly depth: Grid,
  pub readonly heap: Grid,
  pub readonly scouring: Grid,
  pub readonly water: Water,
  // Gardens and crags carve nothing, but the woods keep off them too.
  pub readonly clearings: List<Point> = [],
}

pub fn Terrain.new(chronicle: Chronicle, boulders: [Stone]) -> Terrain {
  (landforms, rivers) = (landscape.survey(chronicle), meltwater.rivers(chronicle))
  roughness = ground.roughness()
  water = Water(landforms, rivers, roughness, boulders)
  var terrain = Terrain {
    landforms: landforms.map(landform => water.as_carved(landform)),
    rivers,
    boulders,
    water,
    roughness,
    depth: Grid(0.0),
    heap: Grid(0.0),
    scouring: Grid(0.0),
  }

  for landform in landforms { terrain.carve(landform) }
  terrain
}

fn Terrain.carve(edit self, landform: Landform) {
  size = heft(landform.cause.who)
  match landform.form {
    :valley(path) => @dig(path, valley_reach * size, 26.0 * size)
    :scoured_ground(path) => @scour(path, scouring_reach * size)
    :vale(path) => @dig(path, vale_reach * size, 28.0)
    :esker(center, reach) =>
      @pile(wriggle(center, reach, size, landform.cause.year), 10.0 * size.sqrt(), 7.0)
    :furrow(from, to) => @plow(from, to)
    :standing_stone(place) => @pile([place], 27.0, 6.0)
    :moraines(ridges) => for ridge in ridges { @pile(ridge.crest(), 7.0, 6.0) }
    :garden(place) | :crag(place) => @clearings.push(place)
    :lake(_, _) | :kettles(_) | :confluence(_) => {}
  }
}

// A trough with a flat floor. We see more of its far wall than of its near one.
fn Terrain.dig(edit self, path: [Point], reach: F64, depth: F64) {
  raise(edit @depth, path, reach * 1.3, (place, offset) => {
    distance = offset.length()
    floor = reach * (0.58 + 0.17 * offset.y / max(distance, 1.0))
    depth * ramp(distance * (1.0 + 0.14 * @roughness.at(place)), reach, floor)
  })
}

fn Terrain.scour(edit self, path: [Point], reach: F64) {
  @dig(path, reach, 5.0)
  raise(edit @scouring, path, reach, (_, offset) => reach - offset.length())
}

fn Terrain.pile(edit self, path: [Point], reach: F64, height: F64) {
  raise(edit @heap, path, reach, (place, offset) => {
    height * ramp(offset.length(), reach, 0.0) * (0.85 + 0.3 * bumps(place.x / 4.5, place.y / 3.5))
  })
}

// A groove, with a low bank thrown up on either side.
fn Terrain.plow(edit self, from: Point, to: Point) {
  @dig([from, to], 10.0, 5.0)
  for side in [-8.0, 8.0] {
    aside = from.direction_to(to).across() * side
    @pile([from + aside, to + aside], 5.0, 2.4)
  }
}

// The crest of an esker, which wriggles across the line of the sway.
pub fn wriggle(center: Point, reach: Point, size: F64, year: Int) -> List<Point> {
  swing = at_angle(reach.y.atan2(reach.x) + scatter(year, 60) * 0.8 - 0.4)
  List.filled_by(33, i => {
    share = F64(i) / 16.0 - 1.0
    center + (swing.across() * (share * 46.0) + swing * ((share * pi * 1.5).sin() * 11.0)) * size
  })
}
