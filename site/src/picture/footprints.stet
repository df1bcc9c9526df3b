// The ground that each landform covers on the finished map, and which lies on top of which.
import /site/src/rules/geometry { Area, Point, point }
import /site/src/rules/landscape { garden_radius, heft }
import /site/src/words/gazetteer { Entry }
import ./ground { offset_from }
import ./terrain
import ./water { Brook }

// Each layer lies on those that are listed after it. A name would rather not be lettered across the
// ones with more `interest`, which are the smaller landforms.
//
// A gift or the meeting may be in the middle of a garden. So it's a `centerpiece` only from close
// by, and its `outskirts` are under the flowers.
pub table Layer | interest: Int {
  centerpiece   | 6
  crag          | 6
  garden        | 6
  outskirts     | 6
  pool          | 5
  brook         | 5
  ridge         | 4
  furrow        | 3
  valley        | 2
  scoured_rock  | 1
}

const centerpiece_reach = 15.0

// All the ground that's within `reach` of these lines. It belongs to the entry with this `number`.
pub data Footprint { number: Int, layer: Layer, reach: F64, lines: List<(Point, Point)> }

pub fn Footprint.new(entry: Entry) -> Footprint {
  cause = entry.landform.cause
  size = heft(cause.who)
  (layer, reach, lines): (Layer, F64, List<(Point, Point)>) = match entry.landform.form {
    :standing_stone(place) | :confluence(place) => (:outskirts, 25.0, dots([above(place, 7.0)]))
    :crag(foot) => (:crag, 20.0, legs([above(foot, 6.0), above(foot, 26.0)]))
    :garden(center) => (:garden, garden_radius, dots([center]))
    :lake(center, radius) => (:pool, radius + 4.0, dots([center]))
    :kettles(places) => (:pool, 15.0, dots(places))
    :esker(center, swing) => (:ridge, 10.0, legs(terrain.wriggle(center, swing, size, cause.year)))
    :moraines(ridges) => (:ridge, 10.0, ridges.flat_map(ridge => legs(ridge.crest())))
    :furrow(from, to) => (:furrow, 15.0, legs([from, to]))
    :valley(path) => (:valley, terrain.valley_reach * size, legs(path))
    :vale(path) => (:valley, terrain.vale_reach * size, legs(path))
    :scoured_ground(path) => (:scoured_rock, terrain.scouring_reach * size, legs(path))
  }

  Footprint { number: entry.number, layer, reach, lines }
}

// A brook is part of its lake, so it has the lake's number.
pub fn Footprint.of_brook(brook: Brook, lake: Entry) -> Footprint {
  Footprint { number: lake.number, layer: :brook, reach: 8.0, lines: dots(brook.overland) }
}

fn above(place: Point, height: F64) -> Point { place - point(0.0, height) }
fn dots(places: [Point]) -> List<(Point, Point)> { places.map(place => (place, place)) }

fn legs(path: [Point]) -> List<(Point, Point)> {
  List.filled_by(path.size - 1, i => (path[i], path[i + 1]))
}

pub fn Footprint.distance_to(self, place: Point) -> F64 {
  var least = F64.infinity()
  for (from, to) in @lines { least = min(least, offset_from(from, to, place).length()) }
  least
}

pub fn Footprint.covers(self, place: Point) -> Bool { @distance_to(place) <= @reach }

// Of those that cover a place, the one with the least depth is on top. Within a layer that's the
// nearest, but all brooks are level with each other.
pub fn Footprint.depth_at(self, place: Point) -> (Int, Int) {
  distance = @distance_to(place)
  match @layer {
    :outskirts if distance < centerpiece_reach =>
      (Int(Layer.centerpiece), distance.to_int_clamped())
    :brook => (Int(@layer), 0)
    else => (Int(@layer), distance.to_int_clamped())
  }
}

// A shore or a wall is ragged, so this allows a little more than the footprint.
pub fn Footprint.may_hide(self, other: Footprint, place: Point) -> Bool {
  Int(@layer) <= Int(other.layer) and @distance_to(place) < @reach * 1.15
}

fn Footprint.enters(self, area: Area) -> Bool {
  @lines.any(((from, _)) => offset_from(from, from, area.nearest(from)).length() < @reach)
}

// How much there is to see in an area. A lake and its brook count once between them.
pub fn clutter_in(all: [Footprint], area: Area) -> Int {
  var interests = Map<Int, Int>()
  for footprint in all {
    if footprint.enters(area) { interests[footprint.number] = footprint.layer.interest }
  }

  interests.values().sum()
}
