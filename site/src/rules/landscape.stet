// What the ice leaves behind: one landform for each event in the chronicle, and no others.
import ./chronicle { Chronicle, Event, Who }
import ./geometry { Point, distance_from }
import ./meltwater { Rivers }
import ./valley { doorstep, refuge }

pub type Form =
  | lake(center: Point, radius: F64)
  | valley(path: List<Point>)
  | scoured_ground(path: List<Point>)
  | vale(path: List<Point>)
  | esker(center: Point, reach: Point)
  | furrow(from: Point, to: Point)
  | standing_stone(place: Point)
  | kettles(places: List<Point>)
  | moraines(ridges: List<Ridge>)
  | confluence(place: Point)
  | garden(place: Point)
  | crag(place: Point)

// An arc of rubble, which curves around the front of a snout that was at `spot`.
pub data Ridge { spot: Point, forward: Point }

pub const garden_radius = 24.0

pub data Landform { form: Form, cause: Event }

pub fn survey(chronicle: Chronicle) -> List<Landform> {
  claim result.size == chronicle.events.size
  claim every i, event in chronicle.events {
    identical(result[i].cause, event) and is_left_by(result[i].form, event)
  }

  rivers = meltwater.rivers(chronicle)
  chronicle.events.map(event => Landform { form: carved(event, rivers), cause: event })
}

// Each kind of deed leaves its own kind of landform, just where it happened.
spec fn is_left_by(form: Form, event: Event) -> Bool {
  match (event.deed, form) {
    (:hesitated(_), :lake(center, radius)) => identical(center, event.place) and radius >= 12.0
    (:approached(way), :valley(path)) => identical(path, way)
    (:wandered(way), :scoured_ground(path)) => identical(path, way)
    (:flowed_together(way), :vale(path)) => identical(path, way)
    (:swayed(_), :esker(center, _)) => identical(center, event.place)
    (:nudged(end) | :bumped(end), :furrow(from, to)) => identical((from, to), (event.place, end))
    (:gave(end), :standing_stone(place)) => identical(place, end)
    (:rushed(icebergs), :kettles(places)) => identical(places, icebergs)
    (:retreated(path, years), :moraines(ridges)) => ridges.size == max(1, years / 100)
      and (is_up_her_mountain(event.place) or every ridge in ridges {
        any place in path { identical(place, ridge.spot) }
      })
    (:touched, :confluence(place)) => identical(place, event.place)
    (:granted(_), :garden(place)) => identical(place, event.place)
    (:quarreled, :crag(place)) => identical(place, event.place)
    else => false
  }
}

fn carved(event: Event, rivers: Rivers) -> Form {
  claim is_left_by(result, event)

  match event.deed {
    :hesitated(years) => :lake(event.place, lake_radius(event, years, rivers))
    :approached(path) => :valley(path)
    :wandered(path) => :scoured_ground(path)
    :flowed_together(path) => :vale(path)
    :swayed(reach) => :esker(event.place, reach)
    :nudged(to) | :bumped(to) => :furrow(event.place, to)
    :gave(to) => :standing_stone(to)
    :rushed(icebergs) => :kettles(icebergs)
    :retreated(path, years) => :moraines(ridges_along(event.place, path, max(1, years / 100)))
    :touched => :confluence(event.place)
    :granted(_) => :garden(event.place)
    :quarreled => :crag(event.place)
  }
}

// The longer the hesitation, the larger the lake, but none grows to reach both of their rivers.
fn lake_radius(event: Event, years: Int, rivers: Rivers) -> F64 {
  natural = 7.5 * F64(years).sqrt().sqrt() * heft(event.who)
  room = 0.65 * max(distance_from(rivers.his, event.place), distance_from(rivers.hers, event.place))
  min(natural, room).max_ignoring_nan(12.0)
}

// How large a mark each of them makes, compared with his.
pub table heft(who: Who) -> F64 {
  :he   => 1.0
  :she  => 0.62
  :both => 1.35
}

// From nearer than this to her refuge, her ice would hide the ridges of a retreat.
const clearance = 120.0

fn is_up_her_mountain(place: Point) -> Bool { place.distance_to(refuge(:hers)) < clearance }

// The ridges are a ninth of her way apart, so that the last is still clear of her ice. If she was
// already up her mountain, the rubble comes to rest below her.
fn ridges_along(from: Point, path: [Point], count: Size) -> List<Ridge> {
  if is_up_her_mountain(from) {
    (home, to) = (refuge(:hers), path[path.size - 1])
    below = home + home.direction_to(doorstep(:hers)) * clearance
    forward = to.direction_to(below)
    return List.filled_by(count, i => Ridge { spot: below.mix(to, F64(i) / 9.0), forward })
  }

  List.filled_by(count, i => {
    spot = part_way(path, F64(i) / 9.0)
    Ridge { spot, forward: part_way(path, F64(i + 1) / 9.0).direction_to(spot) }
  })
}

// The first of a path's places that's at least this share of the way along it.
fn part_way(path: [Point], share: F64) -> Point {
  claim any place in path { identical(place, result) }

  var left = 0.0, at = 0
  for i in 1..path.size { left += path[i - 1].distance_to(path[i]) * share }
  while left > 0.0 and at < path.size - 1 {
    left -= path[at].distance_to(path[at + 1])
    at += 1
  }

  path[at]
}

pub fn Ridge.crest(self) -> List<Point> {
  List.filled_by(13, i => {
    angle = F64(i - 6) * 0.19
    @spot + @forward * (angle.cos() * 36.0) + @forward.across() * (angle.sin() * 50.0)
  })
}

// A point that's on the landform, about halfway along it. For moraines, it's on the first ridge.
pub fn Form.middle(self) -> Point {
  match self {
    :lake(place, _) | :esker(place, _) | :standing_stone(place) | :confluence(place) => place
    :garden(place) | :crag(place) => place
    :valley(path) | :scoured_ground(path) | :vale(path) | :kettles(path) => midway(path)
    :furrow(from, to) => from.mix(to, 0.6)
    :moraines(ridges) => midway(ridges[0].crest())
  }
}

fn midway(path: [Point]) -> Point { path[path.size / 2] }
