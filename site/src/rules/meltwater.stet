// Where the water goes when the ice has gone. courses.stet proposes pretty routes, and the code
// here cuts them down to the rule.
import ./chronicle { Chronicle }
import ./courses
import ./geometry { Point, point }
import ./valley { middle }

// Rivers that never meet stay this far from the middle of the valley.
const estrangement = 45.0

pub data Rivers { his: List<Point>, hers: List<Point>, joined: List<Point> }

// The meeting place cuts the map in three, like a cake: a piece for each of them, and a wedge
// below it for the river that they become. Each piece is convex, so a line between two of its
// points stays in it.
pub type Basin = his | hers | joined

pub fn basin(meeting: Point, place: Point) -> Basin? {
  offset = place - meeting
  wedge = max(offset.y, 0.0) * 0.8

  // Above the meeting place, the cut leans toward the middle, so that each keeps its own mountain.
  lean = max(-offset.y, 0.0) * (middle - meeting.x) / 700.0

  // Rivers have width, so a dry bank runs along each cut.
  bank = min(offset.y.abs() * 0.35, 10.0)
  if offset.x < lean - bank - wedge { return :his }
  if offset.x > lean + bank + wedge { return :hers }
  if offset.x.abs() < wedge - bank { :joined } else { none }
}

pub fn rivers(chronicle: Chronicle) -> Rivers {
  claim if chronicle.first_touch() is some(touch) {
    join_only_at(result, touch.place)
  } else {
    never_join(result)
  }

  if chronicle.first_touch() is some(touch) {
    joining(chronicle, touch.place)
  } else {
    apart(chronicle)
  }
}

spec fn join_only_at(rivers: Rivers, meeting: Point) -> Bool {
  runs_to(rivers.his, :his, meeting)
    and runs_to(rivers.hers, :hers, meeting)
    and rivers.joined.size > 0
    and identical(rivers.joined[0], meeting)
    and every i in 1..rivers.joined.size { basin(meeting, rivers.joined[i]) == :joined }
}

spec fn runs_to(river: [Point], own: Basin, meeting: Point) -> Bool {
  river.size > 0
    and identical(river[river.size - 1], meeting)
    and every i in 0..river.size - 1 { basin(meeting, river[i]) == own }
}

spec fn never_join(rivers: Rivers) -> Bool {
  rivers.joined.is_empty()
    and (every place in rivers.his { place.x < 600.0 })
    and (every place in rivers.hers { place.x > 680.0 })
}

fn joining(chronicle: Chronicle, meeting: Point) -> Rivers {
  claim join_only_at(result, meeting)

  his = route(courses.track(chronicle, :his) + [meeting], place => basin(meeting, place) == :his)
  hers = route(courses.track(chronicle, :hers) + [meeting], place => basin(meeting, place) == :hers)
  joined =
    route(courses.shared_track(chronicle, meeting), place => basin(meeting, place) == :joined)
  Rivers { his: his + [meeting], hers: hers + [meeting], joined: [meeting] + joined }
}

fn apart(chronicle: Chronicle) -> Rivers {
  claim never_join(result)

  Rivers {
    his: route(courses.lonely_track(chronicle, :his), place => place.x < middle - estrangement),
    hers: route(courses.lonely_track(chronicle, :hers), place => place.x > middle + estrangement),
    joined: [],
  }
}

// A winding river along a track, with only the points that are allowed.
fn route(track: [Point], is_allowed: pure fn(Point) -> Bool) -> List<Point> {
  claim every place in result { is_allowed(place) }

  courses.river_along(track, is_allowed).filter(is_allowed)
}
