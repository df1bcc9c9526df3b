// Where the water goes when the ice has gone. courses.stet proposes pretty routes, and the code
// here cuts them down to the rule.
import ./chronicle { Chronicle }
import ./courses
import ./geometry { Area, Point, point }
import ./valley { Side, middle, refuge }

// Rivers that never meet stay this far from the middle of the valley.
const estrangement = 45.0

// They can only touch below the mountains, and above the bottom of the picture.
const meeting_ground = Area { left: 0.0, top: 300.0, right: valley.width, bottom: 720.0 }

pub data Rivers { his: List<Point>, hers: List<Point>, joined: List<Point> }

// The meeting place cuts the map in three, like a cake: a piece for each of them, and a wedge
// below it for the river that they become. Unless they meet at the very edge of the valley, each
// piece is convex, so a line between two of its points stays in it.
pub type Basin = his | hers | joined

pub fn basin(meeting: Point, place: Point) -> Basin? {
  offset = place - meeting
  wedge = max(offset.y, 0.0) * 0.8

  // Above the meeting place, the cut leans toward the middle, so that each keeps its own mountain.
  lean = max(-offset.y, 0.0) * slope(meeting)

  // Rivers have width, so a dry bank runs along each cut.
  bank = min(offset.y.abs() * 0.35, 10.0)
  if offset.x < lean - bank - wedge { return :his }
  if offset.x > lean + bank + wedge { return :hers }
  if offset.x.abs() < wedge - bank { :joined } else { none }
}

// From a meeting that's beyond a river's source, the cut leans enough to leave it that source.
fn slope(meeting: Point) -> F64 {
  (his, hers) = (refuge(:his), refuge(:hers))
  least = (his.x + 20.0 - meeting.x) / max(meeting.y - his.y, 1.0)
  most = (hers.x - 20.0 - meeting.x) / max(meeting.y - hers.y, 1.0)
  min(max((middle - meeting.x) / 700.0, least), most)
}

pub fn rivers(chronicle: Chronicle) -> Rivers {
  claim if chronicle.first_touch() is some(touch) {
    join_only_at(result, touch.place)
  } else {
    never_join(result)
  }

  // Each river runs the whole way, from its own mountain and out of the picture.
  claim if chronicle.first_touch() is some(touch) {
    if meeting_ground.has(touch.place) {
      rise_at_home(result) and leaves_the_picture(result.joined)
    }
  } else {
    rise_at_home(result) and leaves_the_picture(result.his) and leaves_the_picture(result.hers)
  }

  if chronicle.first_touch() is some(touch) {
    joining(chronicle, touch.place)
  } else {
    apart(chronicle)
  }
}

spec fn join_only_at(rivers: Rivers, meeting: Point) -> Bool {
  runs_to(rivers.his, :his, meeting)
    and runs_to(rivers.hers, :hers, meeting)
    and runs_from(rivers.joined, meeting)
}

spec fn runs_from(river: [Point], meeting: Point) -> Bool {
  river.size > 0
    and identical(river[0], meeting)
    and every i in 1..river.size { basin(meeting, river[i]) == :joined }
}

spec fn rise_at_home(rivers: Rivers) -> Bool {
  rises_at(rivers.his, refuge(:his)) and rises_at(rivers.hers, refuge(:hers))
}

spec fn rises_at(river: [Point], source: Point) -> Bool { river.size >= 2 and river[0] == source }

spec fn leaves_the_picture(river: [Point]) -> Bool {
  river.size >= 2 and river[river.size - 1].y > valley.height
}

spec fn runs_to(river: [Point], own: Basin, meeting: Point) -> Bool {
  river.size > 0
    and identical(river[river.size - 1], meeting)
    and every i in 0..river.size - 1 { basin(meeting, river[i]) == own }
}

spec fn never_join(rivers: Rivers) -> Bool {
  rivers.joined.is_empty()
    and (every place in rivers.his { place.x < 600.0 })
    and (every place in rivers.hers { place.x > 680.0 })
}

fn joining(chronicle: Chronicle, meeting: Point) -> Rivers {
  claim join_only_at(result, meeting)
  claim if meeting_ground.has(meeting) {
    rise_at_home(result) and leaves_the_picture(result.joined)
  }

  proof if meeting_ground.has(meeting) { sources_are_in_their_basins(meeting) }
  his = tributary(chronicle, :his, :his, meeting)
  hers = tributary(chronicle, :hers, :hers, meeting)
  Rivers { his, hers, joined: outflow(chronicle, meeting) }
}

fn tributary(chronicle: Chronicle, side: Side, own: Basin, meeting: Point) -> List<Point> {
  claim runs_to(result, own, meeting)
  claim if basin(meeting, refuge(side)) == own { rises_at(result, refuge(side)) }

  route(courses.track(chronicle, side) + [meeting], place => basin(meeting, place) == own)
    + [meeting]
}

fn outflow(chronicle: Chronicle, meeting: Point) -> List<Point> {
  claim runs_from(result, meeting)
  claim if meeting_ground.has(meeting) { leaves_the_picture(result) }

  track = courses.shared_track(chronicle, meeting)
  proof if meeting_ground.has(meeting) { mouth_is_in_its_basin(meeting, track[track.size - 1]) }
  [meeting] + route(track, place => basin(meeting, place) == :joined)
}

fn apart(chronicle: Chronicle) -> Rivers {
  claim never_join(result) and rise_at_home(result)
  claim leaves_the_picture(result.his) and leaves_the_picture(result.hers)

  Rivers {
    his: route(courses.lonely_track(chronicle, :his), place => place.x < middle - estrangement),
    hers: route(courses.lonely_track(chronicle, :hers), place => place.x > middle + estrangement),
    joined: [],
  }
}

// A winding river along a track, with only the points that are allowed.
fn route(track: [Point], is_allowed: pure fn(Point) -> Bool) -> List<Point> {
  require track.size >= 2
  claim every place in result { is_allowed(place) }
  claim if is_allowed(track[0]) { result.size > 0 and identical(result[0], track[0]) }
  claim if is_allowed(track[track.size - 1]) {
    result.size > 0 and identical(result[result.size - 1], track[track.size - 1])
  }

  var river = courses.river_along(track, is_allowed).filter(is_allowed)
  if is_allowed(track[0]) { river.insert(0, track[0]) }
  if is_allowed(track[track.size - 1]) { river.push(track[track.size - 1]) }
  river
}

proof fn sources_are_in_their_basins(meeting: Point) {
  require meeting_ground.has(meeting)
  claim basin(meeting, refuge(:his)) == :his
  claim basin(meeting, refuge(:hers)) == :hers

  (his, hers) = (refuge(:his) - meeting, refuge(:hers) - meeting)
  prove -500.0 <= his.y <= -50.0 and -500.0 <= hers.y <= -50.0
  prove -5.0 <= slope(meeting) <= 5.0
  prove slope(meeting) <= (1040.0 - meeting.x) / max(meeting.y - 240.0, 1.0)
  prove (252.0 - meeting.x) / max(meeting.y - 232.0, 1.0)
    <= (1040.0 - meeting.x) / max(meeting.y - 240.0, 1.0)
  prove slope(meeting) >= (252.0 - meeting.x) / max(meeting.y - 232.0, 1.0)
  prove max(-hers.y, 0.0) * slope(meeting) <= hers.x - 19.0
  prove max(-his.y, 0.0) * slope(meeting) >= his.x + 19.0
}

proof fn mouth_is_in_its_basin(meeting: Point, mouth: Point) {
  require meeting_ground.has(meeting) and courses.mouths(meeting).has(mouth)
  claim basin(meeting, mouth) == :joined

  offset = mouth - meeting
  prove -71.0 <= offset.x <= 71.0 and 109.0 <= offset.y <= 531.0
  prove -5.0 <= slope(meeting) <= 5.0
  prove max(-offset.y, 0.0) * slope(meeting) == 0.0
}
