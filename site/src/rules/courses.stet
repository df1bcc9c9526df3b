// Routes for the rivers, which follow the ways that the glaciers took.
import math { pi }
import ./chronicle { Chronicle, Who }
import ./geometry { Area, Point, point }
import ./valley { Side, middle }

// A river leaves the picture at this height.
const mouth_y = valley.height + 30.0

// Where a track comes back within this distance of itself, the water cuts across.
const shortcut = 46.0

// A river keeps this far from ground that isn't its own, so that it has room to wind.
const margin = 22.0

// All the places that one glacier's snout passed on its own, beginning up its mountain.
pub fn track(chronicle: Chronicle, side: Side) -> List<Point> {
  [valley.refuge(side), valley.doorstep(side)]
    + travels(chronicle, if side == :his { :he } else { :she })
}

pub fn lonely_track(chronicle: Chronicle, side: Side) -> List<Point> {
  track(chronicle, side) + [point(middle - 220.0 * side.inward, mouth_y)]
}

// Where the joined river may leave the picture.
pub fn mouths(meeting: Point) -> Area {
  Area { left: meeting.x - 70.0, top: mouth_y, right: meeting.x + 70.0, bottom: mouth_y }
}

pub fn shared_track(chronicle: Chronicle, meeting: Point) -> List<Point> {
  claim result.size >= 2
  claim if valley.frame.has(meeting) { mouths(meeting).has(result[result.size - 1]) }

  var places: List<Point> = [meeting]
  for place in travels(chronicle, :both) {
    if place.y > places[places.size - 1].y + 3.0 { places.push(place) }
  }

  places + [mouths(meeting).nearest(places[places.size - 1])]
}

fn travels(chronicle: Chronicle, who: Who) -> List<Point> {
  var places = List<Point>()
  for event in chronicle.events {
    if event.who != who { continue }
    if event.deed is :approached(path) | :wandered(path) | :flowed_together(path) {
      places.extend(path)
    }
  }

  places
}

// The bends of a river between the two ends of a track, by way of those places that are allowed.
pub fn river_along(track: [Point], is_allowed: pure fn(Point) -> Bool) -> List<Point> {
  aside = point(margin, 0.0)
  between = track[1..track.size - 1].filter(
    place => is_allowed(place - aside) and is_allowed(place + aside)
  )
  meandering(
    rounded(rounded(rounded(without_loops([track[0]] + between + [track[track.size - 1]]))))
  )
}

fn without_loops(track: [Point]) -> List<Point> {
  var kept: List<Point> = [track[0]], at = 0
  while at < track.size - 1 {
    here = track[at]
    at = max(at + 1, track.find_last_where(place => place.distance_to(here) < shortcut) else at)
    kept.push(track[at])
  }

  kept
}

// Cuts each corner, by Chaikin's method.
fn rounded(line: [Point]) -> List<Point> {
  var result: List<Point> = [line[0]]
  for i in 1..line.size {
    result.extend([line[i - 1].mix(line[i], 0.25), line[i - 1].mix(line[i], 0.75)])
  }

  result + [line[line.size - 1]]
}

// Walks the line in short steps, and swings from side to side except near its ends.
pub fn meandering(line: [Point]) -> List<Point> {
  var total = 0.0, walked = 0.0, river = List<Point>()
  for i in 1..line.size { total += line[i - 1].distance_to(line[i]) }
  for i in 1..line.size {
    (from, to) = (line[i - 1], line[i])
    steps = (from.distance_to(to) / 4.0).ceil().to_int_clamped(0, 1000)
    for step in 0..steps {
      swing = (walked / 13.0).sin() * 4.5 + (walked / 31.0 + 1.0).sin() * 6.5
      calm = min(1.0, (walked / total * pi).sin() * 3.0)
      river.push(
        from.mix(to, F64(step) / F64(steps)) + from.direction_to(to).across() * (swing * calm)
      )
      walked += from.distance_to(to) / F64(steps)
    }
  }

  river[min(1, river.size)..]
}
