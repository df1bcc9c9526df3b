// Decides which river each lake belongs to, and shapes its shore to keep clear of the other waters.
import /site/src/rules/geometry { Point, ramp }
import /site/src/rules/landscape { Landform }
import /site/src/rules/meltwater { Basin, Rivers }
import ./ground

// This much land is left between a lake and any water that isn't of its own basin.
const isthmus = 16.0

// A pond, or a reach of a river, has no `lake`.
pub data Pool {
  center: Point,
  radius: F64,
  basin: Basin = :his,
  is_river: Bool = false,
  lake: Landform? = none,
}

// The rivers, as strings of small pools.
pub fn reaches(rivers: Rivers) -> List<Pool> {
  beads(rivers.his, :his, 4.5) + beads(rivers.hers, :hers, 4.5) + beads(rivers.joined, :joined, 9.0)
}

fn beads(course: [Point], basin: Basin, radius: F64) -> List<Pool> {
  var found = List<Pool>(), center = course.first() else return []
  for place in course {
    while center.distance_to(place) > 8.0 {
      found.push(Pool { center, radius, basin, is_river: true })
      center += center.direction_to(place) * 8.0
    }
  }

  found + [Pool { center, radius, basin, is_river: true }]
}

// The basins spread from their rivers, always to the nearest lake that's left. So a chain of lakes
// from one river to another is broken at its widest gap.
pub fn drain(edit lakes: [Pool], reaches: [Pool]) {
  claim every i, pool in lakes {
    identical(pool, Pool { ..(old lakes)[i], basin: pool.basin })
  }

  var distances = List.filled(lakes.size, F64.infinity())
  var waiting = List.filled_by(lakes.size, i => i), sources: List<Pool> = reaches
  while not waiting.is_empty() {
    for source in sources {
      for i in waiting {
        distance = ground.distance(source.center, lakes[i].center)
        if distance < distances[i] {
          distances[i] = distance
          lakes[i].basin = source.basin
        }
      }
    }

    nearest = waiting.min_by(i => distances[i]) else panic("a lake is waiting")
    waiting.retain(i => i != nearest)
    sources = [lakes[nearest]]
  }
}

// Water of another basin, from whose center a lake keeps at least `berth`.
data Neighbor { center: Point, distance: F64, berth: F64 }

pub type Shore { center: Point, neighbors: List<Neighbor>, meeting: Point? }

// Only the pools that come within `reach` of the lake's center can matter.
pub fn Shore.new(lake: Pool, reach: F64, pools: [Pool], meeting: Point?) -> Shore {
  neighbors = pools.filter_map(other => {
    distance = ground.distance(lake.center, other.center)
    if other.basin == lake.basin or distance > reach + other.radius * 1.4 + isthmus { return none }
    Neighbor { center: other.center, distance, berth: berth(lake, other, distance) }
  })

  Shore { center: lake.center, neighbors, meeting }
}

// A river keeps all of its bed. Two lakes give way alike, unless that would cost one its center.
fn berth(lake: Pool, other: Pool, distance: F64) -> F64 {
  if other.is_river { return other.radius + isthmus }
  leeway = max(0.0, distance - 2.0 * isthmus)
  (distance + isthmus + (other.radius - lake.radius).clamp(-leeway, leeway)) / 2.0
}

// How far a place is inside the ground that the lake may cover. Each neighbor takes a bay out of
// that, and whatever lies behind it, except at the place where all the waters meet.
pub fn Shore.room(self, place: Point) -> F64 {
  own = ground.distance(@center, place)
  var room = 99.0
  for other in @neighbors {
    room =
      min(room, (ground.distance(other.center, place) - own + other.distance) / 2.0 - other.berth)
  }

  meeting = @meeting else return room
  room + 36.0 * ramp(ground.distance(meeting, place), 48.0, 0.0)
}
