// Decides which river each pool belongs to, and shapes its shore to keep clear of the other waters.
import /site/src/rules/geometry { Point, ramp }
import /site/src/rules/meltwater { Basin, Rivers }
import ./ground
import ./pools { Pool }

// This much land is left between a pool and any water that isn't of its own basin.
const isthmus = 16.0

// A short piece of a river, which is taken as round.
pub data Reach { center: Point, radius: F64, basin: Basin }

pub fn reaches(rivers: Rivers) -> List<Reach> {
  along(rivers.his, :his, 4.5) + along(rivers.hers, :hers, 4.5) + along(rivers.joined, :joined, 9.0)
}

fn along(course: [Point], basin: Basin, radius: F64) -> List<Reach> {
  var found = List<Reach>(), center = course.first() else return []
  for place in course {
    while center.distance_to(place) > 8.0 {
      found.push(Reach { center, radius, basin })
      center += center.direction_to(place) * 8.0
    }
  }

  found + [Reach { center, radius, basin }]
}

// The basins spread from their rivers, always to the nearest pool that's left. So a chain of lakes
// from one river to another is broken at its widest gap.
pub fn assign_basins(edit pools: [Pool], reaches: [Reach]) {
  claim every i, pool in pools {
    identical(pool, Pool { ..(old pools)[i], basin: pool.basin })
  }

  var distances = List.filled(pools.size, F64.infinity())
  var waiting = List.filled_by(pools.size, i => i)
  var sources = reaches.map(reach => (reach.center, reach.basin))
  while not waiting.is_empty() {
    for (source, basin) in sources {
      for i in waiting {
        distance = ground.distance(source, pools[i].center)
        if distance < distances[i] {
          distances[i] = distance
          pools[i].basin = basin
        }
      }
    }

    nearest = waiting.min_by(i => distances[i]) else panic("a pool is waiting")
    waiting.retain(i => i != nearest)
    sources = [(pools[nearest].center, pools[nearest].basin)]
  }
}

// Water of another basin, from whose center a pool keeps at least `berth`.
data Neighbor { center: Point, distance: F64, berth: F64 }

pub type Shore { center: Point, neighbors: List<Neighbor>, meeting: Point? }

pub fn Shore.new(pool: Pool, pools: [Pool], reaches: [Reach], meeting: Point?) -> Shore {
  still = pools.filter_map(other => {
    distance = try distance_if_in_the_way(pool, other.center, other.radius, other.basin)

    // Two pools give way alike, unless that would cost one its center.
    leeway = max(0.0, distance - 2.0 * isthmus)
    berth = (distance + isthmus + (other.radius - pool.radius).clamp(-leeway, leeway)) / 2.0
    Neighbor { center: other.center, distance, berth }
  })

  // A river keeps all of its bed.
  running = reaches.filter_map(reach => {
    distance = try distance_if_in_the_way(pool, reach.center, reach.radius, reach.basin)
    Neighbor { center: reach.center, distance, berth: reach.radius + isthmus }
  })

  Shore { center: pool.center, neighbors: still + running, meeting }
}

// It's none for water that's of the pool's own basin, or is too far off to matter.
fn distance_if_in_the_way(pool: Pool, center: Point, radius: F64, basin: Basin) -> F64? {
  distance = ground.distance(pool.center, center)
  if basin == pool.basin or distance > pool.extent() + radius * 1.4 + isthmus { return none }
  distance
}

// How far a place is inside the ground that the pool may cover. Each neighbor takes a bay out of
// that, and whatever lies behind it, except at the place where all the waters meet.
pub fn Shore.room(self, place: Point) -> F64 {
  own = ground.distance(@center, place)
  var room = 99.0
  for other in @neighbors {
    room =
      min(room, (ground.distance(other.center, place) - own + other.distance) / 2.0 - other.berth)
  }

  meeting = @meeting else return room
  room + 36.0 * ramp(ground.distance(meeting, place), 48.0, 0.0)
}
