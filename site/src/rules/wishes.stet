// What she wishes for once they've touched. It's always something that can be done at a creep.
import math { tau }
import ./couple
import ./geometry { Point, at_angle, distance_from }
import ./gestures { Gesture }
import ./glacier { Glacier }
import ./stones { Stone }
import ./valley { Side }

pub type Wish = picnic(spot: Point) | dance | boulder

pub fn Wish.gesture(self) -> Gesture {
  match self {
    :picnic(_) => :linger
    :dance => :sway
    :boulder => :nudge
  }
}

// The wish for this gesture, or else the next in order that can be granted. They can always dance.
pub fn choose(turn: Gesture, year: Int, his: Glacier, hers: Glacier, boulders: [Stone]) -> Wish {
  claim (result == :boulder and turn == :nudge)
    or (result is :picnic(_) and turn != :sway)
    or result == :dance
  claim if result is :picnic(spot) {
    couple.ground.has(spot) and 120.0 <= couple.center(his, hers).distance_to(spot) <= 180.0
  }

  front = couple.center(his, hers)
  if turn == :nudge and compass().any(way => leads_to_a_push(front, way, year, boulders)) {
    return :boulder
  }

  if turn != :sway and picnic_spot(front, his.spine + hers.spine, boulders) is some(spot) {
    return :picnic(spot)
  }

  :dance
}

fn compass() -> List<Point> { List.filled_by(32, i => at_angle(F64(i) * tau / 32.0)) }

// It's out in the open, so that its mark can be seen.
fn picnic_spot(front: Point, ice: [Point], boulders: [Stone]) -> Point? {
  obstacles = ice + boulders.map(boulder => boulder.to)
  compass()
    .map(way => couple.ground.nearest(front + way * 160.0))
    .filter(spot => 120.0 <= front.distance_to(spot) <= 180.0)
    .max_by(spot => distance_from(obstacles, spot))
}

// The rest of a wish is left for reading its card, and for getting under way.
const creeping_years = 900
const years_in_a_step = 4

// Real snouts lag a little behind their places, so a graze isn't counted on.
const leeway = 2.0

// Rehearses a steady creep, without moving any ice.
fn leads_to_a_push(start: Point, way: Point, year: Int, boulders: [Stone]) -> Bool {
  var front = start
  for later in year..year + creeping_years by years_in_a_step {
    velocity = couple.following(front, front + way * 100.0)
    for side in Side.all {
      snout = couple.snout_beside(front, side)
      if boulders.any(it => it.pushed(later, snout, velocity, side.girth - leeway) is not none) {
        return true
      }
    }

    front += velocity * F64(years_in_a_step)
  }

  false
}
