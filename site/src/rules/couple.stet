// After they touch, the two flow on as one: two tributaries, and a trunk with a seam down it.
import ./drape { Trunk, first_trunk_joint }
import ./geometry { Area, Point, mix, point }
import ./glacier { Glacier, joint_count, last_joint }
import ./stones { Stone }
import ./suitor { creeping_speed }
import ./valley { Side, middle }
import ./watcher { Urge }

// Their trunk needs room behind it, so they keep to the lower valley.
pub const ground = Area { left: 300.0, top: 540.0, right: 980.0, bottom: 700.0 }
const highest_fork = 470.0
const longest_trunk = 85.0

// They go at this share of the speed that he would alone.
const pace = 0.75

// At first they take no notice of the lead, and drift downhill.
const oblivious_years = 300

pub fn center(his: Glacier, hers: Glacier) -> Point { his.snout().mix(hers.snout(), 0.5) }

pub fn speed(his: Glacier, hers: Glacier) -> F64 { his.velocity.mix(hers.velocity, 0.5).length() }

// They're really going faster than a creep, by more than rounding, and not of their own accord.
pub fn is_hurried(his: Glacier, hers: Glacier, years_together: Int) -> Bool {
  years_together >= oblivious_years and speed(his, hers) > creeping_speed * pace + 0.001
}

// The velocity at which their front would like to follow a lead.
pub fn following(front: Point, lead: Point) -> Point {
  suitor.following(front, ground.nearest(lead)) * pace
}

// Where a snout settles, once their seam has closed.
pub fn snout_beside(front: Point, side: Side) -> Point {
  drape.on_trunk(side, trunk_behind(front, 0), last_joint)
}

pub fn pass_year(
  edit his: Glacier,
  edit hers: Glacier,
  years_together: Int,
  lead: Point?,
  is_sulking: Bool = false,
) -> Urge {
  front = center(his, hers)
  is_oblivious = years_together < oblivious_years
  goal = if is_oblivious { front + point(0.0, 100.0) } else { lead else front }
  shared = if is_sulking { Point {} } else { following(front, goal) }
  trunk = trunk_behind(front, years_together)
  drape.creep_beside(edit his, shared, trunk)
  drape.creep_beside(edit hers, shared, trunk)
  :following(if is_oblivious { none } else { lead })
}

// Sets a boulder rolling if either snout is pushing into it, and says whether it did.
pub fn push(edit boulder: Stone, year: Int, his: Glacier, hers: Glacier) -> Bool {
  boulder.push(year, his.snout(), his.velocity, his.side.girth)
    or boulder.push(year, hers.snout(), hers.velocity, hers.side.girth)
}

// The trunk points back toward the gap between the peaks, and lengthens as the seam closes.
fn trunk_behind(front: Point, years_together: Int) -> Trunk {
  direction = point(mix(middle, front.x, 0.55), 200.0).direction_to(front)
  room = min(longest_trunk, front.y - highest_fork)
  Trunk { front, direction, length: (F64(years_together) * 0.3).clamp(40.0, room) }
}

// The line along which they're pressed together, from the fork to the front.
pub fn seam(his: Glacier, hers: Glacier) -> List<Point> {
  reach = his.side.girth + hers.side.girth
  var line = List<Point>()
  for i in reverse first_trunk_joint..joint_count {
    if his.spine[i].distance_to(hers.spine[i]) > reach { break }
    line.push(his.spine[i].mix(hers.spine[i], his.side.girth / reach))
  }

  line.reversed()
}
