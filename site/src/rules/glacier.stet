// A body of ice. Other code says where it would like the ice to go, and `flow` decides how far it
// gets. Nothing else can move a glacier, so the claims here hold for the whole film.
import ./geometry { Point, mix, ramp }
import ./valley { Side, frame, peak }

pub const joint_count = 32
pub const last_joint = joint_count - 1

// These limits are for a year, along each axis. The first two are the snout's. The body may take a
// slightly longer step, so that it can catch up.
pub const top_speed = 1.25
pub const top_acceleration = 0.03125
const longest_step = 1.5

// The ice near the peak takes about this long to follow the snout.
const longest_lag = 90.0

// The middle line of a glacier, from its peak to its snout.
pub type Spine = List<Point> where it.size == joint_count

pub type Glacier {
  pub readonly side: Side,
  pub readonly spine: Spine,
  pub readonly velocity: Point = Point {},
  pub readonly traveled: F64 = 0.0,
}
  // It's attached to its peak, and none of its spine ever leaves the picture.
  claim @spine[0] == peak(@side)
  claim every joint in @spine { frame.has(joint) }
  claim Point {}.surroundings(top_speed).has(@velocity)

pub fn Glacier.new(side: Side, shape: Spine) -> Glacier {
  claim result.side == side

  var spine = shape.map(joint => frame.nearest(joint))
  spine[0] = peak(side)
  Glacier { side, spine }
}

pub fn Glacier.snout(self) -> Point { @spine[last_joint] }
pub fn Glacier.is_moving(self) -> Bool { @velocity != Point {} }

// How far down the glacier a joint is, from 0 at the peak to 1 at the snout.
pub fn share_at(joint: Int) -> F64 { F64(joint) / F64(last_joint) }

// Half the width of smooth ice, at this share of the way down it.
pub fn Glacier.girth_at(self, share: F64) -> F64 {
  @side.girth * (0.2 + 0.8 * share * (2.0 - share))
}

// This is near 1 where the ice has bunched, and 0 where it's stretched.
pub fn Glacier.slack_at(self, joint: Int) -> F64 {
  claim 0.0 <= result <= 1.0

  (behind, ahead) = (@spine[max(joint - 1, 0)], @spine[min(joint + 1, last_joint)])
  usual = @spine[0].distance_to(@snout()) * 2.2 / F64(last_joint)
  ramp(behind.distance_to(ahead) / usual, 1.35, 0.55).max_ignoring_nan(0.0).min_ignoring_nan(1.0)
}

// Half the width of the ice at a joint, where it bulges with any slack. The picture gives each
// joint its own `lump`, from 0 to 0.1.
pub fn Glacier.bulk_at(self, joint: Int, lump: F64 = 0.05) -> F64 {
  require 0 <= joint < joint_count and 0.0 <= lump <= 0.1
  claim 1.0 <= result <= 80.0

  bulge = mix(0.9, 1.18, @slack_at(joint)) + lump
  @girth_at(share_at(joint)) * mix(bulge, 1.0, ramp(share_at(joint), 0.8, 1.0))
}

// In a year, a glacier can't start, stop or turn at once, and no part of it can jump.
pub spec fn has_moved_with_weight(before: Glacier, after: Glacier) -> Bool {
  after.side == before.side
    and before.velocity.surroundings(top_acceleration).has(after.velocity)
    and every i in 0..joint_count {
      before.spine[i].surroundings(longest_step).has(after.spine[i])
    }
}

// Lets a year pass, in which the snout tries for a velocity and the body for a shape.
pub fn Glacier.flow(edit self, wanted: Point, shape: Spine) {
  claim has_moved_with_weight(old self, self)

  // The snout goes where its velocity takes it.
  spec start = old @snout()
  claim if frame.has(start + @velocity) { @snout() == start + @velocity }

  @velocity = accelerated(@velocity, wanted)
  @traveled += @velocity.length()
  @spine = List.filled_by(joint_count, i => moved(i, @spine[i], shape[i], @velocity))
}

fn moved(joint: Int, place: Point, resting_place: Point, velocity: Point) -> Point {
  if joint == 0 { return place }
  if joint == last_joint { return crept(place, place + velocity) }
  lag = 1.0 + longest_lag * (1.0 - share_at(joint))
  crept(place, place.mix(resting_place, 1.0 / lag))
}

fn accelerated(velocity: Point, wanted: Point) -> Point {
  allowed = Point {}.surroundings(top_speed).nearest(wanted)
  velocity.surroundings(top_acceleration).nearest(allowed)
}

fn crept(from: Point, to: Point) -> Point {
  claim if frame.has(from) {
    frame.has(result) and from.surroundings(longest_step).has(result)
  }

  claim if frame.has(to) and from.surroundings(longest_step).has(to) { result == to }

  from.surroundings(longest_step).nearest(frame.nearest(to))
}

// The velocity that takes the snout toward a goal, and slows in time to stop there.
pub fn Glacier.heading_for(self, goal: Point, speed: F64) -> Point {
  @snout().direction_to(goal) * min(speed, @snout().distance_to(goal) * 0.025)
}
