// The shapes into which a glacier's body settles behind its snout.
import math { pi, tau }
import ./geometry { Point, bezier, mix, point, ramp }
import ./glacier { Glacier, Spine, joint_count, last_joint, share_at }
import ./valley { Side, doorstep, peak, refuge }

pub fn at_home(side: Side) -> Glacier {
  claim result.side == side

  Glacier(side, alone(side, doorstep(side), 0.0))
}

// Lets a year pass for a glacier that's on its own.
pub fn creep(edit ice: Glacier, wanted: Point) {
  ice.flow(wanted, alone(ice.side, ice.snout(), ice.traveled))
}

// Lets a year pass for a glacier that's stopping as fast as it can. Once its snout has stopped, its
// body doesn't even settle.
pub fn halt(edit ice: Glacier) {
  if ice.is_moving() { creep(edit ice, Point {}) } else { ice.flow(Point {}, copy ice.spine) }
}

// The straight stretch that two joined glaciers share. It runs in `direction`, and ends at `front`.
pub data Trunk { front: Point, direction: Point, length: F64 }

pub const first_trunk_joint = 26

// Lets a year pass for a glacier that keeps to its own half of a trunk.
pub fn creep_beside(edit ice: Glacier, shared: Point, trunk: Trunk) {
  ice.flow(
    shared + ice.heading_for(on_trunk(ice.side, trunk, last_joint), 0.35),
    joined(ice, trunk),
  )
}

fn joined(ice: Glacier, trunk: Trunk) -> Spine {
  // The body waits for a snout that's still on its way to the trunk, or it would tear at the neck.
  astray = ice.snout() - on_trunk(ice.side, trunk, last_joint)
  fork = on_trunk(ice.side, trunk, first_trunk_joint) + astray
  arriving = fork - trunk.direction * (trunk.length * 1.9) - point(35.0 * ice.side.inward, 0.0)
  List.filled_by(joint_count, i => {
    if i >= first_trunk_joint { return on_trunk(ice.side, trunk, i) + astray }
    descent(ice.side, arriving, fork, bunched(F64(i) / F64(first_trunk_joint), ice.traveled))
  })
}

pub fn on_trunk(side: Side, trunk: Trunk, joint: Int) -> Point {
  behind = F64(last_joint - joint) / F64(last_joint - first_trunk_joint)
  aside = trunk.direction.across() * (mix(50.0, 48.0, behind) * -side.inward)
  trunk.front - trunk.direction * (trunk.length * behind) + aside
}

// The velocity that takes a snout back along the valley floor, and then up its own mountain.
pub fn homeward(ice: Glacier, speed: F64) -> Point {
  home = refuge(ice.side)
  away = ramp((ice.snout().x - home.x).abs(), 30.0, 240.0)
  ice.heading_for(point(home.x, mix(home.y, 400.0, away)), speed)
}

fn alone(side: Side, snout: Point, traveled: F64) -> Spine {
  arriving = snout.mix(foot(side, snout), 0.45) - point(0.0, 12.0)
  List.filled_by(joint_count, i => descent(side, arriving, snout, bunched(share_at(i), traveled)))
}

// The ice comes straight down its mountain to here, before it turns across the valley.
fn foot(side: Side, end: Point) -> Point {
  top = peak(side)
  reach = ((end.x - top.x).abs() / 500.0).clamp(0.0, 1.0)
  point(
    top.x - 30.0 * reach * side.inward,
    mix(mix(top.y, end.y, 0.5), min(440.0, end.y - 30.0), reach),
  )
}

// A point on the winding way from the peak to `end`.
fn descent(side: Side, arriving: Point, end: Point, share: F64) -> Point {
  top = peak(side)
  winding = (share * tau * 1.5).sin() * (share * pi).sin() * 0.035 * side.inward
  bezier(top, foot(side, end), arriving, end, share) + (end - top).across() * winding
}

// Waves of slack run down the body as it travels, so that it gathers and spreads like a blanket.
fn bunched(share: F64, traveled: F64) -> F64 {
  share + 0.04 * (share * pi).sin() * (share * tau * 2.0 - traveled / 14.0).sin()
}
