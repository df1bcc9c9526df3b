// The thread by which he's led. It hangs slack while he creeps, and turns red as a warning.
import ./geometry { Point, ramp }
import ./suitor { gentle_reach }
import ./valley

// Its `tension` is from 0 to 1.
pub data Thread { front: Point, lead: Point, tension: F64 }

// He can go a little faster than a creep without frightening her, but the couple can't without a
// tiff. So his thread turns red at about 168 units, and theirs at about 145.
pub fn Thread.new(front: Point, lead: Point, is_couple: Bool) -> Thread {
  pull = front.distance_to(valley.floor.nearest(lead))
  slack = gentle_reach - (if is_couple { 43.0 } else { 20.0 })
  Thread { front, lead, tension: ramp(pull, slack, slack + 60.0) }
}

pub fn Thread.is_red(self) -> Bool { @tension > 0.7 }
