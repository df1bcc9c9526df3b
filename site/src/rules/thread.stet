// The thread by which he's led. It hangs slack while he creeps, and turns red as a warning.
import ./geometry { Point, ramp }
import ./suitor { gentle_reach }
import ./valley

// Its `tension` is from 0 to 1.
pub data Thread { front: Point, lead: Point, tension: F64 }

pub fn Thread.new(front: Point, lead: Point) -> Thread {
  pull = front.distance_to(valley.floor.nearest(lead))
  Thread { front, lead, tension: ramp(pull, gentle_reach - 20.0, gentle_reach + 40.0) }
}

pub fn Thread.is_red(self) -> Bool { @tension > 0.7 }
