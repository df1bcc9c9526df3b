// The thread by which he's led. It hangs slack while he creeps, and turns red as a warning.
import ./courtship { Courtship }
import ./geometry { Point, ramp }
import ./suitor { gentle_reach }
import ./valley

// Its `tension` is from 0 to 1.
pub data Thread { front: Point, lead: Point, tension: F64 }

// He can go a little faster than a creep without frightening her, but the couple can't without a
// tiff. So his thread turns red at about 168 units, and theirs at about 145.
pub fn Thread.new(front: Point, lead: Point, is_couple: Bool) -> Thread {
  pull = front.distance_to(valley.floor.nearest(lead))
  slack = gentle_reach - (if is_couple { 43.0 } else { 20.0 })
  Thread { front, lead, tension: ramp(pull, slack, slack + 60.0) }
}

pub fn Thread.is_red(self) -> Bool { @tension > 0.7 }

// Plays any film, for as long as the couple's thread stays white. They never have a tiff.
pub fn warns_of_every_tiff(seed: Int, leads: [Point?]) -> ProofOnly<Bool> {
  claim result

  var film = Courtship(seed)
  for lead in leads {
    invariant not film.is_sulking() and not film.marriage.is_warned

    if film.has_touched() and film.is_thread_red(lead) { break }
    film.pass_year(lead)
    if film.is_sulking() { return proof_only(false) }
  }

  proof_only(true)
}
