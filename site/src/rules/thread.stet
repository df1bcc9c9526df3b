// The thread by which he's led. It hangs slack while he creeps, and turns red as a warning.
import ./courtship { Courtship }
import ./geometry { Point, ramp }
import ./valley

// Its `tension` is from 0 to 1.
pub data Thread { front: Point, lead: Point, tension: F64 }

// The longest pull, in whole units, that leaves the thread white. Hurrying begins at 150 units,
// which is `suitor.gentle_reach`. He can go a little beyond that without frightening her, but the
// couple can't without a tiff.
table longest_white_pull(is_couple: Bool) -> F64 {
  false => 168.0
  true  => 145.0
}

// The thread goes from slack to taut over 60 units of pull. It stays white for the first 38 of
// them, and just after that its tension passes `red_tension`.
const tightening = 60.0
const white_tightening = 38.0
const red_tension = 0.7

expect ramp(white_tightening, 0.0, tightening)
  < red_tension
  < ramp(white_tightening + 1.0, 0.0, tightening)

pub fn Thread.new(front: Point, lead: Point, is_couple: Bool) -> Thread {
  pull = front.distance_to(valley.floor.nearest(lead))
  slack = longest_white_pull(is_couple) - white_tightening
  Thread { front, lead, tension: ramp(pull, slack, slack + tightening) }
}

pub fn Thread.is_red(self) -> Bool { @tension > red_tension }

// Plays any film, for as long as the couple's thread stays white. They never have a tiff.
pub fn warns_of_every_tiff(seed: Int, leads: [Point?]) -> ProofOnly<Bool> {
  claim result

  var film = Courtship(seed)
  for lead in leads {
    invariant not film.is_sulking() and not film.marriage.is_warned

    if film.has_touched() and film.is_thread_red(lead) { break }
    film.pass_year(lead)
    if film.is_sulking() { return proof_only(false) }
  }

  proof_only(true)
}
