// Follows the snout that the player leads, and writes what it does in the chronicle.
import ./beloved { Overture }
import ./chronicle { Chronicle, Event, Who }
import ./geometry { Point, point }
import ./gestures { Journey, Leash, Pause, Swing, linger_years }
import ./history { History }
import ./valley { frame }

// What the player has to do with a year's movement. A lunge becomes a rush if it's kept up, and
// then he recoils. A couple who are sulking take no lead.
pub type Urge = following(lead: Point?) | lunging(lead: Point?) | recoiling | sulking

fn Urge.lead(self) -> Point? {
  if self is :following(lead) | :lunging(lead) { lead } else { none }
}

pub type Watcher {
  who: Who,
  pub readonly pause: Pause,
  across: Leash,
  along: Leash,
  sideways: Swing,
  lengthways: Swing,
  journey: Journey,
}

pub fn Watcher.new(who: Who, place: Point) -> Watcher {
  Watcher {
    who,
    pause: Pause(),
    across: Leash(place.x),
    along: Leash(place.y),
    sideways: Swing(0.0),
    lengthways: Swing(0.0),
    journey: Journey(who, place),
  }
}

pub spec fn Watcher.fits(self, past: History, who: Who, year: Int) -> Bool {
  @who == who and @pause.fits(past, who, year) and @journey.fits(past, who)
}

// Returns a linger or a sway in the year that it becomes one.
pub fn Watcher.watch(
  edit self,
  year: Int,
  place: Point,
  speed: F64,
  urge: Urge,
  her: Point,
  edit chronicle: Chronicle,
) -> Overture? {
  claim chronicle.grantings() == old chronicle.grantings()
  claim every past: History {
    if (old self).fits(past, @who, year - 1)
        and past.was_at(@who, year, place)
        and past.bears_out(old chronicle) {
      @fits(past, @who, year) and past.bears_out(chronicle)
    }
  }

  if @journey.watch(year, place, speed, her) is some(event) { chronicle.record(event) }

  // Standing in a tiff is no hesitation.
  pause = if urge == :sulking {
    @pause.finish(@who)
  } else {
    @pause.watch(year, @who, place, speed)
  }

  if pause is some(event) { chronicle.record(event) }
  if @sway(place, urge) is some(reach) {
    chronicle.record(Event { year, who: @who, place, deed: :swayed(reach) })
    return Overture { gesture: :sway, reach }
  }

  if @pause.years == linger_years { Overture { gesture: :linger } } else { none }
}

fn Watcher.sway(edit self, place: Point, urge: Urge) -> Point? {
  @across.watch(place.x, urge.lead()?.x)
  @along.watch(place.y, urge.lead()?.y)
  if urge is :recoiling | :sulking {
    @forget_swings()
    return none
  }

  is_lunging = urge is :lunging(_)
  reach = point(
    @sideways.watch(@across.progress, is_lunging) else 0.0,
    @lengthways.watch(@along.progress, is_lunging) else 0.0,
  )

  if reach == Point {} { return none }

  // A sway along a diagonal counts once, so either axis starts both afresh.
  @forget_swings()
  reach
}

fn Watcher.forget_swings(edit self) {
  @sideways = Swing(@across.progress)
  @lengthways = Swing(@along.progress)
}

// Records whatever was still going on.
pub fn Watcher.finish(edit self, edit chronicle: Chronicle) {
  if @journey.finish() is some(event) { chronicle.record(event) }
  if @pause.finish(@who) is some(event) { chronicle.record(event) }
}

// However he's thrown about, a lead that keeps still or is taken away never makes a sway.
pub fn is_never_swayed(start: Point, lead: Point, years: [(Point, Urge)]) -> ProofOnly<Bool> {
  proved require frame.has(start) and not lead.x.is_nan() and not lead.y.is_nan()
  proved require every (place, urge) in years {
    frame.has(place) and (urge.lead() else lead) == lead
  }

  claim result

  var watcher = Watcher(:he, start)
  for (place, urge) in years {
    invariant watcher.across.knows_only(lead.x) and watcher.sideways.is_one_way(watcher.across)
    invariant watcher.along.knows_only(lead.y) and watcher.lengthways.is_one_way(watcher.along)

    if watcher.sway(place, urge) is not none { return proof_only(false) }
  }

  proof_only(true)
}
