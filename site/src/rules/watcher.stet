// Follows the snout that the player leads, and writes what it does in the chronicle.
import ./beloved { Overture }
import ./chronicle { Chronicle, Event, Who }
import ./geometry { Point, point }
import ./gestures { Journey, Pause, Swing, linger_years }
import ./history { History }

pub type Watcher {
  who: Who,
  pub readonly pause: Pause,
  sideways: Swing,
  lengthways: Swing,
  journey: Journey,
}

pub fn Watcher.new(who: Who, place: Point) -> Watcher {
  Watcher {
    who,
    pause: Pause(),
    sideways: Swing(place.x),
    lengthways: Swing(place.y),
    journey: Journey(who, place),
  }
}

pub spec fn Watcher.fits(self, past: History, who: Who, year: Int) -> Bool {
  @who == who and @pause.fits(past, who, year) and @journey.fits(past, who)
}

// Returns a linger or a sway in the year that it becomes one.
pub fn Watcher.watch(
  edit self,
  year: Int,
  place: Point,
  speed: F64,
  her: Point,
  edit chronicle: Chronicle,
) -> Overture? {
  claim every past: History {
    if (old self).fits(past, @who, year - 1)
        and past.was_at(@who, year, place)
        and past.bears_out(old chronicle) {
      @fits(past, @who, year) and past.bears_out(chronicle)
    }
  }

  if @journey.watch(year, place, speed, her) is some(event) { chronicle.record(event) }
  if @pause.watch(year, @who, place, speed) is some(event) { chronicle.record(event) }
  if @sway(place) is some(reach) {
    chronicle.record(Event { year, who: @who, place, deed: :swayed(reach) })
    return Overture { gesture: :sway, reach }
  }

  if @pause.years == linger_years { Overture { gesture: :linger } } else { none }
}

// A sway along a diagonal counts once, so either axis starts both afresh.
fn Watcher.sway(edit self, place: Point) -> Point? {
  reach = point(@sideways.watch(place.x) else 0.0, @lengthways.watch(place.y) else 0.0)
  if reach == Point {} { return none }
  @sideways = Swing(place.x)
  @lengthways = Swing(place.y)
  reach
}

// Records whatever was still going on.
pub fn Watcher.finish(edit self, edit chronicle: Chronicle) {
  if @journey.finish() is some(event) { chronicle.record(event) }
  if @pause.finish(@who) is some(event) { chronicle.record(event) }
}
