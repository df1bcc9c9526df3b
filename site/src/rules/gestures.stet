// Watchers that are shown a snout once a year, and say what it has been doing.
import ./chronicle { Deed, Event, Who }
import ./geometry { Point }
import ./history { History }

pub type Gesture = linger | sway | nudge

// Keeping still for this long is a hesitation.
pub const linger_years = 150
const still_speed = 0.07

// Watches for hesitations.
pub type Pause { since: Int = 0, pub readonly years: Int = 0, place: Point = Point {} }

pub fn Pause.new() -> Pause { Pause {} }
pub fn Pause.is_lingering(self) -> Bool { @years >= linger_years }

// What it has seen up to this year is what really happened.
pub spec fn Pause.fits(self, past: History, who: Who, year: Int) -> Bool {
  @years == 0
    or (@years > 0
      and @since + @years == year + 1
      and past.was_at(who, @since + min(@years, linger_years) - 1, @place))
}

// Returns a hesitation in the year that it ends.
pub fn Pause.watch(edit self, year: Int, who: Who, place: Point, speed: F64) -> Event? {
  claim every past: History {
    if (old self).fits(past, who, year - 1) and past.was_at(who, year, place) {
      @fits(past, who, year) and if result is some(event) { past.shows(event) }
    }
  }

  if speed > still_speed { return @finish(who) }
  if @years == 0 { @since = year }
  if not @is_lingering() { @place = place }
  @years += 1
  none
}

pub fn Pause.finish(edit self, who: Who) -> Event? {
  claim (result is not none) == old @is_lingering()
  claim every past: History {
    if result is some(event) and past.was_at(who, @since + linger_years - 1, @place) {
      past.shows(event)
    }
  }

  years = replace(edit @years, 0)
  if years < linger_years { return none }
  Event { year: @since, who, place: @place, deed: :hesitated(years) }
}

const turns_in_a_sway = 3
const slowest_swing_years = 190
const smallest_swing = 4.0

// Watches one coordinate of a snout for swaying. With one for each axis, a zigzag counts too.
pub type Swing {
  direction: F64 = 0.0,
  farthest: F64,
  last_turn: F64,
  years_since_turn: Int = 0,
  turns: Int = 0,
}

pub fn Swing.new(position: F64) -> Swing { Swing { farthest: position, last_turn: position } }

// Returns the length of the last swing, in the year that a sway is complete.
pub fn Swing.watch(edit self, position: F64) -> F64? {
  @years_since_turn += 1
  if @years_since_turn > slowest_swing_years { @turns = 0 }
  if (position - @farthest) * @direction > 0.0 { @farthest = position }
  if (position - @farthest).abs() < smallest_swing { return none }

  // Setting off for the first time isn't a turn.
  if @direction != 0.0 { @turns += 1 }
  length = (@farthest - @last_turn).abs()
  @direction = (position - @farthest).sign()
  @last_turn = replace(edit @farthest, position)
  @years_since_turn = 0
  if @turns < turns_in_a_sway { return none }
  @turns = 0
  length
}

const stride = 10.0
const strides_in_a_journey = 2

// Cuts a snout's travels into journeys. One ends when the snout stops, or when it changes from
// nearing the other glacier to not nearing it, or back.
pub type Journey { who: Who, since: Int = 0, path: List<Point>, is_nearing: Bool = false }
  where path.size >= 1

pub fn Journey.new(who: Who, place: Point) -> Journey { Journey { who, path: [place] } }

fn Journey.end(self) -> Point { @path[@path.size - 1] }

pub spec fn Journey.fits(self, past: History, who: Who) -> Bool {
  @who == who and past.shows_path(who, @since, @path)
}

spec fn is_along(deed: Deed, way: [Point]) -> Bool {
  deed is :approached(path) | :wandered(path) | :flowed_together(path) and identical(path[..], way)
}

// Returns a journey in the year that it ends.
pub fn Journey.watch(edit self, year: Int, place: Point, speed: F64, other: Point) -> Event? {
  claim @who == old @who

  // No ground is left out. It keeps up with the snout, and only forgets where it set off once it
  // has reported the way from there.
  claim identical(@end(), place) or @end().distance_to(place) < 10.0
  claim if result is some(event) {
    is_along(event.deed, old @path) and identical(@path[0], old @end())
  } else {
    identical(@path[0], old @path[0])
  }

  claim every past: History {
    if (old self).fits(past, @who) and past.was_at(@who, year, place) {
      @fits(past, @who) and if result is some(event) { past.shows(event) }
    }
  }

  if @end().distance_to(place) < stride {
    has_arrived = speed < still_speed / 4.0 and @path.size > strides_in_a_journey
    return if has_arrived { @finish() } else { none }
  }

  // One stride isn't a journey, so the first two are judged together. That way a zigzag adds up,
  // and a step there and back doesn't.
  is_under_way = @path.size > strides_in_a_journey
  from = if is_under_way { @end() } else { @path[0] }
  if from.distance_to(place) < stride {
    @path = [from]
    return none
  }

  is_nearing = @who != :both and from.direction_to(place).dot(from.direction_to(other)) > 0.35
  ended = if is_under_way and is_nearing != @is_nearing { @finish() } else { none }
  if @path.size == 1 { @since = year }
  @is_nearing = is_nearing
  @path.push(place)
  ended
}

pub fn Journey.finish(edit self) -> Event? {
  claim every past: History {
    if (old self).fits(past, @who) {
      @fits(past, @who) and if result is some(event) { past.shows(event) }
    }
  }

  path = copy @path
  @path = [@end()]
  if path.size <= strides_in_a_journey { return none }
  Event { year: @since, who: @who, place: path[0], deed: @deed(path) }
}

fn Journey.deed(self, path: List<Point>) -> Deed {
  if @who == :both { return :flowed_together(path) }
  if @is_nearing { :approached(path) } else { :wandered(path) }
}
