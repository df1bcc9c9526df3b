// Watchers that are shown a snout once a year, and say what it has been doing.
import ./chronicle { Deed, Event, Who }
import ./geometry { Point }
import ./history { History }
import ./valley

pub type Gesture = linger | sway | nudge

// Keeping still for this long is a hesitation.
pub const linger_years = 150
pub const still_speed = 0.07

// Watches for hesitations.
pub type Pause { since: Int = 0, pub readonly years: Int = 0, place: Point = Point {} }

pub fn Pause.new() -> Pause { Pause {} }
pub fn Pause.is_lingering(self) -> Bool { @years >= linger_years }

// What it has seen up to this year is what really happened.
pub spec fn Pause.fits(self, past: History, who: Who, year: Int) -> Bool {
  @years == 0
    or (@years > 0
      and @since + @years == year + 1
      and past.was_at(who, @since + min(@years, linger_years) - 1, @place))
}

// Returns a hesitation in the year that it ends.
pub fn Pause.watch(edit self, year: Int, who: Who, place: Point, speed: F64) -> Event? {
  claim every past: History {
    if (old self).fits(past, who, year - 1) and past.was_at(who, year, place) {
      @fits(past, who, year) and if result is some(event) { past.shows(event) }
    }
  }

  if speed > still_speed { return @finish(who) }
  if @years == 0 { @since = year }
  if not @is_lingering() { @place = place }
  @years += 1
  none
}

pub fn Pause.finish(edit self, who: Who) -> Event? {
  claim (result is not none) == old @is_lingering()
  claim every past: History {
    if result is some(event) and past.was_at(who, @since + linger_years - 1, @place) {
      past.shows(event)
    }
  }

  years = replace(edit @years, 0)
  if years < linger_years { return none }
  Event { year: @since, who, place: @place, deed: :hesitated(years) }
}

// Adds up, along one axis, just those of a snout's steps that the player leads.
pub type Leash {
  position: F64,
  lead: F64? = none,
  // This is how far ahead of the snout the lead was when it last moved.
  pull: F64 = 0.0,
  last_step: F64 = 0.0,
  pub readonly progress: F64 = 0.0,
}

pub fn Leash.new(position: F64) -> Leash { Leash { position } }

// It has been shown no lead but this one, so it has only been pulled one way.
pub spec fn Leash.knows_only(self, lead: F64) -> Bool {
  (@lead == lead or (@lead is none and @pull == 0.0))
    and (@last_step == 0.0 or agree(@last_step, @pull))
    and 0.0 <= @position <= valley.width
    and is_modest(@progress)
}

// Beyond this size a step is lost in the rounding, so a sum of steps is never infinite.
spec fn is_modest(progress: F64) -> Bool { -1e30 <= progress <= 1e30 }

pub fn Leash.watch(edit self, position: F64, lead: F64?) {
  claim every still: F64 {
    if (old self).knows_only(still)
        and (lead else still) == still
        and 0.0 <= position <= valley.width {
      @knows_only(still)
        and (if old @pull > 0.0 { @pull > 0.0 })
        and (if old @pull < 0.0 { @pull < 0.0 })
        and (@pull < 0.0 or @progress >= old @progress)
        and (@pull > 0.0 or @progress <= old @progress)
    }
  }

  from = replace(edit @position, position)
  step = position - from
  if lead is some(goal) and lead != @lead {
    @lead = goal
    @pull = goal - from
  }

  // If he's pushed past a lead that keeps still, his way back to it is none of the player's doing.
  is_following = lead is some(goal) and agree(step, goal - from) and agree(step, @pull)

  // His weight carries a led step on for a while, after the lead has turned.
  is_coasting = agree(step, @last_step) and step.abs() < @last_step.abs()
  @last_step = if is_following or is_coasting { step } else { 0.0 }
  @progress += @last_step
}

fn agree(one: F64, other: F64) -> Bool {
  (one > 0.0 and other > 0.0) or (one < 0.0 and other < 0.0)
}

const turns_in_a_sway = 3
const slowest_swing_years = 190
const smallest_swing = 4.0

// Watches the progress along one leash for swaying. With one for each axis, a zigzag counts too.
pub type Swing {
  direction: F64 = 0.0,
  farthest: F64,
  last_turn: F64,
  years_since_turn: Int = 0,
  turns: Int = 0,
}

pub fn Swing.new(position: F64) -> Swing { Swing { farthest: position, last_turn: position } }

// It has seen no step against the leash's pull.
pub spec fn Swing.is_one_way(self, leash: Leash) -> Bool {
  @turns == 0
    and is_modest(@farthest)
    and (@direction == 0.0
      or (@direction == 1.0 and leash.pull > 0.0)
      or (@direction == -1.0 and leash.pull < 0.0))
    and (leash.pull < 0.0 or @farthest <= leash.progress)
    and (leash.pull > 0.0 or @farthest >= leash.progress)
}

// Returns the length of the last swing, in the year that a sway is complete. A lunge may yet be a
// rush, so a turn into one isn't counted until it has been called off.
pub fn Swing.watch(edit self, position: F64, is_lunging: Bool = false) -> F64? {
  claim every leash: Leash {
    if (old self).is_one_way(leash)
        and identical(position, leash.progress)
        and is_modest(position) {
      result is none and @is_one_way(leash)
    }
  }

  @years_since_turn += 1
  if @years_since_turn > slowest_swing_years { @turns = 0 }
  if (position - @farthest) * @direction > 0.0 { @farthest = position }
  if is_lunging or (position - @farthest).abs() < smallest_swing { return none }

  // Setting off for the first time isn't a turn.
  if @direction != 0.0 { @turns += 1 }
  length = (@farthest - @last_turn).abs()
  @direction = (position - @farthest).sign()
  @last_turn = replace(edit @farthest, position)
  @years_since_turn = 0
  if @turns < turns_in_a_sway { return none }
  @turns = 0
  length
}

const stride = 10.0
const strides_in_a_journey = 2

// Cuts a snout's travels into journeys. One ends when the snout stops, or when it changes from
// nearing the other glacier to not nearing it, or back.
pub type Journey { who: Who, since: Int = 0, path: List<Point>, is_nearing: Bool = false }
  where path.size >= 1

pub fn Journey.new(who: Who, place: Point) -> Journey { Journey { who, path: [place] } }

fn Journey.end(self) -> Point { @path[@path.size - 1] }

pub spec fn Journey.fits(self, past: History, who: Who) -> Bool {
  @who == who and past.shows_path(who, @since, @path)
}

spec fn is_along(deed: Deed, way: [Point]) -> Bool {
  deed is :approached(path) | :wandered(path) | :flowed_together(path) and identical(path[..], way)
}

// Returns a journey in the year that it ends.
pub fn Journey.watch(edit self, year: Int, place: Point, speed: F64, other: Point) -> Event? {
  claim @who == old @who

  // No ground is left out. It keeps up with the snout, and only forgets where it set off once it
  // has reported the way from there.
  claim identical(@end(), place) or @end().distance_to(place) < 10.0
  claim if result is some(event) {
    is_along(event.deed, old @path) and identical(@path[0], old @end())
  } else {
    identical(@path[0], old @path[0])
  }

  claim every past: History {
    if (old self).fits(past, @who) and past.was_at(@who, year, place) {
      @fits(past, @who) and if result is some(event) { past.shows(event) }
    }
  }

  if @end().distance_to(place) < stride {
    has_arrived = speed < still_speed / 4.0 and @path.size > strides_in_a_journey
    return if has_arrived { @finish() } else { none }
  }

  // One stride isn't a journey, so the first two are judged together. That way a zigzag adds up,
  // and a step there and back doesn't.
  is_under_way = @path.size > strides_in_a_journey
  from = if is_under_way { @end() } else { @path[0] }
  if from.distance_to(place) < stride {
    @path = [from]
    return none
  }

  is_nearing = @who != :both and from.direction_to(place).dot(from.direction_to(other)) > 0.35
  ended = if is_under_way and is_nearing != @is_nearing { @finish() } else { none }
  @is_nearing = is_nearing
  @path.push(place)

  // It's dated by the stride that makes it a journey, which may come long after the first.
  if @path.size == strides_in_a_journey + 1 { @since = year }
  ended
}

pub fn Journey.finish(edit self) -> Event? {
  claim every past: History {
    if (old self).fits(past, @who) {
      @fits(past, @who) and if result is some(event) { past.shows(event) }
    }
  }

  path = copy @path
  @path = [@end()]
  if path.size <= strides_in_a_journey { return none }
  Event { year: @since, who: @who, place: path[0], deed: @deed(path) }
}

fn Journey.deed(self, path: List<Point>) -> Deed {
  if @who == :both { return :flowed_together(path) }
  if @is_nearing { :approached(path) } else { :wandered(path) }
}
