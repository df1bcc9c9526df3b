// The glacier across the valley, and how she makes up her mind.
import math { tau }
import ./braking
import ./chronicle { Chronicle, Deed, Event }
import ./drape
import ./geometry { Area, Point, mix, point }
import ./gestures { Gesture, Journey, still_speed }
import ./glacier { Glacier }
import ./history { History }
import ./stones { Stone }
import ./temperament { Temperament }
import ./valley

pub const retreat_years = 600
const short_linger_years = 140
const briefest_deed_years = 40
const walking_speed = 0.42

// Until she's willing, she keeps this far to the east of him.
const personal_space = 185.0
const ground = Area { left: 330.0, top: 395.0, right: 1150.0, bottom: 620.0 }

// A gesture of his. For a sway, `reach` is the length and direction of a swing.
pub data Overture { gesture: Gesture, reach: Point = Point {} }

pub type Mood =
  | aloof
  | attentive
  | considering(Overture)
  | answering(Overture)
  | retreating(from: Point)

pub type Beloved {
  pub readonly temperament: Temperament,
  pub ice: Glacier,
  pub readonly mood: Mood = :aloof,
  pub readonly mood_since: Int = 0,
  pub readonly gifts: List<Stone> = [],
  has_looked_up: Bool = false,
  fondness: Int = 0,
  unanswered: List<Overture> = [],
  last_answer: Gesture? = none,
  // This is where she means to stand.
  spot: Point,
  journey: Journey,
  // While she's retreating, this is where her snout has been at the end of each year.
  trail: List<Point> = [],
}

pub fn Beloved.new(seed: Int) -> Beloved {
  ice = drape.at_home(:hers)
  Beloved {
    temperament: Temperament(seed),
    spot: ice.snout(),
    journey: Journey(:she, ice.snout()),
    ice,
  }
}

// How near she is to being willing, from 0 to 1.
pub fn Beloved.warmth(self) -> F64 { min(1.0, F64(@fondness) / F64(@temperament.reserve)) }
pub fn Beloved.is_willing(self) -> Bool { @fondness >= @temperament.reserve }

// Whatever she's in the middle of, as of this year, really happened.
pub spec fn Beloved.fits(self, past: History, year: Int) -> Bool {
  @journey.fits(past, :she) and match @mood {
    :retreating(from) => @mood_since <= year + 1
      and past.was_at_in(:she, @mood_since, from)
      and past.was_along(:she, @mood_since, year, @trail)
      and identical(@trail.last() else from, @ice.snout())
    :answering(_) => year - @mood_since < 200
    else => true
  }
}

// A step in which she doesn't move writes nothing untrue.
spec fn keeps_true(
  before: Beloved,
  written: Chronicle,
  after: Beloved,
  rewritten: Chronicle,
  year: Int,
) -> Bool {
  identical(after.ice, before.ice) and every past: History {
    if (before.fits(past, year - 1) or before.fits(past, year))
        and past.was_at_in(:she, year, before.ice.snout())
        and past.bears_out(written) {
      after.fits(past, year) and past.bears_out(rewritten)
    }
  }
}

// She answers in her own time. If he repeats a gesture that's still waiting, one answer does for
// both.
pub fn Beloved.notice(edit self, overture: Overture) {
  if not @unanswered.any(other => other.gesture == overture.gesture) { @unanswered.push(overture) }
}

pub fn Beloved.take_fright(edit self, year: Int, edit chronicle: Chronicle) {
  claim keeps_true(old self, old chronicle, self, chronicle, year)

  if @mood is :considering(overture) { @notice(overture) }
  @finish(year, edit chronicle)
  @fondness = max(0, min(@fondness, @temperament.reserve) - 3)
  @spot = @spot.mix(valley.doorstep(:hers), 0.6)
  @trail = []
  @become(year, :retreating(@ice.snout()))
}

// Records whatever she was in the middle of.
pub fn Beloved.finish(edit self, year: Int, edit chronicle: Chronicle) {
  claim keeps_true(old self, old chronicle, self, chronicle, year)

  if @journey.finish() is some(event) { chronicle.record(event) }
  @record_mood(year, edit chronicle)
  @journey = Journey(:she, @ice.snout())
  @become(year, if @has_looked_up { :attentive } else { :aloof })
}

pub fn Beloved.pass_year(edit self, year: Int, his: Glacier, edit chronicle: Chronicle) {
  claim every past: History {
    if (old self).fits(past, year - 1)
        and past.bears_out(old chronicle)
        and past.was_at(:she, year - 1, old @ice.snout())
        and past.was_at(:she, year, @ice.snout()) {
      @fits(past, year) and past.bears_out(chronicle)
    }
  }

  him = his.snout()
  @think(year, him, edit chronicle)

  // She goes to meet a step of his. Whatever else she does, she stops short of him.
  is_meeting = @is_willing() and his.velocity.dot(him.direction_to(@ice.snout())) > still_speed
  @choose_spot(him, is_meeting)
  braking.creep_near(his, edit @ice, @wanted_velocity(year), may_touch: is_meeting)
  if @mood is :retreating(_) {
    @trail.push(@ice.snout())
  } else if @journey.watch(year, @ice.snout(), @ice.velocity.length(), him) is some(event) {
    chronicle.record(event)
  }
}

fn Beloved.become(edit self, year: Int, mood: Mood) {
  @mood = mood
  @mood_since = year
}

fn Beloved.think(edit self, year: Int, him: Point, edit chronicle: Chronicle) {
  claim keeps_true(old self, old chronicle, self, chronicle, year)

  years = year - @mood_since
  match copy @mood {
    // She waits for a round number, so that the title card can be exact.
    :aloof => if year >= @temperament.nature.notice_year and year % 100 == 0 {
      @has_looked_up = true
      @become(year, :attentive)
    }
    :attentive => if not @unanswered.is_empty() and valley.floor.has(@ice.snout()) {
      overture = @unanswered.remove(0)
      @become(year, :considering(overture))
    }
    :considering(overture) => if years >= @temperament.deliberation {
      @become(year, :answering(overture))
      if overture.gesture == :nudge { chronicle.record(@give(year, him)) }
    }
    :answering(overture) => if years >= answer_years(overture.gesture) {
      @record_mood(year, edit chronicle)
      @grow_fonder(overture.gesture, him)
      @become(year, :attentive)
    }
    :retreating(_) => if years >= retreat_years { @finish(year, edit chronicle) }
  }
}

table answer_years(gesture: Gesture) -> Int {
  :linger => short_linger_years
  :sway   => 200
  :nudge  => 180
}

// Sets a gift rolling. It will arrive whatever happens next, so it's recorded at once.
fn Beloved.give(edit self, year: Int, him: Point) -> Event {
  claim result.deed is :gave(to) and to.x < valley.middle

  gift = stones.gift(year, @ice.snout(), him, @gifts.size)
  @gifts.push(gift)
  Event { year, who: :she, place: @ice.snout(), deed: :gave(gift.to) }
}

// Records as much of a linger, a sway or a retreat as she has really performed.
fn Beloved.record_mood(self, year: Int, edit chronicle: Chronicle) {
  claim every past: History {
    if (@fits(past, year - 1) or @fits(past, year))
        and past.was_at_in(:she, year, @ice.snout())
        and past.bears_out(old chronicle) {
      past.bears_out(chronicle)
    }
  }

  (here, years) = (@ice.snout(), year - @mood_since)
  (place, deed) = match @mood {
    :retreating(from) => (from, Deed.retreated([from] + @trail, years))
    :answering(his) if his.gesture == :linger => (here, Deed.hesitated(years))
    :answering(his) if his.gesture == :sway => (here, Deed.swayed(small_swing(his.reach)))
    else => return
  }

  if years >= briefest_deed_years {
    chronicle.record(Event { year: @mood_since, who: :she, place, deed })
  }
}

fn small_swing(reach: Point) -> Point {
  Point {}.direction_to(reach) * min(reach.length() * 0.6, 15.0)
}

// After each answer she comes a little closer.
fn Beloved.grow_fonder(edit self, gesture: Gesture, him: Point) {
  @fondness += @temperament.delight(gesture, @last_answer)
  @last_answer = gesture
  ideal = point(min(@spot.x, him.x + mix(420.0, personal_space, @warmth())), him.y)
  @spot += @spot.direction_to(ideal) * min(@spot.distance_to(ideal), 55.0)
}

// When she's willing she comes to his side, or waits where she is if he has come nearer than that.
// She only keeps on toward where he was for as long as she's meeting him.
fn Beloved.choose_spot(edit self, him: Point, is_meeting: Bool) {
  if not @is_willing() {
    @spot.x = max(@spot.x, him.x + personal_space)
  } else {
    @spot = point(min(if is_meeting { @spot.x } else { @ice.snout().x }, him.x + 145.0), him.y)
  }

  @spot = ground.nearest(@spot)
}

fn Beloved.wanted_velocity(self, year: Int) -> Point {
  years = F64(year - @mood_since)
  match @mood {
    :retreating(_) => drape.homeward(@ice, mix(1.2, 0.3, years / F64(retreat_years)))
    :answering(overture) => match overture.gesture {
      :linger => Point {}
      :sway => small_swing(overture.reach) * (tau / 200.0 * (years * tau / 100.0).cos())
      :nudge => point(-0.4, 0.0) * (min(years, 100.0) * tau / 100.0).sin()
    }
    :aloof | :attentive | :considering(_) => @ice.heading_for(@spot, walking_speed)
  }
}
