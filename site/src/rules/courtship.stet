// The whole film, a year at a time. It depends only on the seed and on where he's led. A year is
// spent wooing, married or thawing, and `pass_year` has the claims that hold for all three.
part wooing, last_step, married_years, year_proof

import ./beloved { Beloved }
import ./chronicle { Chronicle, Deed, Event, Who }
import ./contact
import ./couple
import ./drape
import ./geometry { Point }
import ./gestures { Gesture }
import ./glacier { has_moved_with_weight }
import ./history { History }
import ./marriage { Marriage, News }
import ./stones { Stone }
import ./suitor { Suitor }
import ./thread { Thread }
import ./watcher { Urge, Watcher }

pub const ice_age_years = 10_000
pub const thawing_years = 1_100
pub const last_year = ice_age_years + thawing_years
const thawing_speed = 1.05

// A turn in the story, on which the title cards and the piano remark.
pub type Beat =
  | looked_up
  | made(Gesture)
  | answered(Gesture)
  | bumped
  | rushed
  | returned
  | relented
  | touched
  | shared(Gesture)
  | married(News)

pub data Cue { year: Int, beat: Beat }

pub type Courtship {
  pub readonly seed: Int,
  pub readonly year: Int = 0,
  pub readonly he: Suitor,
  pub readonly she: Beloved,
  pub readonly marriage: Marriage,
  pub readonly boulders: List<Stone>,
  pub readonly chronicle: Chronicle,
  pub readonly cues: List<Cue> = [],
  watcher: Watcher,
}
  claim @he.ice.side == :his and @she.ice.side == :hers
  claim every boulder in @boulders { 17.0 <= boulder.radius <= 22.0 }

pub fn Courtship.new(seed: Int) -> Courtship {
  claim result.year == 0 and result.chronicle.events.is_empty()
  claim every past: History {
    if past.has_still(0, result.he.ice, result.she.ice) { result.fits(past) }
  }

  he = Suitor()
  watcher = Watcher(:he, he.ice.snout())
  boulders = stones.scatter_boulders(seed)
  she = Beloved(seed)
  marriage = Marriage(she.temperament.nature.favorite)
  Courtship { seed, he, she, marriage, boulders, chronicle: Chronicle(), watcher }
}

// The thaw hasn't begun, so the player still leads, whether or not they have touched.
pub fn Courtship.is_ice_age(self) -> Bool { @year < ice_age_years }

pub fn Courtship.has_touched(self) -> Bool { @chronicle.first_touch() is not none }
pub fn Courtship.is_lingering(self) -> Bool { @watcher.pause.is_lingering() }
pub fn Courtship.is_sulking(self) -> Bool { @marriage.mood == :sulking }
pub fn Courtship.is_over(self) -> Bool { @year >= last_year }

// The point that follows the lead.
pub fn Courtship.front(self) -> Point {
  if @has_touched() { couple.center(@he.ice, @she.ice) } else { @he.ice.snout() }
}

pub fn Courtship.thread(self, lead: Point) -> Thread { Thread(@front(), lead, @has_touched()) }

pub fn Courtship.is_thread_red(self, lead: Point?) -> Bool {
  lead is some(place) and @thread(place).is_red()
}

// All that's recorded, or is waiting to be, really happened. history.stet says what that means.
pub spec fn Courtship.fits(self, past: History) -> Bool {
  past.has_still(@year, @he.ice, @she.ice)
    and past.bears_out(@chronicle)
    and if @is_ice_age() {
      @fits_as_of(past, if @has_touched() { :both } else { :he }, @year)
    }
}

// With no lead, he stays where he is.
pub fn Courtship.pass_year(edit self, lead: Point?) {
  claim if not old @is_over() { has_moved_with_weight(old @he.ice, @he.ice) }
  claim if not old @is_over() { has_moved_with_weight(old @she.ice, @she.ice) }

  claim @year == if old @is_over() { old @year } else { old @year + 1 }

  // A year only adds to the chronicle. The thaw adds nothing, so the land can be carved before it.
  claim @chronicle.continues(old @chronicle)
  claim if not old @is_ice_age() { identical(@chronicle, old @chronicle) }

  // What it adds is true.
  claim every past: History {
    if (old self).fits(past) and past.has_still(@year, @he.ice, @she.ice) { @fits(past) }
  }

  // The first touch is recorded in the year and at the place that their ice first meets, for good.
  spec earlier = old @chronicle.first_touch()
  claim if earlier is not none { identical(@chronicle.first_touch(), earlier) }
  claim if earlier is none and old @is_ice_age() {
    identical(@chronicle.first_touch()?.place, contact.find(@he.ice, @she.ice))
  }

  claim if earlier is none and @chronicle.first_touch() is some(touch) { touch.year == @year }
  claim if old @is_ice_age() and not @has_touched() { contact.are_apart(@he.ice, @she.ice) }

  claim gardens_follow_wishes(old self, self)

  if @is_over() { return }
  @year += 1
  if @year > ice_age_years {
    @withdraw()
  } else if @chronicle.first_touch() is some(touch) {
    @flow_together(@year - touch.year, lead)
  } else {
    @woo(lead)
  }

  if @year == ice_age_years { @finish_deeds() }
}

fn Courtship.cue(edit self, beat: Beat) { @cues.push(Cue { year: @year, beat }) }

fn Courtship.finish_deeds(edit self) {
  claim moves_nothing(old self, self) and adds_no_touch(old self, self)
  claim plants_nothing(old self, self) and identical(@marriage, old @marriage)
  claim @she.mood is :aloof | :attentive
  claim every past: History {
    every who: Who {
      if (old self).fits_as_of(past, who, @year) and past.has_still(@year, @he.ice, @she.ice) {
        past.bears_out(@chronicle) and @she.fits(past, @year)
      }
    }
  }

  @watcher.finish(edit @chronicle)
  @she.finish(@year, edit @chronicle)
}

fn Courtship.withdraw(edit self) {
  his_way = drape.homeward(@he.ice, thawing_speed)
  her_way = drape.homeward(@she.ice, thawing_speed)
  drape.creep(edit @he.ice, his_way)
  drape.creep(edit @she.ice, her_way)
}
