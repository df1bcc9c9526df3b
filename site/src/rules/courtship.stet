// The whole film, a year at a time. It depends only on the seed and on where he's led.
import ./beloved { Beloved, Mood, Overture }
import ./braking
import ./chronicle { Chronicle, Deed, Event, Who }
import ./contact
import ./couple
import ./drape
import ./geometry { Point }
import ./gestures { Gesture }
import ./glacier { has_moved_with_weight }
import ./history { History }
import ./marriage { Doings, Marriage, News }
import ./stones { Stone }
import ./suitor { Suitor }
import ./thread { Thread }
import ./watcher { Urge, Watcher }
import ./wishes { Wish }

pub const courting_years = 10_000
pub const thawing_years = 1_100
pub const last_year = courting_years + thawing_years
const thawing_speed = 1.05

// Two who are this near when time is running out, and haven't touched, draw back. Otherwise their
// weight could carry them into each other in the thaw. It takes up to 47 years to turn around.
const parting_year = courting_years - 60
const parting_distance = 230.0
const parting_speed = 0.2

// A turn in the story, on which the title cards and the piano remark.
pub type Beat =
  | looked_up
  | made(Gesture)
  | answered(Gesture)
  | bumped
  | rushed
  | returned
  | relented
  | touched
  | shared(Gesture)
  | married(News)

pub data Cue { year: Int, beat: Beat }

pub type Courtship {
  pub readonly seed: Int,
  pub readonly year: Int = 0,
  pub readonly he: Suitor,
  pub readonly she: Beloved,
  pub readonly marriage: Marriage,
  pub readonly boulders: List<Stone>,
  pub readonly chronicle: Chronicle,
  pub readonly cues: List<Cue> = [],
  watcher: Watcher,
}
  claim @he.ice.side == :his and @she.ice.side == :hers
  claim every boulder in @boulders { 17.0 <= boulder.radius <= 22.0 }

pub fn Courtship.new(seed: Int) -> Courtship {
  claim result.year == 0 and result.chronicle.events.is_empty()
  claim every past: History {
    if past.has_still(0, result.he.ice, result.she.ice) { result.fits(past) }
  }

  he = Suitor()
  watcher = Watcher(:he, he.ice.snout())
  boulders = stones.scatter_boulders(seed)
  she = Beloved(seed)
  marriage = Marriage(she.temperament.nature.favorite)
  Courtship { seed, he, she, marriage, boulders, chronicle: Chronicle(), watcher }
}

pub fn Courtship.is_courting(self) -> Bool { @year < courting_years }
pub fn Courtship.has_touched(self) -> Bool { @chronicle.first_touch() is not none }
pub fn Courtship.is_lingering(self) -> Bool { @watcher.pause.is_lingering() }
pub fn Courtship.is_sulking(self) -> Bool { @marriage.mood == :sulking }
pub fn Courtship.is_over(self) -> Bool { @year >= last_year }

// The point that follows the lead.
pub fn Courtship.front(self) -> Point {
  if @has_touched() { couple.center(@he.ice, @she.ice) } else { @he.ice.snout() }
}

pub fn Courtship.thread(self, lead: Point) -> Thread { Thread(@front(), lead, @has_touched()) }

pub fn Courtship.is_thread_red(self, lead: Point?) -> Bool {
  lead is some(place) and @thread(place).is_red()
}

// All that's recorded, or is waiting to be, really happened. history.stet says what that means.
pub spec fn Courtship.fits(self, past: History) -> Bool {
  past.has_still(@year, @he.ice, @she.ice)
    and past.bears_out(@chronicle)
    and if @is_courting() {
      @fits_as_of(past, if @has_touched() { :both } else { :he }, @year)
    }
}

// With no lead, he stays where he is.
pub fn Courtship.pass_year(edit self, lead: Point?) {
  claim if not old @is_over() { has_moved_with_weight(old @he.ice, @he.ice) }
  claim if not old @is_over() { has_moved_with_weight(old @she.ice, @she.ice) }

  claim @year == if old @is_over() { old @year } else { old @year + 1 }

  // A year only adds to the chronicle. The thaw adds nothing, so the land can be carved before it.
  claim @chronicle.continues(old @chronicle)
  claim if not old @is_courting() { identical(@chronicle, old @chronicle) }

  // What it adds is true.
  claim every past: History {
    if (old self).fits(past) and past.has_still(@year, @he.ice, @she.ice) { @fits(past) }
  }

  // The first touch is recorded in the year and at the place that their ice first meets, for good.
  spec earlier = old @chronicle.first_touch()
  claim if earlier is not none { identical(@chronicle.first_touch(), earlier) }
  claim if earlier is none and old @is_courting() {
    identical(@chronicle.first_touch()?.place, contact.find(@he.ice, @she.ice))
  }

  claim if earlier is none and @chronicle.first_touch() is some(touch) { touch.year == @year }
  claim if old @is_courting() and not @has_touched() { contact.are_apart(@he.ice, @she.ice) }

  claim gardens_follow_wishes(old self, self)

  if @is_over() { return }
  @year += 1
  if @year > courting_years {
    @withdraw()
  } else if @chronicle.first_touch() is some(touch) {
    @flow_together(@year - touch.year, lead)
  } else {
    is_near = @she.ice.snout().x - @he.ice.snout().x < parting_distance
    if @year > parting_year and is_near { @draw_back() } else { @court(lead) }
    if contact.find(@he.ice, @she.ice) is some(place) { @touch(place) }
  }

  if @year == courting_years { @finish_deeds() }
}

fn Courtship.cue(edit self, beat: Beat) { @cues.push(Cue { year: @year, beat }) }

fn Courtship.court(edit self, lead: Point?) {
  claim is_year_of_moving(old self, self, :he) and plants_nothing(old self, self)

  her = @she.ice.snout()
  urge = @he.pass_year(@year, lead, @she)
  if @he.is_rushing(@year, @she.ice) { @rush() }
  if @watch_him(urge) is some(overture) { @offer(overture) }
  @push_boulders(her)
  @let_her_respond()
}

fn Courtship.draw_back(edit self) {
  claim is_year_of_moving(old self, self, :he) and plants_nothing(old self, self)

  @she.finish(@year, edit @chronicle)
  braking.creep_short_of(@she.ice, edit @he.ice, Point { x: -parting_speed })
  braking.creep_short_of(@he.ice, edit @she.ice, Point { x: parting_speed })
  _ = @watch_him(:following(none))
}

// Returns a linger or a sway in the year that it becomes one.
fn Courtship.watch_him(edit self, urge: Urge) -> Overture? {
  speed = @he.ice.velocity.length()
  @watcher.watch(@year, @he.ice.snout(), speed, urge, @she.ice.snout(), edit @chronicle)
}

fn Courtship.touch(edit self, place: Point) {
  claim moves_nothing(old self, self) and @chronicle.continues(old @chronicle)
  claim plants_nothing(old self, self)
  claim if not old @has_touched() {
    @chronicle.first_touch() is some(touch)
      and touch.year == @year
      and identical(touch.place, place)
  }

  claim every past: History {
    if (old self).fits_as_of(past, :he, @year)
        and past.has_still(@year, @he.ice, @she.ice)
        and identical(contact.find(@he.ice, @she.ice), some(place)) {
      @fits_as_of(past, :both, @year)
    }
  }

  @finish_deeds()
  @chronicle.record(Event { year: @year, who: :both, place, deed: :touched })
  @watcher = Watcher(:both, @front())
  @marriage.begin(@year)
  @cue(:touched)
}

fn Courtship.flow_together(edit self, years_together: Int, lead: Point?) {
  proved require @has_touched()
  claim is_year_of_moving(old self, self, :both)
  claim gardens_follow_wishes(old self, self)

  is_red = @is_thread_red(lead)
  led = couple.pass_year(edit @he.ice, edit @she.ice, years_together, lead, @is_sulking())
  @mind_the_pace(couple.is_hurried(@he.ice, @she.ice, years_together), is_red)
  urge: Urge = if @is_sulking() { :sulking } else { led }
  (front, speed) = (@front(), couple.speed(@he.ice, @she.ice))
  overture = @watcher.watch(@year, front, speed, urge, front, edit @chronicle)
  if overture is some(theirs) { @cue(:shared(theirs.gesture)) }
  has_pushed = @push_together()
  @let_her_ask(Doings { front, speed, has_swayed: overture?.gesture == :sway, has_pushed })
}

fn Courtship.mind_the_pace(edit self, is_hurried: Bool, is_red: Bool) {
  proved require @has_touched()
  claim is_deed_of_theirs(old self, self) and plants_nothing(old self, self)
  claim @is_sulking()
    or identical((@marriage.mood, @marriage.ends_in), old (@marriage.mood, @marriage.ends_in))

  was_wishing = @marriage.wish() is not none
  if not @marriage.mind_the_pace(@year, is_hurried, is_red) { return }
  @record_together(@front(), :quarreled)
  @cue(:married(:quarreled))
  if was_wishing { @cue(:married(:lapsed)) }
}

fn Courtship.let_her_ask(edit self, doings: Doings) {
  proved require identical(doings.front, @front()) and @has_touched()
  proved require if doings.has_swayed { @has_just_done(:dance) }
  proved require if doings.has_pushed { @has_just_done(:boulder) }
  claim is_deed_of_theirs(old self, self) and gardens_follow_wishes(old self, self)

  wished = @marriage.wish()
  news = @marriage.pass_year(@year, doings, turn => {
    wishes.choose(turn, @year, @he.ice, @she.ice, @boulders)
  }) else return

  if news == :granted and wished is some(wish) {
    @record_together(doings.front, :granted(wish.gesture()))
  }

  @cue(:married(news))
}

fn Courtship.record_together(edit self, place: Point, deed: Deed) {
  @chronicle.record(Event { year: @year, who: :both, place, deed })
}

// Says whether they set any boulder rolling.
fn Courtship.push_together(edit self) -> Bool {
  claim is_deed_of_theirs(old self, self) and plants_nothing(old self, self)
  claim identical(@marriage, old @marriage)
  claim if result { @has_just_done(:boulder) }

  var has_pushed = false
  for i in 0..@boulders.size {
    if not couple.push(edit @boulders[i], @year, @he.ice, @she.ice) { continue }
    boulder = @boulders[i]
    @record_together(boulder.from, :nudged(boulder.to))
    @cue(:shared(:nudge))
    has_pushed = true
  }

  has_pushed
}

fn Courtship.offer(edit self, overture: Overture) {
  claim is_deed_of_his(old self, self)

  @she.notice(overture)
  @cue(:made(overture.gesture))
}

fn Courtship.rush(edit self) {
  claim is_deed_of_his(old self, self)

  deed = Deed.rushed(@he.shed_icebergs(@year))
  @chronicle.record(Event { year: @year, who: :he, place: @he.ice.snout(), deed })
  @she.take_fright(@year, edit @chronicle)
  @cue(:rushed)
}

fn Courtship.push_boulders(edit self, her: Point) {
  claim is_deed_of_his(old self, self)

  for i in 0..@boulders.size {
    if not @boulders[i].push(@year, @he.ice.snout(), @he.ice.velocity, @he.ice.side.girth) {
      continue
    }

    boulder = @boulders[i]
    is_for_her = boulder.is_bound_for(her)
    deed: Deed = if is_for_her { :nudged(boulder.to) } else { :bumped(boulder.to) }
    @chronicle.record(Event { year: @year, who: :he, place: boulder.from, deed })
    if is_for_her { @offer(Overture { gesture: :nudge }) } else { @cue(:bumped) }
  }
}

fn Courtship.let_her_respond(edit self) {
  claim adds_no_touch(old self, self) and has_moved_with_weight(old @she.ice, @she.ice)
  claim identical(@he, old @he) and identical(@watcher, old @watcher)
  claim plants_nothing(old self, self)
  claim every past: History {
    if (old self).is_her_turn(past) and past.was_at(:she, @year, @she.ice.snout()) {
      past.bears_out(@chronicle) and @she.fits(past, @year)
    }
  }

  (mood, was_willing) = (@she.mood, @she.is_willing())
  @she.pass_year(@year, @he.ice, edit @chronicle)
  if change_of_mood(mood, @she.mood) is some(beat) { @cue(beat) }
  if @she.is_willing() and not was_willing { @cue(:relented) }
}

fn change_of_mood(was: Mood, now: Mood) -> Beat? {
  match (was, now) {
    (:aloof, :attentive) => :looked_up
    (:considering(_), :answering(overture)) => :answered(overture.gesture)
    (:retreating(_), :attentive) => :returned
    else => none
  }
}

fn Courtship.finish_deeds(edit self) {
  claim moves_nothing(old self, self) and adds_no_touch(old self, self)
  claim plants_nothing(old self, self) and identical(@marriage, old @marriage)
  claim @she.mood is :aloof | :attentive
  claim every past: History {
    every who: Who {
      if (old self).fits_as_of(past, who, @year) and past.has_still(@year, @he.ice, @she.ice) {
        past.bears_out(@chronicle) and @she.fits(past, @year)
      }
    }
  }

  @watcher.finish(edit @chronicle)
  @she.finish(@year, edit @chronicle)
}

fn Courtship.withdraw(edit self) {
  his_way = drape.homeward(@he.ice, thawing_speed)
  her_way = drape.homeward(@she.ice, thawing_speed)
  drape.creep(edit @he.ice, his_way)
  drape.creep(edit @she.ice, her_way)
}

// A year leaves a garden only by granting the wish that was open, and then it closes that wish.
// Without a garden, a wish can only be closed by a tiff, or by running out of time.
spec fn gardens_follow_wishes(before: Courtship, after: Courtship) -> Bool {
  if not before.has_touched() { return plants_nothing(before, after) }
  wish = before.marriage.wish() else return plants_nothing(before, after)
  if plants_nothing(before, after) {
    after.marriage.wish() is not none or after.is_sulking() or after.year == before.marriage.ends_in
  } else {
    after.chronicle.grantings() == before.chronicle.grantings() + 1
      and after.grantings_cued() == before.grantings_cued() + 1
      and after.marriage.wish() is none
      and after.has_just_done(wish)
  }
}

spec fn Courtship.grantings_cued(self) -> Int { @cues.count(cue => cue.beat == :married(:granted)) }

// The chronicle has the sway or the push in this very year. marriage.stet has the rest of a picnic.
spec fn Courtship.has_just_done(self, wish: Wish) -> Bool {
  match wish {
    :picnic(spot) => @front().distance_to(spot) <= 50.0
    :dance => any event in @chronicle.events { event.year == @year and event.deed is :swayed(_) }
    :boulder => any event in @chronicle.events { event.year == @year and event.deed is :nudged(_) }
  }
}

// The rest says what each part of a year does, for the proof of `pass_year`.

// The watcher is following `who`, and both it and she are up to date as of this year.
spec fn Courtship.fits_as_of(self, past: History, who: Who, year: Int) -> Bool {
  past.bears_out(@chronicle)
    and @watcher.fits(past, who, year)
    and @she.fits(past, year)
    and (who == :he or @she.mood is :aloof | :attentive)
}

// He has moved this year, and she hasn't yet.
spec fn Courtship.is_her_turn(self, past: History) -> Bool {
  past.bears_out(@chronicle)
    and past.was_at(:he, @year, @he.ice.snout())
    and past.was_at(:she, @year - 1, @she.ice.snout())
    and @she.fits(past, @year - 1)
}

spec fn adds_no_touch(before: Courtship, after: Courtship) -> Bool {
  after.year == before.year
    and after.chronicle.continues(before.chronicle)
    and identical(after.chronicle.first_touch(), before.chronicle.first_touch())
}

spec fn moves_nothing(before: Courtship, after: Courtship) -> Bool {
  after.year == before.year
    and identical(after.he.ice, before.he.ice)
    and identical(after.she.ice, before.she.ice)
}

spec fn is_deed_of_his(before: Courtship, after: Courtship) -> Bool {
  moves_nothing(before, after)
    and adds_no_touch(before, after)
    and plants_nothing(before, after)
    and identical(after.watcher, before.watcher)
    and every past: History {
      if before.is_her_turn(past) { after.is_her_turn(past) }
    }
}

spec fn is_deed_of_theirs(before: Courtship, after: Courtship) -> Bool {
  moves_nothing(before, after)
    and adds_no_touch(before, after)
    and identical((after.watcher, after.she), (before.watcher, before.she))
    and every past: History {
      if past.bears_out(before.chronicle)
          and past.has_still(after.year, after.he.ice, after.she.ice) {
        past.bears_out(after.chronicle)
      }
    }
}

spec fn plants_nothing(before: Courtship, after: Courtship) -> Bool {
  after.chronicle.grantings() == before.chronicle.grantings()
    and after.grantings_cued() == before.grantings_cued()
}

spec fn is_year_of_moving(before: Courtship, after: Courtship, who: Who) -> Bool {
  adds_no_touch(before, after)
    and has_moved_with_weight(before.he.ice, after.he.ice)
    and has_moved_with_weight(before.she.ice, after.she.ice)
    and every past: History {
      if before.fits_as_of(past, who, after.year - 1)
          and past.has_still(after.year - 1, before.he.ice, before.she.ice)
          and past.has_still(after.year, after.he.ice, after.she.ice) {
        after.fits_as_of(past, who, after.year)
      }
    }
}
