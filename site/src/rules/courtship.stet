// The whole film, a year at a time. It depends only on the seed and on where he's led.
import ./beloved { Beloved, Mood, Overture }
import ./chronicle { Chronicle, Deed, Event }
import ./contact
import ./couple
import ./drape
import ./geometry { Point }
import ./gestures { Gesture }
import ./glacier { has_moved_with_weight }
import ./stones { Stone }
import ./suitor { Suitor }
import ./watcher { Watcher }

pub const courting_years = 10_000
pub const thawing_years = 1_100
pub const last_year = courting_years + thawing_years
const thawing_speed = 1.05

// Two who are this near when time is running out, and haven't touched, draw back. Otherwise their
// weight could carry them into each other in the thaw. It takes up to 47 years to turn around.
const parting_year = courting_years - 60
const parting_distance = 230.0
const parting_speed = 0.2

// A turn in the story, on which the title cards and the piano remark.
pub type Beat =
  | looked_up
  | made(Gesture)
  | answered(Gesture)
  | bumped
  | rushed
  | returned
  | relented
  | touched

pub data Cue { year: Int, beat: Beat }

pub type Courtship {
  pub readonly seed: Int,
  pub readonly year: Int = 0,
  pub readonly he: Suitor,
  pub readonly she: Beloved,
  pub readonly boulders: List<Stone>,
  pub readonly chronicle: Chronicle,
  pub readonly cues: List<Cue> = [],
  watcher: Watcher,
}
  claim @he.ice.side == :his and @she.ice.side == :hers

pub fn Courtship.new(seed: Int) -> Courtship {
  claim result.year == 0 and result.chronicle.events.is_empty()

  he = Suitor()
  watcher = Watcher(:he, he.ice.snout())
  boulders = stones.scatter_boulders(seed)
  Courtship { seed, he, she: Beloved(seed), boulders, chronicle: Chronicle(), watcher }
}

pub fn Courtship.is_courting(self) -> Bool { @year < courting_years }
pub fn Courtship.is_lingering(self) -> Bool { @watcher.pause.is_lingering() }
pub fn Courtship.is_over(self) -> Bool { @year >= last_year }

// The point that follows the lead.
pub fn Courtship.front(self) -> Point {
  if @chronicle.first_touch() is none { @he.ice.snout() } else { couple.center(@he.ice, @she.ice) }
}

// With no lead, he stays where he is.
pub fn Courtship.pass_year(edit self, lead: Point?) {
  claim if not old @is_over() { has_moved_with_weight(old @he.ice, @he.ice) }
  claim if not old @is_over() { has_moved_with_weight(old @she.ice, @she.ice) }

  claim @year == if old @is_over() { old @year } else { old @year + 1 }

  // A year only adds to the chronicle. The thaw adds nothing, so the land can be carved before it.
  claim @chronicle.continues(old @chronicle)
  claim if not old @is_courting() { identical(@chronicle, old @chronicle) }

  // The first touch is recorded in the year and at the place that their ice first meets, for good.
  spec earlier = old @chronicle.first_touch()
  claim if earlier is not none { identical(@chronicle.first_touch(), earlier) }
  claim if earlier is none and old @is_courting() {
    identical(@chronicle.first_touch()?.place, contact.find(@he.ice, @she.ice))
  }

  claim if earlier is none and @chronicle.first_touch() is some(touch) { touch.year == @year }
  claim if old @is_courting() and @chronicle.first_touch() is none {
    contact.are_apart(@he.ice, @she.ice)
  }

  if @is_over() { return }
  @year += 1
  if @year > courting_years {
    @withdraw()
  } else if @chronicle.first_touch() is some(touch) {
    @flow_together(@year - touch.year, lead)
  } else if @year > parting_year and @she.ice.snout().x - @he.ice.snout().x < parting_distance {
    @draw_back()
  } else {
    @court(lead)
  }

  if @year == courting_years { @finish_deeds() }
}

fn Courtship.cue(edit self, beat: Beat) { @cues.push(Cue { year: @year, beat }) }

fn Courtship.court(edit self, lead: Point?) {
  her = @she.ice.snout()
  @he.pass_year(@year, lead, her, if @she.is_willing() { 60.0 } else { 150.0 })
  if @he.is_rushing(@year, her) { @rush() }
  speed = @he.ice.velocity.length()
  if @watcher.watch(@year, @he.ice.snout(), speed, her, edit @chronicle) is some(overture) {
    @offer(overture)
  }

  @push_boulders(her)
  @let_her_respond()
  if contact.find(@he.ice, @she.ice) is some(place) { @touch(place) }
}

fn Courtship.draw_back(edit self) {
  @she.finish(@year, edit @chronicle)
  drape.creep(edit @he.ice, Point { x: -parting_speed })
  drape.creep(edit @she.ice, Point { x: parting_speed })
  speed = @he.ice.velocity.length()
  _ = @watcher.watch(@year, @he.ice.snout(), speed, @she.ice.snout(), edit @chronicle)
  if contact.find(@he.ice, @she.ice) is some(place) { @touch(place) }
}

fn Courtship.touch(edit self, place: Point) {
  @finish_deeds()
  @chronicle.record(Event { year: @year, who: :both, place, deed: :touched })
  @watcher = Watcher(:both, @front())
  @cue(:touched)
}

fn Courtship.flow_together(edit self, years_together: Int, lead: Point?) {
  couple.pass_year(edit @he.ice, edit @she.ice, years_together, lead)
  front = @front()
  _ = @watcher.watch(@year, front, couple.speed(@he.ice, @she.ice), front, edit @chronicle)
}

fn Courtship.offer(edit self, overture: Overture) {
  @she.notice(overture)
  @cue(:made(overture.gesture))
}

fn Courtship.rush(edit self) {
  claim @chronicle.continues(old @chronicle)
  claim identical(@chronicle.first_touch(), old @chronicle.first_touch())

  deed = Deed.rushed(@he.shed_icebergs(@year))
  @chronicle.record(Event { year: @year, who: :he, place: @he.ice.snout(), deed })
  @she.take_fright(@year, edit @chronicle)
  @cue(:rushed)
}

fn Courtship.push_boulders(edit self, her: Point) {
  claim @chronicle.continues(old @chronicle)
  claim identical(@chronicle.first_touch(), old @chronicle.first_touch())

  for i in 0..@boulders.size {
    if not @boulders[i].push(@year, @he.ice.snout(), @he.ice.velocity, @he.ice.side.girth) {
      continue
    }

    boulder = @boulders[i]
    is_for_her = boulder.is_bound_for(her)
    deed: Deed = if is_for_her { :nudged(boulder.to) } else { :bumped(boulder.to) }
    @chronicle.record(Event { year: @year, who: :he, place: boulder.from, deed })
    if is_for_her { @offer(Overture { gesture: :nudge }) } else { @cue(:bumped) }
  }
}

fn Courtship.let_her_respond(edit self) {
  claim @chronicle.continues(old @chronicle)
  claim identical(@chronicle.first_touch(), old @chronicle.first_touch())

  (mood, was_willing) = (@she.mood, @she.is_willing())
  @she.pass_year(@year, @he.ice.snout(), edit @chronicle)
  if change_of_mood(mood, @she.mood) is some(beat) { @cue(beat) }
  if @she.is_willing() and not was_willing { @cue(:relented) }
}

fn change_of_mood(was: Mood, now: Mood) -> Beat? {
  match (was, now) {
    (:aloof, :attentive) => :looked_up
    (:considering(_), :answering(overture)) => :answered(overture.gesture)
    (:retreating(_), :attentive) => :returned
    else => none
  }
}

fn Courtship.finish_deeds(edit self) {
  claim @chronicle.continues(old @chronicle)
  claim identical(@chronicle.first_touch(), old @chronicle.first_touch())

  @watcher.finish(edit @chronicle)
  @she.finish(@year, edit @chronicle)
}

fn Courtship.withdraw(edit self) {
  his_way = drape.homeward(@he.ice, thawing_speed)
  her_way = drape.homeward(@she.ice, thawing_speed)
  drape.creep(edit @he.ice, his_way)
  drape.creep(edit @she.ice, her_way)
}
