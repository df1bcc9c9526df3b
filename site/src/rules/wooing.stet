// A year before the touch, in which he follows the lead and she answers him.
part of courtship

import ./beloved { Mood, Overture }

fn Courtship.woo(edit self, lead: Point?) {
  if @is_too_late_to_touch() { @draw_back() } else { @court(lead) }
  if contact.find(@he.ice, @she.ice) is some(place) { @touch(place) }
}

fn Courtship.court(edit self, lead: Point?) {
  claim is_year_of_moving(old self, self, :he) and plants_nothing(old self, self)

  her = @she.ice.snout()
  urge = @he.pass_year(@year, lead, @she)
  if @he.is_rushing(@year, @she.ice) { @rush() }
  if @watch_him(urge) is some(overture) { @offer(overture) }
  @push_boulders(her)
  @let_her_respond()
}

// Returns a linger or a sway in the year that it becomes one.
fn Courtship.watch_him(edit self, urge: Urge) -> Overture? {
  speed = @he.ice.velocity.length()
  @watcher.watch(@year, @he.ice.snout(), speed, urge, @she.ice.snout(), edit @chronicle)
}

fn Courtship.offer(edit self, overture: Overture) {
  claim is_deed_of_his(old self, self)

  @she.notice(overture)
  @cue(:made(overture.gesture))
}

fn Courtship.rush(edit self) {
  claim is_deed_of_his(old self, self)

  deed = Deed.rushed(@he.shed_icebergs(@year))
  @chronicle.record(Event { year: @year, who: :he, place: @he.ice.snout(), deed })
  @she.take_fright(@year, edit @chronicle)
  @cue(:rushed)
}

fn Courtship.push_boulders(edit self, her: Point) {
  claim is_deed_of_his(old self, self)

  for i in 0..@boulders.size {
    if not @boulders[i].push(@year, @he.ice.snout(), @he.ice.velocity, @he.ice.side.girth) {
      continue
    }

    boulder = @boulders[i]
    is_for_her = boulder.is_bound_for(her)
    deed: Deed = if is_for_her { :nudged(boulder.to) } else { :bumped(boulder.to) }
    @chronicle.record(Event { year: @year, who: :he, place: boulder.from, deed })
    if is_for_her { @offer(Overture { gesture: :nudge }) } else { @cue(:bumped) }
  }
}

fn Courtship.let_her_respond(edit self) {
  claim adds_no_touch(old self, self) and has_moved_with_weight(old @she.ice, @she.ice)
  claim identical(@he, old @he) and identical(@watcher, old @watcher)
  claim plants_nothing(old self, self)
  claim every past: History {
    if (old self).is_her_turn(past) and past.was_at(:she, @year, @she.ice.snout()) {
      past.bears_out(@chronicle) and @she.fits(past, @year)
    }
  }

  (mood, was_willing) = (@she.mood, @she.is_willing())
  @she.pass_year(@year, @he.ice, edit @chronicle)
  if change_of_mood(mood, @she.mood) is some(beat) { @cue(beat) }
  if @she.is_willing() and not was_willing { @cue(:relented) }
}

fn change_of_mood(was: Mood, now: Mood) -> Beat? {
  match (was, now) {
    (:aloof, :attentive) => :looked_up
    (:considering(_), :answering(overture)) => :answered(overture.gesture)
    (:retreating(_), :attentive) => :returned
    else => none
  }
}
