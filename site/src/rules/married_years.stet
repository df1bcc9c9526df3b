// A year after the touch, in which they flow as one. marriage.stet says when she wishes, and when
// they have a tiff.
part of courtship

import ./marriage { Doings }
import ./wishes { Wish }

fn Courtship.flow_together(edit self, years_together: Int, lead: Point?) {
  proved require @has_touched()
  claim is_year_of_moving(old self, self, :both)
  claim gardens_follow_wishes(old self, self)

  is_red = @is_thread_red(lead)
  led = couple.pass_year(edit @he.ice, edit @she.ice, years_together, lead, @is_sulking())
  @mind_the_pace(couple.is_hurried(@he.ice, @she.ice, years_together), is_red)
  urge: Urge = if @is_sulking() { :sulking } else { led }
  (front, speed) = (@front(), couple.speed(@he.ice, @she.ice))
  overture = @watcher.watch(@year, front, speed, urge, front, edit @chronicle)
  if overture is some(theirs) { @cue(:shared(theirs.gesture)) }
  has_pushed = @push_together()
  @let_her_ask(Doings { front, speed, has_swayed: overture?.gesture == :sway, has_pushed })
}

fn Courtship.mind_the_pace(edit self, is_hurried: Bool, is_red: Bool) {
  proved require @has_touched()
  claim is_deed_of_theirs(old self, self) and plants_nothing(old self, self)
  claim @is_sulking()
    or identical((@marriage.mood, @marriage.ends_in), old (@marriage.mood, @marriage.ends_in))

  was_wishing = @marriage.wish() is not none
  if not @marriage.mind_the_pace(@year, is_hurried, is_red) { return }
  @record_together(@front(), :quarreled)
  @cue(:married(:quarreled))
  if was_wishing { @cue(:married(:lapsed)) }
}

fn Courtship.let_her_ask(edit self, doings: Doings) {
  proved require identical(doings.front, @front()) and @has_touched()
  proved require if doings.has_swayed { @has_just_done(:dance) }
  proved require if doings.has_pushed { @has_just_done(:boulder) }
  claim is_deed_of_theirs(old self, self) and gardens_follow_wishes(old self, self)

  wished = @marriage.wish()
  news = @marriage.pass_year(@year, doings, turn => {
    wishes.choose(turn, @year, @he.ice, @she.ice, @boulders)
  }) else return

  if news == :granted and wished is some(wish) {
    @record_together(doings.front, :granted(wish.gesture()))
  }

  @cue(:married(news))
}

fn Courtship.record_together(edit self, place: Point, deed: Deed) {
  @chronicle.record(Event { year: @year, who: :both, place, deed })
}

// Says whether they set any boulder rolling.
fn Courtship.push_together(edit self) -> Bool {
  claim is_deed_of_theirs(old self, self) and plants_nothing(old self, self)
  claim identical(@marriage, old @marriage)
  claim if result { @has_just_done(:boulder) }

  var has_pushed = false
  for i in 0..@boulders.size {
    if not couple.push(edit @boulders[i], @year, @he.ice, @she.ice) { continue }
    boulder = @boulders[i]
    @record_together(boulder.from, :nudged(boulder.to))
    @cue(:shared(:nudge))
    has_pushed = true
  }

  has_pushed
}

// A year leaves a garden only by granting the wish that was open, and then it closes that wish.
// Without a garden, a wish can only be closed by a tiff, or by running out of time.
spec fn gardens_follow_wishes(before: Courtship, after: Courtship) -> Bool {
  if not before.has_touched() { return plants_nothing(before, after) }
  wish = before.marriage.wish() else return plants_nothing(before, after)
  if plants_nothing(before, after) {
    after.marriage.wish() is not none or after.is_sulking() or after.year == before.marriage.ends_in
  } else {
    after.chronicle.grantings() == before.chronicle.grantings() + 1
      and after.grantings_cued() == before.grantings_cued() + 1
      and after.marriage.wish() is none
      and after.has_just_done(wish)
  }
}

spec fn Courtship.grantings_cued(self) -> Int { @cues.count(cue => cue.beat == :married(:granted)) }

// The chronicle has the sway or the push in this very year. marriage.stet has the rest of a picnic.
spec fn Courtship.has_just_done(self, wish: Wish) -> Bool {
  match wish {
    :picnic(spot) => @front().distance_to(spot) <= 50.0
    :dance => any event in @chronicle.events { event.year == @year and event.deed is :swayed(_) }
    :boulder => any event in @chronicle.events { event.year == @year and event.deed is :nudged(_) }
  }
}

spec fn plants_nothing(before: Courtship, after: Courtship) -> Bool {
  after.chronicle.grantings() == before.chronicle.grantings()
    and after.grantings_cued() == before.grantings_cued()
}
