// How the wooing ends: with the touch, or by drawing back when there's no time left for one.
part of courtship

import ./braking

// Two who are this near when time is running out, and haven't touched, draw back. Otherwise their
// weight could carry them into each other in the thaw. It takes up to 47 years to turn around.
const parting_year = ice_age_years - 60
const parting_distance = 230.0
const parting_speed = 0.2

fn Courtship.touch(edit self, place: Point) {
  claim moves_nothing(old self, self) and @chronicle.continues(old @chronicle)
  claim plants_nothing(old self, self)
  claim if not old @has_touched() {
    @chronicle.first_touch() is some(touch)
      and touch.year == @year
      and identical(touch.place, place)
  }

  claim every past: History {
    if (old self).fits_as_of(past, :he, @year)
        and past.has_still(@year, @he.ice, @she.ice)
        and identical(contact.find(@he.ice, @she.ice), some(place)) {
      @fits_as_of(past, :both, @year)
    }
  }

  @finish_deeds()
  @chronicle.record(Event { year: @year, who: :both, place, deed: :touched })
  @watcher = Watcher(:both, @front())
  @marriage.begin(@year)
  @cue(:touched)
}

fn Courtship.is_too_late_to_touch(self) -> Bool {
  @year > parting_year and @she.ice.snout().x - @he.ice.snout().x < parting_distance
}

fn Courtship.draw_back(edit self) {
  claim is_year_of_moving(old self, self, :he) and plants_nothing(old self, self)

  @she.finish(@year, edit @chronicle)
  braking.creep_short_of(@she.ice, edit @he.ice, Point { x: -parting_speed })
  braking.creep_short_of(@he.ice, edit @she.ice, Point { x: parting_speed })
  _ = @watch_him(:following(none))
}
