// What it means for a chronicle to be true. Only claims use this.
import ./chronicle { Chronicle, Event, Who }
import ./contact
import ./courtship { Courtship }
import ./geometry { Point }
import ./glacier { Glacier }

// The two glaciers at the end of one year.
pub spec data Still { his: Glacier, hers: Glacier }

// A still for each year of a film, from year 0.
pub spec data History { stills: List<Still> }

pub spec fn History.has_year(self, year: Int) -> Bool { 0 <= year < @stills.size }

// The snout was exactly here at the end of this year. For the couple, it's midway between theirs.
pub spec fn History.was_at(self, who: Who, year: Int, place: Point) -> Bool {
  if not @has_year(year) { return false }
  (his, hers) = (@stills[year].his.snout(), @stills[year].hers.snout())
  match who {
    :he => identical(place, his)
    :she => identical(place, hers)
    :both => identical(place, his.mix(hers, 0.5))
  }
}

// It was here as this year began or as it ended.
pub spec fn History.was_at_in(self, who: Who, year: Int, place: Point) -> Bool {
  @was_at(who, year - 1, place) or @was_at(who, year, place)
}

pub spec fn History.was_at_between(self, who: Who, first: Int, last: Int, place: Point) -> Bool {
  any year in first..=last { @was_at(who, year, place) }
}

pub spec fn History.was_along(self, who: Who, first: Int, last: Int, path: [Point]) -> Bool {
  every place in path { @was_at_between(who, first, last, place) }
}

pub spec fn History.was_ever_at(self, who: Who, place: Point) -> Bool {
  @was_at_between(who, 0, @stills.size, place)
}

// It takes two strides, about 20 units, to make a journey. A path's date is in the 100 years up to
// when it had covered those.
pub spec fn History.shows_path(self, who: Who, year: Int, path: [Point]) -> Bool {
  (every place in path { @was_ever_at(who, place) })
    and (path.size < 3 or @was_at_between(who, year, year + 100, path[2]))
}

spec fn is_in_reach(ice: Glacier, place: Point) -> Bool {
  not (ice.snout().distance_to(place) > 80.0)
}

pub spec fn History.shows(self, event: Event) -> Bool {
  opaque

  (who, year, place) = (event.who, event.year, event.place)
  match event.deed {
    :hesitated(years) => @was_at_between(who, year, year + years, place)
    :approached(path) | :wandered(path) | :flowed_together(path) =>
      path.size > 2 and identical(place, path[0]) and @shows_path(who, year, path)
    // His sway is dated by its end, and her answer, which takes 200 years, by its start.
    :swayed(_) => if who == :she {
      @was_at_between(who, year, year + 200, place)
    } else {
      @was_at(who, year, place)
    }
    // The place is the boulder's, which was within his reach, or for the couple, his or hers.
    :nudged(_) | :bumped(_) => who != :she
      and @has_year(year)
      and (is_in_reach(@stills[year].his, place)
        or (who == :both and is_in_reach(@stills[year].hers, place)))
    :gave(_) => who == :she and @was_at_in(who, year, place)
    :rushed(_) => who == :he and @was_at(who, year, place)
    :retreated(path, years) => who == :she
      and path.size > 0
      and identical(place, path[0])
      and @was_at_in(who, year, place)
      and @was_along(who, year, year + years, path[1..])
      and @was_at_in(who, year + years, path[path.size - 1])
    :touched => @has_year(year)
      and identical(contact.find(@stills[year].his, @stills[year].hers), some(place))
    :granted(_) | :quarreled => who == :both and @was_at(who, year, place)
  }
}

pub spec fn History.bears_out(self, chronicle: Chronicle) -> Bool {
  every event in chronicle.events { @shows(event) }
}

pub spec fn History.has_still(self, year: Int, his: Glacier, hers: Glacier) -> Bool {
  @has_year(year) and identical(@stills[year].his, his) and identical(@stills[year].hers, hers)
}

// Plays any film, taking a still each year. The stills bear out every event in its chronicle.
pub fn is_chronicled_truly(seed: Int, leads: [Point?]) -> ProofOnly<Bool> {
  claim result

  var film = Courtship(seed)
  spec var stills: List<Still> = [Still { his: film.he.ice, hers: film.she.ice }]
  for lead in leads {
    invariant stills.size == film.year + 1
    invariant every past: History {
      if every year, still in stills { past.has_still(year, still.his, still.hers) } {
        film.fits(past)
      }
    }

    if film.is_over() { break }
    film.pass_year(lead)
    spec stills = stills + [Still { his: film.he.ice, hers: film.she.ice }]
  }

  proof_only(History { stills }.bears_out(film.chronicle))
}
