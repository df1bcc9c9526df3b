// What each step of a year does, and what it leaves alone, for the proof of `Courtship.pass_year`.
part of courtship

// The watcher is following `who`, and both it and she are up to date as of this year.
spec fn Courtship.fits_as_of(self, past: History, who: Who, year: Int) -> Bool {
  past.bears_out(@chronicle)
    and @watcher.fits(past, who, year)
    and @she.fits(past, year)
    and (who == :he or @she.mood is :aloof | :attentive)
}

// He has moved this year, and she hasn't yet.
spec fn Courtship.is_her_turn(self, past: History) -> Bool {
  past.bears_out(@chronicle)
    and past.was_at(:he, @year, @he.ice.snout())
    and past.was_at(:she, @year - 1, @she.ice.snout())
    and @she.fits(past, @year - 1)
}

spec fn adds_no_touch(before: Courtship, after: Courtship) -> Bool {
  after.year == before.year
    and after.chronicle.continues(before.chronicle)
    and identical(after.chronicle.first_touch(), before.chronicle.first_touch())
}

spec fn moves_nothing(before: Courtship, after: Courtship) -> Bool {
  after.year == before.year
    and identical(after.he.ice, before.he.ice)
    and identical(after.she.ice, before.she.ice)
}

spec fn is_deed_of_his(before: Courtship, after: Courtship) -> Bool {
  moves_nothing(before, after)
    and adds_no_touch(before, after)
    and plants_nothing(before, after)
    and identical(after.watcher, before.watcher)
    and every past: History {
      if before.is_her_turn(past) { after.is_her_turn(past) }
    }
}

spec fn is_deed_of_theirs(before: Courtship, after: Courtship) -> Bool {
  moves_nothing(before, after)
    and adds_no_touch(before, after)
    and identical((after.watcher, after.she), (before.watcher, before.she))
    and every past: History {
      if past.bears_out(before.chronicle)
          and past.has_still(after.year, after.he.ice, after.she.ice) {
        past.bears_out(after.chronicle)
      }
    }
}

spec fn is_year_of_moving(before: Courtship, after: Courtship, who: Who) -> Bool {
  adds_no_touch(before, after)
    and has_moved_with_weight(before.he.ice, after.he.ice)
    and has_moved_with_weight(before.she.ice, after.she.ice)
    and every past: History {
      if before.fits_as_of(past, who, after.year - 1)
          and past.has_still(after.year - 1, before.he.ice, before.she.ice)
          and past.has_still(after.year, after.he.ice, after.she.ice) {
        after.fits_as_of(past, who, after.year)
      }
    }
}
