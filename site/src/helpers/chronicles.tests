// Chronicles that are written by hand, for deeds that would be hard to bring about in a film.
import /site/src/rules/chronicle { Chronicle, Deed, Event, Who }
import /site/src/rules/geometry { Point }

pub fn recorded(events: [Event]) -> Chronicle {
  var chronicle = Chronicle()
  for event in events { chronicle.record(event) }
  chronicle
}

// For tests in which the dates don't matter.
pub fn chronicle_of(deeds: [(Who, Point, Deed)]) -> Chronicle {
  recorded(deeds.map(((who, place, deed)) => Event { year: 1, who, place, deed }))
}
