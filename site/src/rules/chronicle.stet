// The record of all that the glaciers did. The landscape is made from this and nothing else.
import ./geometry { Point }
import ./gestures { Gesture }

pub type Who = he | she | both

pub type Deed =
  | hesitated(years: Int)
  | approached(path: List<Point>)
  | wandered(path: List<Point>)
  | flowed_together(path: List<Point>)
  | swayed(reach: Point)
  | nudged(to: Point)
  | bumped(to: Point)
  | gave(to: Point)
  | rushed(icebergs: List<Point>)
  | retreated(path: List<Point>, years: Int)
  | touched
  | granted(wish: Gesture)
  | quarreled

// history.stet says just what the year and the place are, for each kind of deed.
pub data Event { year: Int, who: Who, place: Point, deed: Deed }

pub type Chronicle { pub readonly events: List<Event> }

pub fn Chronicle.new() -> Chronicle {
  claim result.events.is_empty()

  Chronicle { events: [] }
}

// This is the only way to change a chronicle, so what has happened stays as it happened.
pub fn Chronicle.record(edit self, take event: Event) {
  claim identical(@events[..], old @events + [event])
  claim @grantings() == old @grantings() + (if event.deed is :granted(_) { 1 } else { 0 })
  claim if old @first_touch() is none and event.deed is :touched {
    identical(@first_touch(), some(event))
  } else {
    identical(@first_touch(), old @first_touch())
  }

  @events.push(event)
}

// It has all of the earlier one's events, unchanged and in the same order, before any of its own.
pub spec fn Chronicle.continues(self, earlier: Chronicle) -> Bool {
  earlier.events.size <= @events.size
    and every i, event in earlier.events { identical(@events[i], event) }
}

pub fn Chronicle.first_touch(self) -> Event? {
  claim (result is none) == every event in @events { event.deed is not :touched }

  @events[try @events.find_where(event => event.deed is :touched)]
}

pub fn Chronicle.grantings(self) -> Int { @events.count(event => event.deed is :granted(_)) }

test "a second touch doesn't replace the first" {
  var chronicle = Chronicle()
  chronicle.record(Event { year: 5, who: :he, place: Point {}, deed: :hesitated(200) })
  expect chronicle.first_touch() is none
  chronicle.record(Event { year: 300, who: :both, place: Point { x: 1.0 }, deed: :touched })
  chronicle.record(Event { year: 400, who: :both, place: Point { x: 2.0 }, deed: :touched })
  expect chronicle.first_touch()?.place == Point { x: 1.0 }
}
