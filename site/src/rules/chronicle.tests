// Compares the chronicle of a whole film with what an onlooker saw, year by year.
import /site/src/helpers/improviser { Improviser }
import ./contact
import ./couple
import ./courtship { Courtship }
import ./landscape
import ./wishes { Wish }

// `his` and `hers` are where the snouts were at the end of each year, from year 0.
data Onlooker {
  film: Courtship,
  his: List<Point>,
  hers: List<Point>,
  leads: List<Point?> = [none],
  bubbles: List<Wish?> = [none],
  pushes: List<(Int, Point, Point)> = [],
  touch: (Int, Point)? = none,
}

fn watch_film(seed: Int) -> Onlooker {
  film = Courtship(seed)
  var seen = Onlooker { his: [film.he.ice.snout()], hers: [film.she.ice.snout()], film }
  var player = Improviser(seed)
  while seen.film.is_ice_age() {
    resting = seen.film.boulders.map(boulder => boulder.to)
    player.play_year(edit seen.film)
    seen.leads.push(player.lead)
    seen.bubbles.push(seen.film.marriage.wish())
    seen.his.push(seen.film.he.ice.snout())
    seen.hers.push(seen.film.she.ice.snout())
    for i, boulder in seen.film.boulders {
      if boulder.to != resting[i] { seen.pushes.push((seen.film.year, resting[i], boulder.to)) }
    }

    if seen.touch is none and contact.find(seen.film.he.ice, seen.film.she.ice) is some(place) {
      seen.touch = (seen.film.year, place)
    }

    if seen.touch is some((year, _)) { expect_together(seen.film, seen.film.year - year) }
  }

  seen
}

// The seam takes a century or two to close along its whole length.
fn expect_together(film: Courtship, years: Int) {
  expect contact.find(film.he.ice, film.she.ice) is not none
  if years >= 300 { expect couple.seam(film.he.ice, film.she.ice).size == 6 }
}

fn Onlooker.at(self, who: Who, year: Int) -> Point {
  match who {
    :he => @his[year]
    :she => @hers[year]
    :both => @his[year].mix(@hers[year], 0.5)
  }
}

// The first and last years in which they can do anything. They're `both` only after a touch.
fn Onlooker.era(self, who: Who) -> (Int, Int) {
  met = @touch.map(touch => touch.0) else 10_000
  if who == :both { (met + 1, 10_000) } else { (1, met) }
}

// A tiff begins in the 150th year running that the lead has had them above their creep of 0.39.
fn Onlooker.tiffs(self) -> List<Int> {
  var found = List<Int>(), since = @era(:both).0 + 299
  for year in since..=10_000 {
    if year < since { continue }
    if @step(:both, year) <= 0.391 {
      since = year + 1
    } else if year - since + 1 == 150 {
      found.push(year)
      since = year + 301
    }
  }

  found
}

fn Onlooker.step(self, who: Who, year: Int) -> F64 {
  @at(who, year).distance_to(@at(who, year - 1))
}

fn is_in_any(tiffs: [Int], year: Int) -> Bool { tiffs.any(start => start <= year <= start + 300) }

// Each stretch of 150 years or more with hardly a movement, and no tiff, as its first year and its
// length.
fn Onlooker.rests(self, who: Who) -> List<(Int, Int)> {
  (first, last) = @era(who)
  tiffs = @tiffs()
  var found = List<(Int, Int)>(), since = first
  for year in first..=last + 1 {
    if year <= last and @step(who, year) <= 0.07 and not is_in_any(tiffs, year) { continue }
    if year - since >= 150 { found.push((since, year - since)) }
    since = year + 1
  }

  found
}

// This is 1 for a step straight at the other glacier, and -1 for a step straight away.
fn Onlooker.aim(self, who: Who, from: Point, year: Int) -> F64 {
  // In each year, he moves before she does.
  other = if who == :he { @hers[year - 1] } else { @his[year] }
  from.direction_to(@at(who, year)).dot(from.direction_to(other))
}

fn Onlooker.turns(self, who: Who, along: Point, first: Int, last: Int) -> Int {
  var turns = 0, heading = 0.0
  for year in max(first, 1)..=last {
    step = (@at(who, year) - @at(who, year - 1)).dot(along)
    if step * heading < 0.0 { turns += 1 }
    if step != 0.0 { heading = step }
  }

  turns
}

// The turns up to this year between steps that went toward the lead, since he last recoiled.
fn Onlooker.led_turns(self, who: Who, along: Point, last: Int) -> Int {
  rush = @film.cues.last_where(cue => cue.beat == :rushed and cue.year <= last)
  var turns = 0, heading = 0.0
  for year in max(@era(who).0, rush.map(cue => cue.year + 240) else 0)..=last {
    lead = @leads[year] else continue
    step = (@at(who, year) - @at(who, year - 1)).dot(along)
    if step * (lead - @at(who, year - 1)).dot(along) <= 0.0 { continue }
    if step * heading < 0.0 { turns += 1 }
    heading = step
  }

  turns
}

fn Onlooker.expect_journey(self, event: Event, path: [Point]) {
  expect path[0] == event.place

  // The first stride may have been taken long before the date.
  var year = event.year
  while year > @era(event.who).0 and @at(event.who, year) != path[1] { year -= 1 }
  for i in 1..path.size {
    while year < @era(event.who).1 and @at(event.who, year) != path[i] { year += 1 }
    expect @at(event.who, year) == path[i] and 10.0 <= path[i].distance_to(path[i - 1]) < 12.0

    // By now it has covered 20 units, and is a journey.
    if i == 2 { expect year - 100 <= event.year <= year }

    // The first two strides are judged together.
    if event.who != :both and i >= 2 {
      from = path[if i == 2 { 0 } else { i - 1 }]
      expect (event.deed is :approached(_)) == (@aim(event.who, from, year) > 0.35)
    }
  }
}

fn Onlooker.expect_to_have_seen(self, event: Event) {
  (who, year) = (event.who, event.year)
  expect @era(who).0 <= year <= @era(who).1 or event.deed is :touched
  distance = @at(who, year).distance_to(event.place)
  match event.deed {
    :hesitated(years) => for later in year..year + min(years, 150) {
      expect @at(who, later).distance_to(event.place) < 11.0
    }
    :approached(path) | :wandered(path) | :flowed_together(path) => {
      expect (event.deed is :flowed_together(_)) == (who == :both)
      @expect_journey(event, path)
    }
    :swayed(_) if who == :she => expect distance < 20.0
    :swayed(reach) => {
      axis = if reach.x > 0.0 { Point { x: 1.0 } } else { Point { y: 1.0 } }
      expect distance == 0.0 and @turns(who, axis, @era(who).0, year) >= 3
      expect @turns(who, axis, year - 400, year) >= 2
      expect @led_turns(who, axis, year) >= 3
    }
    :nudged(_) if who == :both =>
      expect [@his[year], @hers[year]].any(snout => snout.distance_to(event.place) <= 80.0)
    :nudged(_) | :bumped(_) => expect who == :he and distance <= 80.0
    :gave(_) => expect who == :she and distance < 2.0
    :rushed(_) => expect who == :he and distance == 0.0 and @aim(:he, @his[year - 1], year) > 0.0
    :retreated(path, years) => {
      expect who == :she and distance < 2.0 and path.size >= years
      expect path == @hers[year - 1..year - 1 + path.size]
      expect @hers[year + years].distance_to(path[path.size - 1]) < 2.0
    }
    :touched => expect @touch == (year, event.place)
    :granted(_) | :quarreled => expect who == :both and distance == 0.0
  }
}

// Wherever he went straight for 70 units, he left a journey, and toward her it's an approach.
fn Onlooker.expect_travels_recorded(self, who: Who) {
  (first, last) = @era(who)
  for year in first..last - 150 by 25 {
    way = List.filled_by(151, i => @at(who, year + i))
    heading = way[0].direction_to(way[150])
    is_straight = List
      .filled_by(150, i => way[i].direction_to(way[i + 1]))
      .all(step => step.dot(heading) > 0.98)
    if not is_straight or way[0].distance_to(way[150]) < 70.0 { continue }
    is_toward_her = who == :he and [1, 75, 150].all(i => @aim(who, way[i - 1], year + i) > 0.7)
    expect @film.chronicle.events.any(
      event => event.who == who and match event.deed {
        :approached(path) => path.any(place => way.has(place))
        :wandered(path) | :flowed_together(path) =>
          not is_toward_her and path.any(place => way.has(place))
        else => false
      }
    )
  }
}

fn Onlooker.expect_nothing_left_out(self) {
  events = @film.chronicle.events
  for who in [Who.he, :both] {
    @expect_travels_recorded(who)
    expect @rests(who) == events.filter_map(event => {
      if event.who == who and event.deed is :hesitated(years) { (event.year, years) } else { none }
    })
  }

  expect @pushes == events.filter_map(event => {
    if event.deed is :nudged(to) | :bumped(to) { (event.year, event.place, to) } else { none }
  })

  expect @film.she.gifts.map(gift => (gift.since, gift.to)) == events.filter_map(event => {
    if event.deed is :gave(to) { (event.year, to) } else { none }
  })

  expect @film.he.icebergs.map(iceberg => iceberg.to) == events.flat_map(event => {
    if event.deed is :rushed(icebergs) { icebergs } else { [] }
  })

  tiffs = @tiffs()
  expect tiffs == events.filter(event => event.deed is :quarreled).map(event => event.year)
  expect not events.any(event => event.deed is :swayed(_) and is_in_any(tiffs, event.year))

  for cue in @film.cues.filter(it => it.beat == :returned) {
    expect events.any(event => event.year == cue.year - 600 and event.deed is :retreated(_, 600))
  }

  expect events.count(event => event.deed is :touched) == if @touch is none { 0 } else { 1 }
}

fn Onlooker.has_done(self, wish: Wish, wished_in: Int, year: Int) -> Bool {
  match wish {
    :picnic(spot) => year - wished_in >= 150 and List.filled_by(150, i => year - i).all(it => {
      @step(:both, it) <= 0.07 and @at(:both, it).distance_to(spot) <= 50.0
    })
    :dance => @film.chronicle.events.any(it => it.year == year and it.deed is :swayed(_))
    :boulder => @pushes.any(push => push.0 == year)
  }
}

// Works out from what the couple did when each wish should come and go, and which leave gardens.
fn Onlooker.expect_wishes_by_the_rules(self) {
  order = [Gesture.linger, :sway, :nudge, :linger]
  tiffs = @tiffs()
  var turn = @film.she.temperament.nature.favorite, due = @era(:both).0 + 399
  var wishing: Wish? = none, wished_in = 0, gardens = List<(Int, Deed)>()
  for year in 1..=10_000 {
    if tiffs.has(year) {
      wishing = none
      due = year + 600
    } else if copy wishing is some(wish) {
      is_granted = @has_done(wish, wished_in, year)
      if is_granted { gardens.push((year, :granted(wish.gesture()))) }
      if is_granted or year == wished_in + 1000 {
        wishing = none
        due = year + 300
      }
    } else if year == due and year <= 9000 {
      wish = @bubbles[year] else panic("she made no wish in {year}")
      expect wish.gesture() == turn or (turn == :nudge and wish is :picnic(_))
      if wish is :picnic(spot) { expect 120.0 <= @at(:both, year).distance_to(spot) <= 180.0 }
      wishing = wish
      wished_in = year
      turn = order[(order.find(wish.gesture()) else panic("all are in order")) + 1]
    }

    expect @bubbles[year] == wishing
  }

  expect gardens == landscape.survey(@film.chronicle).filter_map(it => {
    if it.form is :garden(_) { (it.cause.year, it.cause.deed) } else { none }
  })
}

test "the chronicle of a whole film has all that an onlooker saw, and nothing else" (seed: u16) {
  set_time_limit(300s)
  seen = watch_film(seed)
  for i, event in seen.film.chronicle.events {
    seen.expect_to_have_seen(event)
    expect not seen.film.chronicle.events[..i].has(event)
  }

  seen.expect_nothing_left_out()
  seen.expect_wishes_by_the_rules()
}
