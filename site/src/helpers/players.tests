// Ways of playing, which several files of tests share.
import /site/src/rules/courtship { Beat, Courtship }
import /site/src/rules/geometry { Point, at_angle, point }
import /site/src/rules/wishes { Wish }

pub fn hold(edit film: Courtship, lead: Point?, years: Int) {
  for _ in 0..years { film.pass_year(lead) }
}

pub fn hold_key(edit film: Courtship, way: Point, years: Int) {
  for _ in 0..years { film.pass_year(film.front() + way * 105.0) }
}

// It's just ahead of the front, so that he never hurries, or on the goal once that's nearer.
pub fn creeping_lead(film: Courtship, goal: Point) -> Point {
  front = film.front()
  front + front.direction_to(goal) * min(100.0, front.distance_to(goal))
}

pub fn creep(edit film: Courtship, goal: Point, years: Int) {
  for _ in 0..years { film.pass_year(creeping_lead(film, goal)) }
}

pub fn sway(edit film: Courtship) {
  center = film.front()
  for _ in 0..2 {
    hold(edit film, center + point(0.0, 60.0), 50)
    hold(edit film, center - point(0.0, 60.0), 50)
  }
}

// Sways and lingers by turns, until she's willing.
pub fn woo(edit film: Courtship, place: Point = point(480.0, 420.0)) {
  creep(edit film, place, 500)
  while film.is_ice_age() and not film.she.is_willing() {
    sway(edit film)
    hold(edit film, none, 300)
  }
}

pub fn touch(edit film: Courtship) {
  while film.is_ice_age() and not film.has_touched() { creep(edit film, film.she.ice.snout(), 1) }
}

// He woos her from this place, and the film stops in the year that they touch.
pub fn wedded(seed: Int, place: Point = point(480.0, 420.0)) -> Courtship {
  var film = Courtship(seed)
  woo(edit film, place: place)
  touch(edit film)
  expect film.has_touched()
  film
}

pub fn play_out(edit film: Courtship) {
  while not film.is_over() { film.pass_year(none) }
}

// Holds Shift and an arrow.
pub fn hurry(edit film: Courtship, way: Point, years: Int) {
  for _ in 0..years { film.pass_year(film.front() + way * 270.0) }
}

// He hurries one way for a while, and then keeps still. A touch is only allowed if she's willing.
pub fn lunge(edit film: Courtship, angle: F64, years: Int) {
  for year in 0..years + 200 {
    film.pass_year(if year < years { film.he.ice.snout() + at_angle(angle) * 600.0 } else { none })
    if film.has_touched() {
      expect film.she.is_willing()
      return
    }
  }
}

pub fn touch_year(film: Courtship) -> Int {
  film.chronicle.first_touch()?.year else panic("they haven't touched")
}

// Keeps still until she wishes for something.
pub fn await_wish(edit film: Courtship) -> Wish {
  while film.is_ice_age() and film.marriage.wish() is none { film.pass_year(none) }
  film.marriage.wish() else panic("she has made her last wish")
}

// The lead that a doting player gives, for whatever she's wishing.
pub fn doting_lead(film: Courtship) -> Point? {
  front = film.front()
  goal = match try film.marriage.wish() {
    :picnic(spot) => spot
    :dance => front + point(0.0, if film.year / 50 % 2 == 0 { 60.0 } else { -60.0 })
    :boulder => (try film.boulders.min_by(it => it.to.distance_to(front))).to
  }

  creeping_lead(film, goal)
}

// Waits for her next wish, and does as she asks until it ends.
pub fn grant(edit film: Courtship) {
  _ = await_wish(edit film)
  while film.marriage.wish() is not none { film.pass_year(doting_lead(film)) }
}

pub fn beats(film: Courtship) -> List<Beat> { film.cues.map(cue => cue.beat) }

// Brings her to this place by wooing her, and then rushes at her once.
pub fn frightened_at(place: Point) -> Courtship {
  var film = Courtship(1)
  beside = place - point(145.0, 0.0)
  creep(edit film, beside, 1500)
  woo(edit film, place: beside)
  creep(edit film, beside, 1200)
  expect film.she.ice.snout().distance_to(place) < 5.0
  while film.he.icebergs.is_empty() { film.pass_year(point(1170.0, place.y)) }
  film
}

// He creeps to each place and keeps still there for 300 years, and then he goes home for good.
pub fn after_pausing_at(places: [Point]) -> Courtship {
  var film = Courtship(1)
  for place in places {
    while film.he.ice.snout().distance_to(place) > 3.0 { creep(edit film, place, 1) }
    creep(edit film, place, 300)
  }

  creep(edit film, point(290.0, 440.0), 600)
  play_out(edit film)
  film
}
