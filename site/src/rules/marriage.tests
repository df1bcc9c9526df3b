import /site/src/helpers/players {
  await_wish, creep, grant, hold, hurry, play_out, sway, touch, touch_year, wedded, woo,
}
import ./contact
import ./couple
import ./courtship { Courtship }
import ./geometry { at_angle, point }
import ./landscape { Landform }

// All their news, dated from the touch.
fn news_of(film: Courtship) -> List<(Int, News)> {
  film.cues.filter_map(cue => {
    if cue.beat is :married(news) { (cue.year - touch_year(film), news) } else { none }
  })
}

fn left_by_both(film: Courtship) -> List<Landform> {
  landscape.survey(film.chronicle).filter(landform => landform.cause.who == :both)
}

fn gardens(film: Courtship) -> List<Landform> {
  left_by_both(film).filter(it => it.form is :garden(_))
}

fn eskers(film: Courtship) -> List<Landform> {
  left_by_both(film).filter(it => it.form is :esker(_, _))
}

test "left alone, she wishes for each thing in turn, and each wish lapses" {
  var film = wedded(1)
  expect film.year < 6000
  play_out(edit film)
  expect news_of(film) == [
    (400, :wished(:linger)), (1400, :lapsed), (1700, :wished(:sway)), (2700, :lapsed),
    (3000, :wished(:nudge)), (4000, :lapsed), (4300, :wished(:linger)), (5300, :lapsed),
  ]
  expect gardens(film).is_empty()
}

test "she begins with her favorite gesture's wish" {
  (seed, favorite) = each((1, Gesture.linger), (2, Gesture.sway), (10, Gesture.nudge))
  var film = wedded(seed)
  hold(edit film, none, 400)
  expect news_of(film) == [(400, :wished(favorite))]
}

fn wedded_in(year: Int) -> Courtship {
  var film = Courtship(1)
  woo(edit film)
  hold(edit film, none, 8000 - film.year)
  var rehearsal = copy film
  touch(edit rehearsal)
  hold(edit film, none, year - rehearsal.year)
  touch(edit film)
  expect touch_year(film) == year
  film
}

test "she makes a wish in year 9,000, but none later" {
  year = each(8600, 8601)
  var film = wedded_in(year)
  play_out(edit film)
  expect news_of(film) == if year == 8600 { [(400, :wished(:linger)), (1400, :lapsed)] } else { [] }
}

test "with no touch she wishes for nothing" {
  var film = Courtship(1)
  play_out(edit film)
  expect not film.cues.any(cue => cue.beat is :married(_))
}

fn await_picnic(edit film: Courtship) -> Point {
  :picnic(spot) = await_wish(edit film) else panic("she wishes for something else")
  spot
}

test "a picnic is granted in the 150th year of stillness, and leaves a garden on their lake" {
  var film = wedded(1)
  grant(edit film)
  (granted_in, front) = (film.year, film.front())
  expect await_wish(edit film) == :dance and film.year == granted_in + 300
  play_out(edit film)

  [garden] = gardens(film) else panic("there are {gardens(film).size} gardens")
  expect garden.form == :garden(front) and garden.cause.deed == :granted(:linger)
  expect garden.cause.year == granted_in
  expect left_by_both(film).any(it => {
    it.form is :lake(center, _) and center == front and it.cause.year + 149 == granted_in
  })
}

test "a picnic has to be within 50 units of the mark, and keeping still to the thaw will do" {
  var film = wedded(1)
  spot = await_picnic(edit film)
  distance = each(47.0, 53.0)
  creep(edit film, spot + spot.direction_to(film.front()) * distance, 420)
  expect film.marriage.wish() is not none
  play_out(edit film)
  expect gardens(film).size == if distance < 50.0 { 1 } else { 0 }
}

test "a picnic that's interrupted begins again" {
  var film = wedded(1)
  spot = await_picnic(edit film)
  creep(edit film, spot, 520)
  creep(edit film, spot + point(20.0, 0.0), 10)
  hold(edit film, none, 150)
  expect gardens(film).is_empty()
  hold(edit film, none, 20)
  expect gardens(film).size == 1
}

test "a sway, and a linger 80 units from the mark, leave their landforms but grant no picnic" {
  var film = wedded(1)
  spot = await_picnic(edit film)
  sway(edit film)
  creep(edit film, spot + spot.direction_to(film.front()) * 80.0, 600)
  expect film.is_lingering() and film.front().distance_to(spot).is_near(80.0, 0.5)
  front = film.front()
  play_out(edit film)
  expect news_of(film)[1] == (1400, :lapsed) and gardens(film).is_empty()
  expect eskers(film).size == 1
  expect left_by_both(film)
    .any(it => it.form is :lake(center, _) and center.distance_to(front) < 1.0)
}

// Keeps still, and then leads a sway that's complete in just this year.
fn sway_in(edit film: Courtship, year: Int) {
  hold(edit film, none, max(0, year - 100 - film.year))
  var rehearsal = copy film, leads = List<Point>()
  while eskers(rehearsal).size == eskers(film).size {
    leads.push(
      film.front() + point(if (leads.size + 12) / 24 % 2 == 0 { 90.0 } else { -90.0 }, 0.0)
    )
    rehearsal.pass_year(leads[leads.size - 1])
  }

  hold(edit film, none, year - leads.size - film.year)
  for lead in leads { film.pass_year(lead) }
  expect eskers(film).last()?.cause.year == year
}

test "only a sway that's completed while the wish lasts grants a dance" {
  set_time_limit(120s)
  var film = wedded(2)
  touched_in = film.year
  hold(edit film, none, 300)
  years = each(-1, 0, 1, 900, 1000, 1001, 1050)
  sway_in(edit film, touched_in + 400 + years)
  play_out(edit film)
  expect news_of(film)[0] == (400, :wished(:sway))
  expect gardens(film).map(it => it.cause.year - touched_in - 400)
    == if 1 <= years <= 1000 { [years] } else { [] }
}

test "a second sway, 200 years after the one that granted a dance, leaves only an esker" {
  set_time_limit(120s)
  var film = wedded(2)
  expect await_wish(edit film) == :dance
  sway_in(edit film, film.year + 900)
  sway_in(edit film, film.year + 200)
  play_out(edit film)
  expect eskers(film).size == 2
    and gardens(film).map(it => it.form) == [:garden(eskers(film)[0].cause.place)]
}

test "a boulder that's pushed with her snout alone grants her wish" {
  var film = wedded(10, place: point(290.0, 440.0))
  expect await_wish(edit film) == :boulder
  boulder = copy film.boulders[2]
  while film.marriage.wish() is not none { creep(edit film, boulder.to, 1) }
  expect film.boulders[2].since == film.year and film.he.ice.snout().distance_to(boulder.to) > 120.0
  expect gardens(film).map(it => (it.form, it.cause.deed))
    == [(:garden(film.front()), :granted(:nudge))]
}

const right = point(1.0, 0.0)

fn crags(film: Courtship) -> List<Landform> { left_by_both(film).filter(it => it.form is :crag(_)) }

// She's wishing for a picnic, and their front is west of x = 500.
fn wishing_in_the_west() -> Courtship {
  var film = wedded(1, place: point(290.0, 440.0))
  _ = await_wish(edit film)
  expect film.front().x < 500.0
  film
}

test "four seconds of hurrying make one tiff, in which the wish lapses and no lead counts" {
  var film = wishing_in_the_west()
  while not film.is_sulking() and film.is_ice_age() { hurry(edit film, right, 1) }
  (began, place) = (film.year, film.front())

  // They take 12 years to get up to a creep.
  expect news_of(film)[1..] == [(562, :quarreled), (562, :lapsed)] and film.marriage.wish() is none
  var unled = copy film
  for year in 1..=300 {
    expect film.is_sulking()
    hurry(edit film, if year < 78 or year / 30 % 2 == 0 { right } else { -right }, 1)
    unled.pass_year(none)
    expect film.he.ice == unled.he.ice and film.she.ice == unled.she.ice
    expect couple.seam(film.he.ice, film.she.ice).size == 6
    expect contact.find(film.he.ice, film.she.ice) is not none
    expect (couple.speed(film.he.ice, film.she.ice) < 0.02) == (year >= 29)
  }

  halted_at = film.front()
  creep(edit film, point(900.0, 600.0), 300)
  expect film.front().distance_to(halted_at) > 100.0
  expect news_of(film)[3..] == [(862, :made_up), (1162, :wished(:sway))]
  play_out(edit film)
  expect crags(film).map(it => (it.form, it.cause.year)) == [(:crag(place), began)]
  expect eskers(film).is_empty() and gardens(film).is_empty()
  expect not left_by_both(film)
    .any(it => it.form is :lake(center, _) and center.distance_to(place) < 60.0)
}

test "stillness after a tiff is counted from when they make up" {
  var film = wishing_in_the_west()
  hurry(edit film, right, 240)
  play_out(edit film)
  made_up_in = crags(film)[0].cause.year + 300
  expect left_by_both(film).last_where(it => it.form is :lake(_, _))?.cause.year == made_up_in + 1
}

test "a tiff between wishes puts off the next one" {
  var film = wishing_in_the_west()
  hold(edit film, none, 1000)
  hurry(edit film, right, 240)
  hold(edit film, none, 600)
  expect news_of(film)[1..]
    == [(1400, :lapsed), (1562, :quarreled), (1862, :made_up), (2162, :wished(:sway))]
}

test "short bursts of hurrying make no tiff, and nor does any amount of creeping" {
  var film = wishing_in_the_west()
  for way in [right, right, right, -right, -right] {
    hurry(edit film, way, 90)
    hold(edit film, none, 30)
  }

  for turn in 0..12 {
    for _ in 0..300 {
      film.pass_year(film.front() + at_angle(F64(turn) * 2.4) * 150.0)
    }
  }

  expect crags(film).is_empty()
}

test "a red thread makes no tiff at the edge of their ground, or before they heed the lead" {
  var at_the_edge = wedded(1)
  creep(edit at_the_edge, point(980.0, 600.0), 1600)
  hurry(edit at_the_edge, right, 1000)
  expect crags(at_the_edge).is_empty()

  var oblivious = wedded(1, place: point(290.0, 440.0))
  hurry(edit oblivious, right, 470)
  expect news_of(oblivious) == [(400, :wished(:linger)), (461, :quarreled), (461, :lapsed)]
}
