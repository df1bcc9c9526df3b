import math { tau }
import /site/src/helpers/chronicles { chronicle_of }
import /site/src/helpers/improviser { Improviser }
import /site/src/helpers/players { creep, frightened_at, hold, play_out }
import ./courtship { Courtship }
import ./geometry { at_angle, point }

fn forms_left_by(who: Who, film: Courtship) -> List<Form> {
  survey(film.chronicle)
    .filter(landform => landform.cause.who == who)
    .map(landform => landform.form)
}

test "where nothing happened, there are no landforms" { expect survey(Chronicle()).is_empty() }

test "three hesitations and two approaches leave three lakes and two valleys" {
  var film = Courtship(1)

  // He takes a year to get going, which makes 256.
  hold(edit film, none, 255)
  creep(edit film, point(420.0, 400.0), 800)
  creep(edit film, point(600.0, 400.0), 800)
  play_out(edit film)

  [:lake(first, small), :valley(near), :lake(second, _), :valley(far), :lake(third, large)] =
    forms_left_by(:he, film) else panic("he left {forms_left_by(:he, film).size} landforms")
  expect first == point(290.0, 440.0) and small == 30.0 and large > 70.0
  expect second.distance_to(point(420.0, 400.0)) < 1.0
  expect third.distance_to(point(600.0, 400.0)) < 1.0
  expect near[0] == first and near[near.size - 1] == far[0]
  expect far[far.size - 1].distance_to(third) < 10.0
}

test "tapping Right and Down by turns still carves a valley" {
  var film = Courtship(1)
  for year in 0..500 {
    way = if year / 25 % 2 == 0 { point(105.0, 0.0) } else { point(0.0, 105.0) }
    film.pass_year(film.he.ice.snout() + way)
  }

  expect film.he.ice.snout().x > 410.0
  play_out(edit film)
  expect forms_left_by(:he, film).any(form => form is :valley(_))
}

test "however he zigzags, all the ground that he crosses is carved" {
  set_time_limit(300s)
  (heading, turn, years) = (each(0..8), each(1..4), each(20, 25, 28, 35))
  var film = Courtship(1), passed = List<Point>()
  creep(edit film, point(400.0, 540.0), 400)
  for year in 0..600 {
    way = at_angle(F64(heading + turn * (year / years % 2)) * tau / 8.0)
    film.pass_year(film.he.ice.snout() + way * 105.0)
    passed.push(film.he.ice.snout())
  }

  hold(edit film, none, 50)
  marks = forms_left_by(:he, film).flat_map(form => {
    if form is :valley(path) | :scoured_ground(path) { path } else { [] }
  })

  // Scoured rock, which is the narrower, is carved for 40 units around its path.
  for place in passed { expect distance_from(marks, place) < 40.0 }
}

test "an approach that the thaw cuts short is still a valley" {
  var film = Courtship(1)
  hold(edit film, none, 9900)
  creep(edit film, point(900.0, 400.0), 1200)
  expect forms_left_by(:he, film) is [:lake(_, _), :valley(_)]
}

test "a rush leaves a pond for each iceberg, and a ridge for each century of her retreat" {
  var film = Courtship(1)
  while film.he.icebergs.is_empty() { film.pass_year(point(1010.0, 380.0)) }
  play_out(edit film)
  expect forms_left_by(:he, film).has(:kettles(film.he.icebergs.map(iceberg => iceberg.to)))
  expect forms_left_by(:she, film)[0] is :moraines(ridges) and ridges.size == 6
}

test "her gift still stands where it came to rest, though he drives over it" {
  var film = Courtship(1)
  creep(edit film, point(440.0, 520.0), 2400)
  gift = film.she.gifts[0].place(film.year)
  creep(edit film, gift, 600)
  play_out(edit film)
  expect gift.x < 640.0 and forms_left_by(:she, film).has(:standing_stone(gift))
}

test "a lake between the two rivers doesn't join them" {
  his = [450.0, 550.0, 650.0].map(y => point(570.0, y))
  hers = his.map(place => place + point(140.0, 0.0))
  chronicle = chronicle_of([
    (:he, his[0], :wandered(his)),
    (:she, hers[0], :wandered(hers)),
    (:he, point(640.0, 550.0), :hesitated(9000)),
  ])

  expect survey(chronicle)[2].form is :lake(_, radius) and 35.0 < radius < 55.0
}

// The spot that a ridge curves around is 36 behind the middle of its crest.
fn hub_of(crest: [Point]) -> Point {
  middle = crest[crest.size / 2]
  middle + middle.direction_to(crest[0].mix(crest[crest.size - 1], 0.5)) * 36.0
}

fn crests_of(form: Form) -> List<List<Point>> {
  if form is :moraines(ridges) { ridges.map(ridge => ridge.crest()) } else { [] }
}

test "frightened far from home, she leaves six ridges along the bent way that she took" {
  var film = frightened_at(point(760.0, 420.0)), passed = List<Point>()
  while film.she.mood is :retreating(_) {
    passed.push(film.she.ice.snout())
    film.pass_year(none)
  }

  crests = forms_left_by(:she, film).flat_map(form => crests_of(form))
  expect crests.size == 6
  for crest in crests { expect distance_from(passed, hub_of(crest)) < 1.5 }
}

test "in whole films, each ridge marks a spot that she passed, unless she was up her mountain" {
  set_time_limit(300s)
  seed = each(0..60)
  var film = Courtship(seed), player = Improviser(seed)
  var hers: List<Point> = [film.she.ice.snout()]
  while film.is_ice_age() {
    player.play_year(edit film)
    hers.push(film.she.ice.snout())
  }

  for landform in survey(film.chronicle) {
    :retreated(_, years) = landform.cause.deed else continue
    passed = hers[landform.cause.year - 1..=landform.cause.year + years]
    hubs = crests_of(landform.form).map(crest => hub_of(crest))
    expect hubs.size == max(1, years / 100)
    if passed[0].distance_to(refuge(:hers)) < 120.0 {
      expect hubs[0].distance_to(point(1026.0, 355.0)) < 1.0
      for hub in hubs {
        expect hub.y > 285.0 and hub.distance_to(refuge(:hers)) < 121.0
      }
    } else {
      for hub in hubs { expect distance_from(passed, hub) < 0.001 }
    }
  }
}
