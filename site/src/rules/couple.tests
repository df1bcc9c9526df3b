import /site/src/helpers/maps { summary_of }
import /site/src/helpers/players { beats, creep, hold, hold_key, play_out, touch, wedded, woo }
import ./contact
import ./courtship { Courtship }
import ./geometry { at_angle }
import ./landscape

test "every temperament can be won with thousands of years to spare" {
  var film = Courtship(each(0..12))
  woo(edit film)
  expect 2500 < film.year < 7000
}

test "once she's willing she waits beside him, and the last step is his" {
  var film = Courtship(1)
  woo(edit film)
  hold(edit film, none, 2000)
  expect film.he.ice.snout().distance_to(film.she.ice.snout()) < 151.0
  expect not film.has_touched()

  touch(edit film)
  meeting = film.chronicle.first_touch() else panic("they haven't touched")
  expect meeting.year == film.year
  expect meeting.place.distance_to(film.he.ice.snout()).is_near(58.0, 1.0)
  expect meeting.place.distance_to(film.she.ice.snout()).is_near(50.0, 1.0)
}

// It's year 4,000, and she has just become willing.
fn wooed_by_the_keys() -> Courtship {
  var film = Courtship(3)
  for _ in 0..8 {
    for way in [1.0, -1.0, 1.0, -1.0] { hold_key(edit film, point(0.0, way), 50) }
    hold(edit film, none, 300)
  }

  film
}

test "if he takes a small step and stops, she comes to his side and waits there for good" {
  var film = wooed_by_the_keys()
  hold_key(edit film, point(1.0, 0.0), 90)
  hold(edit film, none, 1910)
  expect not film.has_touched()
  expect film.he.ice.snout().distance_to(point(337.0, 509.0)) < 1.0
  expect film.he.ice.snout().distance_to(film.she.ice.snout()) <= 150.0
  expect film.she.ice.velocity.length() < 0.001 and contact.find(film.he.ice, film.she.ice) is none
  play_out(edit film)
  expect summary_of(film).contains("rivers that never meet")
}

test "with or without a small step before it, his last step touches her" {
  var film = wooed_by_the_keys()
  hold_key(edit film, point(1.0, 0.0), each(0, 90))
  hold(edit film, none, 6000 - film.year)
  hold_key(edit film, point(1.0, 0.0), 200)
  expect film.chronicle.first_touch()?.year == 6079 and film.he.icebergs.is_empty()
}

test "after they touch, no lead can part them, and they touch only once" {
  var film = Courtship(1)
  woo(edit film)
  touch(edit film)
  hold(edit film, none, 500)
  for lead in [point(1280.0, 0.0), point(0.0, 800.0), point(0.0, 0.0), point(1280.0, 800.0)] {
    for _ in 0..70 {
      hold(edit film, lead, 10)
      expect seam(film.he.ice, film.she.ice).size == joint_count - first_trunk_joint
    }
  }

  play_out(edit film)
  expect beats(film).last_where(beat => beat is not :shared(_) | :married(_)) == :touched
  expect film.chronicle.events.count(event => event.deed is :touched) == 1
}

test "the two of them follow the lead together" {
  var film = Courtship(1)
  woo(edit film)
  touch(edit film)
  hold(edit film, point(800.0, 600.0), 2000)
  expect center(film.he.ice, film.she.ice).distance_to(point(800.0, 600.0)) < 5.0
}

test "either snout alone pushes a boulder, and the furrow is theirs" {
  var film = wedded(1, place: point(290.0, 440.0))
  creep(edit film, point(450.0, 545.0), 900)
  (side, i) = each((valley.Side.his, 1), (valley.Side.hers, 2))
  boulder = copy film.boulders[i]
  goal = boulder.to + point(60.0 * side.inward, 0.0)
  while film.is_ice_age() and film.boulders[i] == boulder { creep(edit film, goal, 1) }

  in_reach = [film.he.ice, film.she.ice].filter(ice => ice.snout().distance_to(boulder.to) <= 80.0)
  expect in_reach.map(ice => ice.side) == [side]
  expect film.boulders[i].is_rolling(film.year + 50)
  expect landscape.survey(film.chronicle).any(it => {
    it.form == :furrow(boulder.to, film.boulders[i].to) and it.cause.who == :both
  })
}

test "her gift stays where it was, though they're led across it" {
  var film = Courtship(10)
  creep(edit film, point(440.0, 520.0), 1500)
  woo(edit film)
  touch(edit film)
  gifts = copy film.she.gifts
  for aside in [-110.0, 110.0] {
    goal = ground.nearest(gifts[0].to + point(aside, 0.0))
    creep(edit film, goal, 900)
    expect film.front().distance_to(goal) < 5.0 and goal.y == gifts[0].to.y
  }

  expect film.she.gifts == gifts
}

test "he can't steal a touch by creeping or by rushing" (seed: u8, moves: [(u8, u8, Bool); 6]) {
  set_time_limit(120s)
  var film = Courtship(seed)
  for (x, y, is_gentle) in moves {
    goal = point(1280.0 - F64(x) * 3.0, F64(y) * 3.0)
    if is_gentle { creep(edit film, goal, 400) } else { hold(edit film, goal, 400) }
  }

  expect not film.has_touched()
}

// Herds her into the lower corner, where her body lies across his way, and goes up beside it.
fn cornered(seed: Int, height: F64) -> Courtship {
  var film = Courtship(seed)
  for (x, years) in [(300.0, 800), (650.0, 1000), (1000.0, 1200)] {
    creep(edit film, point(x, 700.0), years)
  }

  creep(edit film, point(1000.0, height), 650)
  film
}

test "rushing at her in a corner doesn't win her, and she's gone for all six centuries" {
  var film = cornered(1, 420.0)
  hold(edit film, point(1170.0, 705.0), 100)
  hold(edit film, none, 700)
  expect not film.has_touched()
  expect film.chronicle.events.any(event => event.deed is :retreated(_, 600))
}

// He hurries one way for a while, and then keeps still. A touch is only allowed if she's willing.
fn lunge(edit film: Courtship, angle: F64, years: Int) {
  for year in 0..years + 200 {
    film.pass_year(if year < years { film.he.ice.snout() + at_angle(angle) * 600.0 } else { none })
    if film.has_touched() {
      expect film.she.is_willing()
      return
    }
  }
}

test "no lunge at her flank touches her before she's willing" {
  set_time_limit(300s)
  waiting = cornered(each(1, 2), 380.0 + 40.0 * F64(each(0..9)))
  expect not waiting.she.is_willing()
  for angle in -4..=4 {
    for years in [20, 60, 400] {
      var film = copy waiting
      lunge(edit film, F64(angle) * 0.3, years)
    }
  }
}

test "however near he is when he lunges, he either frightens her or touches her, but not both" {
  set_time_limit(300s)
  var creeping = Courtship(1), rushes = 0
  woo(edit creeping)
  hold(edit creeping, none, 1000)
  while not creeping.has_touched() {
    var film = copy creeping
    lunge(edit film, 0.0, 100)
    expect beats(film).has(:rushed) != beats(film).has(:touched)
    if beats(film).has(:rushed) { rushes += 1 }
    creep(edit creeping, creeping.she.ice.snout(), 1)
  }

  expect rushes > 10
}

test "a lunge from close below her, with no room to stop short, is a touch and no rush" {
  var film = Courtship(1)
  woo(edit film)
  expect film.year == 4500
  creep(edit film, point(480.0, 705.0), 1500)
  hold(edit film, point(545.0, 705.0), 200)
  hold(edit film, point(1000.0, 400.0), 60)
  expect film.has_touched()
  expect film.he.icebergs.is_empty() and film.she.is_willing()
}
