// The time until she's willing. last_step.tests goes on from there.
import /site/src/helpers/players { beats, creep, hold, lunge, sway, woo }
import ./geometry { point }

test "every temperament can be won with thousands of years to spare" {
  var film = Courtship(each(0..12))
  woo(edit film)
  expect 2500 < film.year < 7000
}

test "pointing straight at her is a rush, and she's gone for six centuries" {
  var film = Courtship(1)
  hold(edit film, none, 2000)
  while film.he.icebergs.is_empty() { film.pass_year(film.she.ice.snout()) }
  rushed_in = film.year
  hold(edit film, none, 700)
  expect film.he.icebergs.size == 4
  expect film.cues.has(Cue { year: rushed_in, beat: :rushed })
  expect film.cues.has(Cue { year: rushed_in + 600, beat: :returned })
}

test "a rush from afar comes as he gets near enough to frighten her" {
  var film = Courtship(1)
  hold(edit film, none, 1200)
  for _ in 0..500 { film.pass_year(film.she.ice.snout()) }
  hold(edit film, none, 500)
  expect film.cues.filter(cue => cue.beat is :rushed | :returned).map(it => it.year) == [1498, 2098]
}

test "creeping up on her isn't a rush, but she keeps her distance" {
  var film = Courtship(1)
  creep(edit film, point(1170.0, 410.0), 3000)
  expect not beats(film).has(:rushed)
  expect film.he.ice.snout().x > 990.0
  expect film.she.ice.snout().x - film.he.ice.snout().x > 145.0
}

test "hurrying away from her isn't a rush" {
  var film = Courtship(1)
  creep(edit film, point(800.0, 410.0), 1200)
  hold(edit film, point(0.0, 410.0), 200)
  expect film.he.haste() == 1.0 and film.he.icebergs.is_empty()
}

test "she answers a sway with a sway" {
  var film = Courtship(1)
  sway(edit film)
  hold(edit film, none, 1300)
  expect beats(film)[..4] == [:made(:sway), :made(:linger), :looked_up, :answered(:sway)]
}

test "a boulder that's nudged her way earns a gift" {
  var film = Courtship(each(0..4))
  boulder = film.boulders[0].to
  creep(edit film, boulder - point(110.0, 0.0), 400)
  creep(edit film, boulder - point(40.0, 0.0), 2400)
  expect film.boulders[0].to.x > boulder.x + 100.0
  expect film.she.gifts.size == 1
}

test "a boulder that's pushed any other way earns nothing" {
  var film = Courtship(1)
  boulder = film.boulders[1].to
  creep(edit film, boulder - point(0.0, 60.0), 2800)
  expect beats(film).has(:bumped) and film.she.gifts.is_empty()
}

test "a pointer that's left beyond her makes him rush, and neither of them sway" {
  set_time_limit(120s)
  var film = Courtship(1)
  hold(edit film, each(point(1100.0, 500.0), point(1010.0, 410.0)), last_year)
  expect not film.chronicle.events.any(event => event.deed is :swayed(_))
  expect not beats(film).any(beat => beat is :made(:sway) | :answered(:sway))

  rush = film.chronicle.events.first_where(it => it.deed is :rushed(_)) else panic("he didn't rush")
  expect 300 < rush.year < 330 and rush.deed is :rushed(icebergs) and icebergs.size == 4
}

test "he can't steal a touch by creeping or by rushing" (seed: u8, moves: [(u8, u8, Bool); 6]) {
  set_time_limit(120s)
  var film = Courtship(seed)
  for (x, y, is_gentle) in moves {
    goal = point(1280.0 - F64(x) * 3.0, F64(y) * 3.0)
    if is_gentle { creep(edit film, goal, 400) } else { hold(edit film, goal, 400) }
  }

  expect not film.has_touched()
}

// Herds her into the lower corner, where her body lies across his way, and goes up beside it.
fn cornered(seed: Int, height: F64) -> Courtship {
  var film = Courtship(seed)
  for (x, years) in [(300.0, 800), (650.0, 1000), (1000.0, 1200)] {
    creep(edit film, point(x, 700.0), years)
  }

  creep(edit film, point(1000.0, height), 650)
  film
}

test "rushing at her in a corner doesn't win her, and she's gone for all six centuries" {
  var film = cornered(1, 420.0)
  hold(edit film, point(1170.0, 705.0), 100)
  hold(edit film, none, 700)
  expect not film.has_touched()
  expect film.chronicle.events.any(event => event.deed is :retreated(_, 600))
}

test "no lunge at her flank touches her before she's willing" {
  set_time_limit(300s)
  waiting = cornered(each(1, 2), 380.0 + 40.0 * F64(each(0..9)))
  expect not waiting.she.is_willing()
  for angle in -4..=4 {
    for years in [20, 60, 400] {
      var film = copy waiting
      lunge(edit film, F64(angle) * 0.3, years)
    }
  }
}
