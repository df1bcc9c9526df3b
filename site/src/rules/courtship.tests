import /site/src/helpers/players { beats, creep, hold, play_out, sway }
import ./geometry { point }
import ./valley

test "left alone, he hesitates for all ten thousand years, and both go home" {
  var film = Courtship(1)
  play_out(edit film)
  expect beats(film) == [:made(:linger), :looked_up, :answered(:linger)]
  his = film.chronicle.events.filter(event => event.who == :he)
  expect his == [Event { year: 1, who: :he, place: point(290.0, 440.0), deed: :hesitated(10_000) }]
  expect film.he.ice.snout().distance_to(valley.refuge(:his)) < 1.0
  expect film.she.ice.snout().distance_to(valley.refuge(:hers)) < 1.0
}

test "pointing straight at her is a rush, and she's gone for six centuries" {
  var film = Courtship(1)
  hold(edit film, none, 2000)
  while film.he.icebergs.is_empty() { film.pass_year(film.she.ice.snout()) }
  rushed_in = film.year
  hold(edit film, none, 700)
  expect film.he.icebergs.size == 4
  expect film.cues.has(Cue { year: rushed_in, beat: :rushed })
  expect film.cues.has(Cue { year: rushed_in + 600, beat: :returned })
}

test "a rush from afar comes as he gets near enough to frighten her" {
  var film = Courtship(1)
  hold(edit film, none, 1200)
  for _ in 0..500 { film.pass_year(film.she.ice.snout()) }
  hold(edit film, none, 500)
  expect film.cues.filter(cue => cue.beat is :rushed | :returned).map(it => it.year) == [1498, 2098]
}

test "creeping up on her isn't a rush, but she keeps her distance" {
  var film = Courtship(1)
  creep(edit film, point(1170.0, 410.0), 3000)
  expect not beats(film).has(:rushed)
  expect film.he.ice.snout().x > 990.0
  expect film.she.ice.snout().x - film.he.ice.snout().x > 145.0
}

test "hurrying away from her isn't a rush" {
  var film = Courtship(1)
  creep(edit film, point(800.0, 410.0), 1200)
  hold(edit film, point(0.0, 410.0), 200)
  expect film.he.haste() == 1.0 and film.he.icebergs.is_empty()
}

test "she answers a sway with a sway" {
  var film = Courtship(1)
  sway(edit film)
  hold(edit film, none, 1300)
  expect beats(film)[..4] == [:made(:sway), :made(:linger), :looked_up, :answered(:sway)]
}

test "a boulder that's nudged her way earns a gift" {
  var film = Courtship(each(0..4))
  boulder = film.boulders[0].to
  creep(edit film, boulder - point(110.0, 0.0), 400)
  creep(edit film, boulder - point(40.0, 0.0), 2400)
  expect film.boulders[0].to.x > boulder.x + 100.0
  expect film.she.gifts.size == 1
}

test "a boulder that's pushed any other way earns nothing" {
  var film = Courtship(1)
  boulder = film.boulders[1].to
  creep(edit film, boulder - point(0.0, 60.0), 2800)
  expect beats(film).has(:bumped) and film.she.gifts.is_empty()
}

test "a lead that's far outside the picture, or isn't a number, keeps him on the valley floor" {
  var film = Courtship(1)
  hold(edit film, point(each(F64.nan(), -1e300), each(F64.infinity(), F64.nan(), -5.0)), 900)
  snout = film.he.ice.snout()
  expect valley.floor.nearest(snout).distance_to(snout) < 1.0
}

test "a pointer that's left beyond her makes him rush, and neither of them sway" {
  set_time_limit(120s)
  var film = Courtship(1)
  hold(edit film, each(point(1100.0, 500.0), point(1010.0, 410.0)), last_year)
  expect not film.chronicle.events.any(event => event.deed is :swayed(_))
  expect not beats(film).any(beat => beat is :made(:sway) | :answered(:sway))

  rush = film.chronicle.events.first_where(it => it.deed is :rushed(_)) else panic("he didn't rush")
  expect 300 < rush.year < 330 and rush.deed is :rushed(icebergs) and icebergs.size == 4
}
