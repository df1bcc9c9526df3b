import math { tau }
import ./geometry { point }

fn pause_for(years: Int) -> Event? {
  var pause = Pause()
  for year in 40..40 + years { expect pause.watch(year, :he, point(3.0, 4.0), 0.0) is none }
  pause.watch(40 + years, :he, point(9.0, 9.0), 0.5)
}

test "a hesitation takes a century and a half, and is reported when it ends" {
  expect pause_for(149) is none
  expect pause_for(150) is not none
  expect pause_for(400)
    == Event { year: 40, who: :he, place: point(3.0, 4.0), deed: :hesitated(400) }
}

// The swings that are reported in two and a half periods of a wave.
fn swings(size: F64, period: Int) -> List<F64> {
  var swing = Swing(0.0), found = List<F64>()
  for year in 0..period * 5 / 2 {
    position = size * (tau * F64(year) / F64(period)).sin()
    if swing.watch(position) is some(length) { found.push(length) }
  }

  found
}

test "three turns are a sway, unless they're tiny or centuries apart" {
  expect swings(15.0, 120) == [30.0]
  expect swings(1.5, 120).is_empty()
  expect swings(15.0, 600).is_empty()
}

test "going toward her and then away is an approach and then a wandering" {
  her = point(500.0, 0.0)
  var journey = Journey(:he, Point {}), found = List<Event>()
  for year in 0..=70 {
    x = F64(40 - (year - 40).abs())
    if journey.watch(year, point(x, 0.0), 1.0, her) is some(event) { found.push(event) }
  }

  there = [0.0, 10.0, 20.0, 30.0, 40.0].map(x => point(x, 0.0))
  expect found.map(event => event.deed) == [:approached(there)]
  expect journey.watch(71, there[1], 0.0, her)?.deed == :wandered(there[1..].reversed())
  expect journey.finish() is none
}

test "even the slowest creeping adds up to a journey" {
  var journey = Journey(:he, Point {}), found = 0
  for year in 0..3000 {
    place = point(F64(year) * 0.01, 0.0)
    if journey.watch(year, place, 0.01, point(500.0, 0.0)) is not none { found += 1 }
  }

  expect found == 1
}
