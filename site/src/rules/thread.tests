import random
import /site/src/helpers/players { creep, hold_key, wedded }
import ./courtship { Courtship }
import ./geometry { at_angle, point }

fn tiffs(film: Courtship) -> List<Int> {
  film.chronicle.events.filter(event => event.deed is :quarreled).map(event => event.year)
}

fn is_red(film: Courtship, way: Point) -> Bool { film.is_thread_red(film.front() + way) }

fn settled_in_the_west() -> Courtship {
  var film = wedded(1)
  creep(edit film, point(320.0, 600.0), 900)
  film
}

test "a lead that's kept 153 or 160 units ahead is red and brings a tiff, and one at 140 is white" {
  var film = settled_in_the_west()
  (reach, expected): (F64, List<Int>) = each((140.0, []), (153.0, [175]), (160.0, [174]))
  began = film.year
  for _ in 0..400 {
    expect is_red(film, point(reach, 0.0)) == (reach > 140.0)
    film.pass_year(film.front() + point(reach, 0.0))
  }

  expect tiffs(film).map(year => year - began) == expected
}

test "drumming on two arrows without Shift brings no tiff" {
  var film = settled_in_the_west()
  hold_key(edit film, at_angle(0.785), 30)
  hold_key(edit film, point(1.0, 0.0), 3)
  for _ in 0..100 {
    for way in [point(0.0, 1.0), point(1.0, 0.0)] { hold_key(edit film, way, 1) }
  }

  expect tiffs(film).is_empty()
}

// The farthest lead in this direction that keeps the thread white, up to 400 units.
fn farthest_white(film: Courtship, angle: F64) -> Point {
  var white = 0.0, red = 400.0
  for _ in 0..12 {
    reach = (white + red) / 2.0
    if is_red(film, at_angle(angle) * reach) { red = reach } else { white = reach }
  }

  expect white > 140.0
  film.front() + at_angle(angle) * white
}

test "a lead that keeps the thread white never brings a tiff, held steady or shaken about" {
  set_time_limit(300s)
  married = wedded(1, place: each(point(290.0, 440.0), point(700.0, 620.0), point(990.0, 380.0)))
  for seed in 0..30 {
    var film = copy married, chance = random.new(seed)
    for _ in 0..4 {
      angle = chance.float() * 6.3
      shake = if chance.chance(0.5) { 0.0 } else { chance.float() * 1.6 }
      for year in 0..chance.between(200, 500) {
        film.pass_year(
          farthest_white(film, if year > 30 and year % 2 == 0 { angle + shake } else { angle })
        )
      }
    }

    expect tiffs(film).is_empty()
  }
}

test "before the touch, the thread turns red from 169 units, but not for a lead up the mountain" {
  film = Courtship(1)
  expect not is_red(film, point(168.0, 0.0)) and is_red(film, point(169.0, 0.0))
  expect not is_red(film, point(0.0, -400.0))
}

test "after the touch, the thread turns red from 146 units" {
  film = settled_in_the_west()
  expect not is_red(film, point(145.0, 0.0)) and is_red(film, point(146.0, 0.0))
}
