// Which comings and goings are sways.
import math { tau }
import /site/src/helpers/players { creep, hold, hold_key, play_out, touch, woo }
import ./courtship { Courtship }
import ./geometry { at_angle }

type Setting = at_home | after_a_rush | nose_to_nose | willing | together

// In each of them, he has been left alone for long enough that no sway is half done.
fn film_in(setting: Setting) -> Courtship {
  var film = Courtship(1)
  match setting {
    :at_home => return film
    :after_a_rush => while film.he.icebergs.is_empty() { film.pass_year(film.she.ice.snout()) }
    :nose_to_nose => creep(edit film, point(1170.0, 500.0), 3000)
    :willing => woo(edit film)
    :together => {
      woo(edit film)
      touch(edit film)
    }
  }

  hold(edit film, none, 600)
  film
}

fn sways_since(film: Courtship, year: Int) -> Int {
  film.chronicle.events.count(it => it.year > year and it.who != :she and it.deed is :swayed(_))
}

const with_shift = 270.0 / 105.0

test "a pointer that keeps still never makes a sway, wherever it's left" {
  set_time_limit(300s)
  before = film_in(each(Setting.all))
  for x in [0.0, 700.0, 900.0, 1010.0, 1100.0, 1280.0] {
    for y in [240.0, 410.0, 500.0, 650.0] {
      var film = copy before
      hold(edit film, point(x, y), 3500)
      expect sways_since(film, before.year) == 0
    }
  }
}

test "nor does a key that's held down, however often he rushes" {
  set_time_limit(120s)
  var film = Courtship(1)
  way = at_angle(F64(each(-1..=1)) * tau / 8.0)
  hold_key(edit film, way * with_shift, 6000)
  expect sways_since(film, 0) == 0
}

test "Down, Up, Down and Up is a sway after a rush, and in time she sways back" {
  var film = film_in(:after_a_rush)
  for way in [1.0, -1.0, 1.0, -1.0] { hold_key(edit film, point(0.0, way), 45) }
  hold(edit film, none, 2000)
  expect film.chronicle.events.filter(it => it.deed is :swayed(_)).map(it => it.who) == [:he, :she]
}

test "a to and fro that the player leads is a sway, in any direction and at any pace" {
  set_time_limit(300s)
  before = film_in(each(Setting.all))
  for heading in 0..8 {
    for years in [35, 60, 150] {
      var by_key = copy before, by_pointer = copy before
      for stroke in 0..6 {
        way = at_angle(F64(heading + stroke * 4) * tau / 8.0)
        hold_key(edit by_key, way, years)
        hold(edit by_pointer, before.front() + way * 60.0, years)
      }

      for film in [by_key, by_pointer] {
        has_touched = film.chronicle.first_touch() != before.chronicle.first_touch()
        expect sways_since(film, before.year) >= 1 or has_touched
      }
    }
  }
}

// He's within rushing distance, and one more turn, to the east, would make a sway.
fn two_turns_near_her() -> Courtship {
  var film = Courtship(1)
  creep(edit film, point(800.0, 410.0), 1300)
  creep(edit film, point(730.0, 410.0), 500)
  for way in [1.0, -1.0] { hold_key(edit film, point(way, 0.0), 60) }
  film
}

test "a rush is neither the last stroke of a sway nor the first" {
  var film = two_turns_near_her()
  while film.he.icebergs.is_empty() { hold_key(edit film, point(with_shift, 0.0), 1) }
  hold(edit film, none, 240)
  for way in each([1.0, -1.0, 1.0], [-1.0, 1.0, -1.0]) { hold_key(edit film, point(way, 0.0), 60) }
  hold(edit film, none, 100)
  expect sways_since(film, 0) == 0
}

test "a lunge that's called off in time is a stroke like any other" {
  var film = two_turns_near_her()
  hold_key(edit film, point(with_shift, 0.0), 36)
  hold(edit film, none, 100)
  expect film.he.icebergs.is_empty() and sways_since(film, 0) == 1
}

test "eight strokes of 30 or 180 years make two sways, but at 25 or 200 they make none" {
  (years, dates): (Int, List<Int>) = each((25, []), (30, [123, 243]), (180, [573, 1113]), (200, []))
  var film = Courtship(1)
  for stroke in 0..8 {
    hold_key(edit film, point(if stroke % 2 == 0 { 1.0 } else { -1.0 }, 0.0), years)
  }

  play_out(edit film)
  his = film.chronicle.events.filter(it => it.who == :he and it.deed is :swayed(_))
  expect his.map(event => event.year) == dates
}
