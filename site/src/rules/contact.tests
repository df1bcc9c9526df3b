import /site/src/helpers/improviser { Improviser }
import /site/src/helpers/players { creep, hold, woo }
import ./courtship { Courtship, ice_age_years }
import ./geometry { point }

fn expect_apart_unless_touched(film: Courtship) {
  if not film.has_touched() { expect find(film.he.ice, film.she.ice) is none }
}

test "they're apart in every year of a film and its thaw, until she lets him touch her" (
  seed: u16,
) {
  set_time_limit(300s)
  var film = Courtship(seed), player = Improviser(seed)
  while not film.is_over() and not film.has_touched() {
    player.play_year(edit film)
    expect_apart_unless_touched(film)
  }

  expect not film.has_touched() or film.she.is_willing()
}

test "a last step that comes too late to count doesn't carry him into her in the thaw" {
  set_time_limit(300s)
  var waiting = Courtship(1)
  creep(edit waiting, each(point(480.0, 420.0), point(990.0, 400.0), point(200.0, 690.0)), 1800)
  woo(edit waiting, place: waiting.he.ice.snout())
  hold(edit waiting, none, ice_age_years - 260 - waiting.year)

  var touches = 0, misses = 0
  while waiting.is_ice_age() {
    for step in [point(100.0, 0.0), point(400.0, 0.0), point(80.0, -60.0), point(80.0, 60.0)] {
      var film = copy waiting
      while film.year < ice_age_years + 100 and not film.has_touched() {
        film.pass_year(film.he.ice.snout() + step)
        expect_apart_unless_touched(film)
      }

      if film.has_touched() { touches += 1 } else { misses += 1 }
    }

    hold(edit waiting, none, 2)
  }

  expect touches > 50 and misses > 50
}
