import /site/src/helpers/improviser { Improviser }
import /site/src/helpers/players { await_wish, creep, grant, hold, touch, wedded, woo }
import ./courtship { Courtship }
import ./geometry { point }

// The couple at rest, somewhere on their ground.
fn settled_at(place: Point) -> Courtship {
  var film = wedded(2)
  creep(edit film, place, 1800)
  expect film.front().distance_to(place) < 1.0
  film
}

const resting_places = [
  point(300.0, 540.0), point(980.0, 540.0), point(300.0, 700.0), point(980.0, 700.0),
  point(640.0, 540.0), point(500.0, 620.0), point(760.0, 700.0),
]

test "wherever they are, a picnic is clear of their ice, and a creep gets there with time to spare" {
  set_time_limit(120s)
  var film = settled_at(each(resting_places))
  :picnic(spot) = choose(:linger, film.year, film.he.ice, film.she.ice, film.boulders)
    else panic("she passed over the picnic")
  expect 120.0 <= film.front().distance_to(spot) <= 180.0
  expect distance_from(film.he.ice.spine + film.she.ice.spine, spot) > 100.0
  creep(edit film, spot, 600)
  expect film.front().distance_to(spot) < 5.0
}

// Whether the real ice, creeping one way, pushes the boulder within this many years.
fn really_pushes(film: Courtship, way: Point, boulder: Stone, years: Int) -> Bool {
  var his = copy film.he.ice, hers = copy film.she.ice, stone = boulder
  for year in 1..=years {
    _ = couple.pass_year(edit his, edit hers, 1000, couple.center(his, hers) + way * 100.0)
    if couple.push(edit stone, film.year + year, his, hers) { return true }
  }

  false
}

test "she asks for a boulder that the real ice can push in time, and for no other" {
  set_time_limit(300s)
  film = settled_at(each(resting_places))
  for x in [110.0, 215.0, 400.0, 640.0, 850.0, 1090.0] {
    for y in [375.0, 450.0, 480.0, 600.0, 705.0] {
      boulder = Stone { from: point(x, y), to: point(x, y), radius: 19.0 }
      wish = choose(:nudge, film.year, film.he.ice, film.she.ice, [boulder])
      if wish == :boulder {
        expect compass().any(way => really_pushes(film, way, boulder, 1000))
      } else {
        expect wish is :picnic(_)
        beeline = film.front().direction_to(boulder.to)
        for aside in [-0.3, 0.0, 0.3] {
          expect not really_pushes(film, beeline + beeline.across() * aside, boulder, 800)
        }
      }
    }
  }
}

test "with all three boulders pushed far away, she wishes for a picnic, and then for a dance" {
  set_time_limit(120s)
  var film = Courtship(10)

  // He goes around behind them, pushes two to the west, and pushes the third uphill.
  for (x, y, years) in [
    (720.0, 420.0, 850), (720.0, 650.0, 480), (330.0, 650.0, 800), (470.0, 650.0, 320),
    (470.0, 470.0, 380),
  ] {
    creep(edit film, point(x, y), years)
  }

  expect film.boulders.all(boulder => boulder.to.x < 250.0 or boulder.to.y < 400.0)
  woo(edit film, place: point(700.0, 420.0))
  touch(edit film)
  expect await_wish(edit film) is :picnic(_)
  hold(edit film, none, 1000)
  expect await_wish(edit film) == :dance
}

// A creep in one direction, or to the mark, grants her wish from wherever the film has got to.
fn can_be_granted(film: Courtship, wish: Wish) -> Bool {
  if wish != :boulder {
    var doting = copy film
    grant(edit doting)
    return doting.chronicle.grantings() > film.chronicle.grantings()
  }

  compass().any(way => film.boulders.any(it => really_pushes(film, way, it, 1000)))
}

test "in whole films, every wish can be granted at a creep, whatever they were doing when it came" {
  set_time_limit(300s)
  seed = each(0..40)
  var film = Courtship(seed), player = Improviser(seed)
  while film.is_ice_age() {
    earlier = film.marriage.wish()
    player.play_year(edit film)
    if earlier is none and film.marriage.wish() is some(wish) { expect can_be_granted(film, wish) }
  }
}
