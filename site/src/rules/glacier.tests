import /site/src/helpers/improviser { Improviser }
import /site/src/helpers/players { touch, woo }
import ./contact
import ./courtship { Courtship }
import ./drape { at_home, creep }
import ./geometry { point }

fn lead(edit ice: Glacier, goal: Point, years: Int) {
  for _ in 0..years { creep(edit ice, ice.heading_for(goal, 1.1)) }
}

test "a glacier gets going slowly, and comes to rest at its goal" {
  var ice = at_home(:his)
  lead(edit ice, point(700.0, 440.0), 8)
  expect ice.velocity == point(0.25, 0.0)
  lead(edit ice, point(700.0, 440.0), 700)
  expect ice.snout().distance_to(point(700.0, 440.0)) < 0.5
  expect ice.spine[0] == point(215.0, 92.0)
}

test "a glacier that's called back slides on for a while" {
  var ice = at_home(:his)
  lead(edit ice, point(900.0, 440.0), 100)
  called_at = ice.snout().x
  lead(edit ice, point(110.0, 440.0), 35)
  expect ice.snout().x > called_at + 15.0
}

fn expect_whole(ice: Glacier) {
  for i in 1..joint_count { expect ice.spine[i].distance_to(ice.spine[i - 1]) < 70.0 }
}

test "the body never tears, wherever it's led" (side: Side, goals: [(u8, u8); 4]) {
  var ice = at_home(side)
  for (x, y) in goals {
    lead(edit ice, valley.floor.nearest(point(F64(x) * 5.0, F64(y) * 3.0)), 250)
    expect_whole(ice)
  }
}

fn expect_whole_throughout(seed: Int) {
  var film = Courtship(seed), player = Improviser(seed)
  while not film.is_over() {
    player.play_year(edit film)
    expect_whole(film.he.ice)
    expect_whole(film.she.ice)
  }
}

test "neither body tears in any year of a film, apart, together or in the thaw" (seed: u16) {
  set_time_limit(300s)
  expect_whole_throughout(seed)
}

test "when he touches her flank, her body doesn't leave her snout behind to join him" {
  set_time_limit(120s)
  expect_whole_throughout(each(55, 131, 1389, 1707, 2398, 2606))
}

test "neither body tears when the thaw finds the couple in a far corner" {
  set_time_limit(120s)
  var film = Courtship(1)
  woo(edit film)
  touch(edit film)
  corner = point(each(0.0, 1280.0), each(0.0, 800.0))
  while not film.is_over() {
    film.pass_year(corner)
    expect_whole(film.he.ice)
    expect_whole(film.she.ice)
  }
}

test "two glaciers touch where their edges meet" {
  var his = at_home(:his), hers = at_home(:hers)
  lead(edit his, point(600.0, 500.0), 900)
  lead(edit hers, point(710.0, 500.0), 900)
  expect contact.find(his, hers) is none

  lead(edit hers, point(707.0, 500.0), 300)
  place = contact.find(his, hers) else panic("their girths add up to 108")
  expect place.distance_to(point(657.5, 500.0)) < 0.5
}

test "a snout that reaches the top of the other glacier touches it there" {
  (visitor, host) = each((Side.his, Side.hers), (Side.hers, Side.his))
  ice = at_home(host)
  shape = List.filled_by(
    joint_count,
    i => peak(visitor).mix(peak(host) + point(55.0 * host.inward, 0.0), share_at(i)),
  )
  (his, hers) = if visitor == :his {
    (Glacier(visitor, shape), ice)
  } else {
    (ice, Glacier(visitor, shape))
  }

  expect contact.find(his, hers) is some(place) and place.distance_to(peak(host)) < 30.0
}
