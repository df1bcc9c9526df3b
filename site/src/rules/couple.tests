import /site/src/helpers/players { beats, creep, hold, play_out, touch, wedded, woo }
import ./courtship { Courtship }
import ./landscape

test "after they touch, no lead can part them, and they touch only once" {
  var film = wedded(1)
  hold(edit film, none, 500)
  for lead in [point(1280.0, 0.0), point(0.0, 800.0), point(0.0, 0.0), point(1280.0, 800.0)] {
    for _ in 0..70 {
      hold(edit film, lead, 10)
      expect seam(film.he.ice, film.she.ice).size == joint_count - first_trunk_joint
    }
  }

  play_out(edit film)
  expect beats(film).last_where(beat => beat is not :shared(_) | :married(_)) == :touched
  expect film.chronicle.events.count(event => event.deed is :touched) == 1
}

test "the two of them follow the lead together" {
  var film = wedded(1)
  hold(edit film, point(800.0, 600.0), 2000)
  expect center(film.he.ice, film.she.ice).distance_to(point(800.0, 600.0)) < 5.0
}

test "either snout alone pushes a boulder, and the furrow is theirs" {
  var film = wedded(1, place: point(290.0, 440.0))
  creep(edit film, point(450.0, 545.0), 900)
  (side, i) = each((valley.Side.his, 1), (valley.Side.hers, 2))
  boulder = copy film.boulders[i]
  goal = boulder.to + point(60.0 * side.inward, 0.0)
  while film.is_ice_age() and film.boulders[i] == boulder { creep(edit film, goal, 1) }

  in_reach = [film.he.ice, film.she.ice].filter(ice => ice.snout().distance_to(boulder.to) <= 80.0)
  expect in_reach.map(ice => ice.side) == [side]
  expect film.boulders[i].is_rolling(film.year + 50)
  expect landscape.survey(film.chronicle).any(it => {
    it.form == :furrow(boulder.to, film.boulders[i].to) and it.cause.who == :both
  })
}

test "her gift stays where it was, though they're led across it" {
  var film = Courtship(10)
  creep(edit film, point(440.0, 520.0), 1500)
  woo(edit film)
  touch(edit film)
  gifts = copy film.she.gifts
  for aside in [-110.0, 110.0] {
    goal = ground.nearest(gifts[0].to + point(aside, 0.0))
    creep(edit film, goal, 900)
    expect film.front().distance_to(goal) < 5.0 and goal.y == gifts[0].to.y
  }

  expect film.she.gifts == gifts
}
