import /site/src/helpers/improviser { Improviser }
import /site/src/rules/courtship { Courtship }

fn outline(ice: Glacier) -> List<Point> { edge(ribs(ice)).map(brink => brink.place) }

// How far a place is from the edge of a shape. It's negative inside.
fn distance_outside(shape: [Point], place: Point) -> F64 {
  var least = F64.infinity(), is_inside = false
  for i, from in shape {
    to = shape[(i + 1) % shape.size]
    share = (place - from).dot(to - from) / max((to - from).dot(to - from), 1e-9)
    least = min(least, place.distance_to(from.mix(to, share.clamp(0.0, 1.0))))
    if (from.y > place.y) != (to.y > place.y) {
      crossing = from.mix(to, (place.y - from.y) / (to.y - from.y))
      if crossing.x > place.x { is_inside = not is_inside }
    }
  }

  if is_inside { -least } else { least }
}

// The gap between the two tops as they're drawn, up to 20. It's negative if they overlap.
fn drawn_gap(film: Courtship) -> F64 {
  (his, hers) = (outline(film.he.ice), outline(film.she.ice))
  east = his.max_by(place => place.x) else panic("he has an outline")
  west = hers.min_by(place => place.x) else panic("she has an outline")
  var gap = 20.0
  for place in his.filter(it => it.x > west.x - 20.0) {
    gap = min(gap, distance_outside(hers, place))
  }

  for place in hers.filter(it => it.x < east.x + 20.0) {
    gap = min(gap, distance_outside(his, place))
  }

  gap
}

// Each edge has toes and lumps of about 5 units, which the discs that the rules use leave out.
fn expect_touch_to_look_like_one(seed: Int) {
  var film = Courtship(seed), player = Improviser(seed)
  while not film.is_over() and not film.has_touched() {
    if film.year % 20 == 0 { expect drawn_gap(film) > -10.0 }
    player.play_year(edit film)
  }

  if film.chronicle.first_touch() is some(touch) {
    expect -10.0 < drawn_gap(film) < 6.0
    for ice in [film.he.ice, film.she.ice] {
      expect distance_outside(outline(ice), touch.place + lift).abs() < 8.0
    }
  }
}

test "a touch is recorded when and where the ice that's drawn meets" (seed: u16) {
  set_time_limit(300s)
  expect_touch_to_look_like_one(seed)
}

test "he can't sink into the bulge of her flank without touching her" {
  set_time_limit(120s)
  expect_touch_to_look_like_one(each(55, 742, 937, 1188, 1855, 2398))
}
