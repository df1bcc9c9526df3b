import math
import /site/src/helpers/maps { length_of }
import /site/src/rules/geometry { distance_from }
import ./watershed { pixel_at }

// A brook of his, from (100, 500) to wherever x is 300.
fn course_over(watershed: Watershed, obstacles: [Obstacle]) -> List<Point> {
  chart = Chart(watershed, :his, obstacles)
  way = chart.cheapest_way(point(100.0, 500.0), _ => 1.0, place => place.x > 300.0)
    else panic("there's always a way")
  chart.winding(chart.smoothed(way.places, _ => 1.0))
}

test "over open ground a brook takes the short way, and winds a little" {
  course = course_over(Watershed(none), [])
  expect course[0] == point(100.0, 500.0) and course[course.size - 1].x > 300.0
  expect 205.0 < length_of(course) < 225.0
  expect course.all(place => (place.y - 500.0).abs() < 8.0)
  expect course.any(place => place.y < 497.0) and course.any(place => place.y > 503.0)
}

test "a brook goes around an obstacle, and its bends keep off it too" {
  center = point(200.0, each(480.0, 500.0, 510.0))
  course = course_over(Watershed(none), [Obstacle { center, cramped: 30.0 }])
  expect course.all(place => ground.distance(center, place) > 27.0) and length_of(course) < 240.0
}

test "a brook crosses its own basin's water, and keeps well away from another's" {
  basin = each(Basin.his, Basin.hers)
  wall = List.filled_by(101, i => point(200.0, 450.0 + F64(i)))
  var watershed = Watershed(none)
  for place in wall { watershed.admit(pixel_at(place), basin) }
  course = course_over(watershed, [])
  expect course.all(place => distance_from(wall, place) > 11.0) == (basin == :hers)
}

test "a brook that's hemmed in leaves by cramped ground, and not by barred" {
  start = point(100.0, 500.0)
  ring = List.filled_by(24, i => {
    center = start + geometry.at_angle(F64(i) * math.tau / 24.0) * 50.0
    Obstacle { center, barred: if center.x > 70.0 { 14.0 } else { 0.0 }, cramped: 14.0 }
  })

  course = course_over(Watershed(none), ring)
  expect ring.all(it => course.all(place => ground.distance(it.center, place) > it.barred - 3.0))
}

test "even a short brook has a bend, in proportion" {
  line = List.filled_by(7, i => point(100.0 + 3.2 * F64(i), 500.0))
  swings = Chart(Watershed(none), :his, []).winding(line).map(place => (place.y - 500.0).abs())
  expect swings.max() is some(widest) and 1.5 < widest < 4.0
}
