import /site/src/helpers/maps { map_after }
import /site/src/rules/chronicle { Deed, Who }
import ./raster { column_at, row_at }

// These lakes' brooks run through the thickest of the woods.
fn wooded_lakes() -> Terrain {
  lakes = [
    (120.0, 700.0), (600.0, 690.0), (640.0, 560.0), (660.0, 440.0), (1160.0, 700.0),
    (1170.0, 380.0),
  ]
  map_after(lakes.map(((x, y)) => (Who.he, point(x, y), Deed.hesitated(150)))).terrain
}

test "no tree stands in a brook, or hides it" {
  set_time_limit(120s)
  terrain = wooded_lakes()
  places = terrain.water.brooks.flat_map(brook => brook.course)
  woods = trees(Mountains(), terrain)
  expect woods.count(site => distance_from(places, site.place) < 30.0) > 20
  for site in woods {
    for place in places {
      (aside, up) = ((place.x - site.place.x).abs(), site.place.y - place.y)
      expect not (-2.0 < up < site.height * 0.9 + 2.0 and aside < (site.height - up) * 0.32 + 2.0)
    }
  }
}

test "a brook is the color of a river, and is plainly thinner than the one that it runs into" {
  set_time_limit(120s)
  (terrain, mountains) = (wooded_lakes(), Mountains())
  water = terrain.water
  for brook in water.brooks {
    mouth = brook.course[brook.course.size - 1]
    around = List.filled_by(441, i => mouth + point(F64(i % 21 - 10), F64(i / 21 - 10)) * 0.8)
    deepest = around.max_by(place => water.river.at(place)) else panic("it has 441")
    river = color_at(mountains, terrain, column_at(deepest.x), row_at(deepest.y)) else panic("sky")
    for place in brook.course.filter(it => water.pool.at(it) < -1.0) {
      expect 0.3 < water.brook.at(place) < water.river.at(deepest) * 0.45
      color = color_at(mountains, terrain, column_at(place.x), row_at(place.y)) else panic("sky")
      expect color.green.is_near(river.green, 20.0) and color.blue.is_near(river.blue, 20.0)
    }
  }
}
