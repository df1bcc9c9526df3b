import /site/src/rules/courtship { Courtship }
import /site/src/rules/landscape
import /site/src/rules/meltwater
import /site/src/rules/players { play_out, sway }
import /site/src/words/gazetteer
import ./raster { column_at, row_at }
import ./terrain { Terrain }

data Finished { film: Courtship, entries: List<Entry>, carved: Terrain }

fn finished(film: Courtship) -> Finished {
  carved = Terrain(landscape.survey(film.chronicle), meltwater.rivers(film.chronicle))
  Finished { entries: gazetteer.entries(film.chronicle, "Eira"), film, carved }
}

fn Finished.labels(self) -> List<Label> { labels(@entries) }

fn Finished.is_wet(self, place: Point) -> Bool {
  @carved.water.wetness(column_at(place.x), row_at(place.y)) > 0.0
}

test "an esker that a lake has drowned isn't lettered, but hers is, and his is still listed" {
  set_time_limit(120s)
  var film = Courtship(1)
  sway(edit film)
  play_out(edit film)
  map = finished(film)
  expect map.entries.any(entry => entry.name == "Foxtrot Esker")
  eskers = map.labels().filter(label => label.name.ends_with("Esker"))
  expect eskers.map(label => label.name) == ["Curtsy Esker"]
  expect not map.is_wet(eskers[0].target)
}
