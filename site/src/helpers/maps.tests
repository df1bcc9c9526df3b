// The finished map, put together as the page does it, but with no canvas.
import /site/src/picture/atlas { Atlas }
import /site/src/picture/footprints { Footprint }
import /site/src/picture/lettering { Label }
import /site/src/picture/mountains { Mountains }
import /site/src/picture/sights { Sights }
import /site/src/picture/terrain { Terrain }
import /site/src/rules/chronicle { Chronicle, Deed, Who }
import /site/src/rules/courtship { Courtship }
import /site/src/rules/geometry { Point, point }
import /site/src/rules/landscape
import /site/src/rules/stones { Stone }
import /site/src/words/gazetteer
import ./chronicles { chronicle_of }

pub data Finished { chronicle: Chronicle, terrain: Terrain, atlas: Atlas }

pub fn map_of(film: Courtship) -> Finished {
  finished(film.chronicle, film.boulders, film.she.temperament.name)
}

pub fn map_after(deeds: [(Who, Point, Deed)], boulders: [Stone] = []) -> Finished {
  finished(chronicle_of(deeds), boulders, "Eira")
}

fn finished(chronicle: Chronicle, boulders: [Stone], her_name: Str) -> Finished {
  terrain = Terrain(chronicle, boulders)
  Finished { chronicle, atlas: Atlas(terrain, her_name), terrain }
}

// How far into the water a place is. It's negative on land.
pub fn Finished.wetness(self, place: Point) -> F64 { @terrain.water.wetness_at(place) }

// This counts the water's soft edge, which a fish could still swim along.
pub fn Finished.is_wet(self, place: Point) -> Bool { @wetness(place) > -0.5 }

// What the card says when this place is pointed at.
pub fn Finished.name_at(self, place: Point) -> Text? { @atlas.entry_at(place)?.name }

// Finding the sights is slow, so this keeps them for lettering the map at several widths.
pub data Letterer { sights: Sights, footprints: List<Footprint> }

pub fn Finished.letterer(self) -> Letterer {
  Letterer { sights: Sights(Mountains(), @terrain, @atlas), footprints: @atlas.footprints }
}

// The width is the picture's, in CSS pixels.
pub fn Letterer.labels(self, width: Int = 1152) -> List<Label> {
  lettering.labels(@sights, @footprints, lettering.size_at(width))
}

// This needs no carving.
pub fn summary_of(film: Courtship) -> Text {
  gazetteer.summary(gazetteer.entries(landscape.survey(film.chronicle), ""))
}

// A place for each square unit within this distance.
pub fn places_near(spot: Point, reach: Int) -> List<Point> {
  side = 2 * reach + 1
  List
    .filled_by(side * side, i => spot + point(F64(i % side - reach), F64(i / side - reach)))
    .filter(place => place.distance_to(spot) <= F64(reach))
}

pub fn length_of(course: [Point]) -> F64 {
  var length = 0.0
  for i in 1..course.size { length += course[i - 1].distance_to(course[i]) }
  length
}
