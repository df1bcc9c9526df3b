// Puts one frame of the film together, from back to front.
import browser
import /site/src/rules/courtship { Courtship }
import /site/src/rules/meltwater { Rivers }
import ./acting { Faces }
import ./atlas { Atlas }
import ./celluloid
import ./face
import ./forest { Site }
import ./ice
import ./keepsakes
import ./mountains { Mountains }
import ./props
import ./sights { Sights }
import ./sky
import ./strokes { Pen, apart, lay, pen_of, ready, sheet, sheet_of }
import ./summer
import ./terrain { Terrain }
import ./thaw
import ./thoughts
import ./winter

// The parts of the picture that are made once. If it `is_steady`, nothing in it flickers.
pub type Scenery {
  mountains: Mountains,
  backcloth: HTMLCanvasElement,
  grain: HTMLCanvasElement,
  woods: List<Site>,
  is_steady: Bool,
}

pub fn Scenery.new(is_steady: Bool) -> Scenery {
  mountains = Mountains()
  backcloth = sheet_of(winter.pixels(mountains))
  Scenery {
    backcloth,
    grain: celluloid.grain(),
    woods: forest.sites(mountains, 2000),
    mountains,
    is_steady,
  }
}

pub fn draw_winter(pen: Pen, scenery: Scenery, film: Courtship, faces: Faces) {
  draw_wintry_valley(pen, scenery, film)
  if film.marriage.wish() is some(:picnic(spot)) {
    // It lies on the last winter's snow, but under any stone.
    thoughts.draw_blanket(pen, spot, 1.0)
    props.draw_stones(pen, film, stone => stone.place(film.year).distance_to(spot) < 70.0)
  }

  draw_players(pen, film, faces)
  if film.marriage.wish() is some(wish) { thoughts.draw_bubble(pen, wish, film.she.ice.snout()) }
  draw_weather(pen, scenery, film.year)
}

fn draw_wintry_valley(pen: Pen, scenery: Scenery, film: Courtship) {
  flickering_year = if scenery.is_steady { 0 } else { film.year }
  sky.draw_winter(pen, flickering_year)
  lay(pen, scenery.backcloth)
  forest.draw_passing(pen, scenery.woods, flickering_year, film.he.ice, film.she.ice)
  props.draw_stones(pen, film, _ => true)
  thaw.draw_snow_cover(pen, thaw.burial(film.year))
}

// The parts of the picture that are made when the ten thousand years are up.
pub type Ending {
  buried: HTMLCanvasElement,
  land: HTMLCanvasElement,
  rivers: Rivers,
  pub readonly atlas: Atlas,
  pub readonly sights: Sights,
}

pub fn Ending.new(scenery: Scenery, film: Courtship) -> Ending {
  buried = sheet()
  pen = pen_of(buried)
  ready(pen)
  draw_wintry_valley(pen, scenery, film)
  terrain = Terrain(film.chronicle, film.boulders)
  land = summer.paint(scenery.mountains, terrain)
  map = Atlas(terrain, film.she.temperament.name)
  found = Sights(scenery.mountains, terrain, map)
  Ending { buried, land, rivers: terrain.rivers, sights: found, atlas: map }
}

pub fn draw_ending(
  pen: Pen,
  scenery: Scenery,
  ending: Ending,
  film: Courtship,
  faces: Faces,
  seconds: F64,
) {
  draw_landscape(pen, ending, film, faces, if scenery.is_steady { 0.0 } else { seconds })
  draw_weather(pen, scenery, film.year)
}

// The clouds and the currents have drifted for this many seconds.
pub fn draw_landscape(pen: Pen, ending: Ending, film: Courtship, faces: Faces, drift: F64) {
  sky.draw_summer(pen, drift)
  lay(pen, ending.land)
  apart(pen, () => {
    for event in film.chronicle.events {
      if event.deed is :quarreled { keepsakes.mask_crag(pen, event.place) }
    }

    thaw.draw_currents(pen, ending.rivers, drift)
  })

  thaw.draw_ice_sheet(pen, ending.buried, film.year)
  draw_players(pen, film, faces)
}

fn draw_weather(pen: Pen, scenery: Scenery, year: Int) {
  if thaw.winter_left(year) == 0.0 { return }
  if not scenery.is_steady { thaw.draw_snowfall(pen, year) }
  apart(pen, () => {
    pen.global_alpha = thaw.winter_left(year)
    celluloid.draw(pen, scenery.grain, if scenery.is_steady { 0 } else { year })
  })
}

fn draw_players(pen: Pen, film: Courtship, faces: Faces) {
  ice.draw(pen, film.he.ice, film.she.ice)

  // A stone or a blanket that's under the ice shows faintly through it.
  apart(pen, () => {
    pen.global_alpha = 0.2
    props.draw_stones(pen, film, _ => film.is_ice_age())
    if film.marriage.wish() is some(:picnic(spot)) { thoughts.draw_blanket(pen, spot, 1.0) }
  })

  if film.marriage.wish() is some(:picnic(spot)) { thoughts.draw_ring(pen, spot) }
  face.draw(pen, film.she.ice, faces.hers, film.year, flowers: film.chronicle.grantings())
  face.draw(pen, film.he.ice, faces.his, film.year)
  props.draw_stones(pen, film, stone => stone.is_rolling(film.year))
  for iceberg in film.he.icebergs { props.draw_iceberg(pen, iceberg, film.year) }
}
