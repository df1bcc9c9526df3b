// Puts one frame of the film together, from back to front.
import browser
import /site/src/rules/courtship { Courtship }
import ./acting { Faces }
import ./celluloid
import ./face
import ./forest { Site }
import ./ice
import ./mountains { Mountains }
import ./strokes { Pen, apart, lay, sheet_of }
import ./props
import ./sky
import ./winter

// The parts of the picture that are made once. If it `is_steady`, nothing in it flickers.
pub type Scenery {
  backcloth: HTMLCanvasElement,
  grain: HTMLCanvasElement,
  woods: List<Site>,
  is_steady: Bool,
}

pub fn Scenery.new(is_steady: Bool) -> Scenery {
  mountains = Mountains()
  backcloth = sheet_of(winter.pixels(mountains))
  Scenery { backcloth, grain: celluloid.grain(), woods: forest.sites(mountains, 2000), is_steady }
}

pub fn draw_winter(pen: Pen, scenery: Scenery, film: Courtship, faces: Faces) {
  flickering_year = if scenery.is_steady { 0 } else { film.year }
  sky.draw_winter(pen, flickering_year)
  lay(pen, scenery.backcloth)
  forest.draw_passing(pen, scenery.woods, flickering_year, film.he.ice, film.she.ice)
  props.draw_stones(pen, film, _ => true)
  draw_players(pen, film, faces)
  celluloid.draw(pen, scenery.grain, flickering_year)
}

fn draw_players(pen: Pen, film: Courtship, faces: Faces) {
  ice.draw(pen, film.he.ice, film.she.ice)

  // A stone that's under the ice shows faintly through it.
  apart(pen, () => {
    pen.global_alpha = 0.2
    props.draw_stones(pen, film, _ => film.is_courting())
  })

  face.draw(pen, film.she.ice, faces.hers, film.year)
  face.draw(pen, film.he.ice, faces.his, film.year)
  props.draw_stones(pen, film, stone => stone.is_rolling(film.year))
  for iceberg in film.he.icebergs { props.draw_iceberg(pen, iceberg, film.year) }
}
