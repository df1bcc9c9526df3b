// Puts one frame of the film together, from back to front.
import browser
import /site/src/rules/courtship { Courtship }
import ./acting { Faces }
import ./face
import ./ice
import ./pen { Pen, apart, lay }
import ./props
import ./sky

pub fn draw_winter(pen: Pen, backcloth: HTMLCanvasElement, film: Courtship, faces: Faces) {
  sky.draw_winter(pen, film.year)
  lay(pen, backcloth)
  props.draw_stones(pen, film, _ => true)
  ice.draw(pen, film.he.ice, film.she.ice)

  // A stone that's under the ice shows faintly through it.
  apart(pen, () => {
    pen.global_alpha = 0.2
    props.draw_stones(pen, film, _ => true)
  })

  face.draw(pen, film.she.ice, faces.hers, film.year)
  face.draw(pen, film.he.ice, faces.his, film.year)
  props.draw_stones(pen, film, stone => stone.is_rolling(film.year))
  for iceberg in film.he.icebergs { props.draw_iceberg(pen, iceberg, film.year) }
}
