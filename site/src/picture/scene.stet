// Puts one frame of the film together, from back to front.
import browser
import /site/src/rules/courtship { Courtship }
import ./acting { Faces }
import ./face
import ./ice
import ./pen { Pen, lay }
import ./sky

pub fn draw_winter(pen: Pen, backcloth: HTMLCanvasElement, film: Courtship, faces: Faces) {
  sky.draw_winter(pen, film.year)
  lay(pen, backcloth)
  ice.draw(pen, film.he.ice, film.she.ice)
  face.draw(pen, film.she.ice, faces.hers, film.year)
  face.draw(pen, film.he.ice, faces.his, film.year)
}
