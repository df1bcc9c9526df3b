// Puts one frame of the film together, from back to front.
import browser
import /site/src/rules/courtship { Courtship }
import ./ice
import ./pen { Pen, lay }
import ./sky

pub fn draw_winter(pen: Pen, backcloth: HTMLCanvasElement, film: Courtship) {
  sky.draw_winter(pen, film.year)
  lay(pen, backcloth)
  ice.draw(pen, film.he.ice, film.she.ice)
}
