// Saves the finished landscape as a picture to send to someone.
import browser
import ./picture/atlas
import ./picture/raster
import ./picture/strokes { pen_of, sheet }
import ./projector
import ./rules/geometry { point }
import ./tour
import ./words/gazetteer

const border = 40
const caption_height = 110

pub fn save() {
  name = projector.film.she.temperament.name
  caption = gazetteer.summary(tour.entries)

  // The screen needs a frame in which to be painted without a highlight.
  tour.choose(none)
  for _ in 0..2 { _ = await Window.next_frame() }

  picture = document.element("canvas#screen")
  card = mounted(picture, "A Very Slow Courtship of {name}", caption)
  png = await card.blob("image/png") else panic("the browser couldn't make the postcard")
  Files.download(File([png], "a-very-slow-courtship.png"))
}

fn mounted(picture: HTMLCanvasElement, title: Str, caption: Str) -> HTMLCanvasElement {
  card =
    sheet(columns: raster.columns + 2 * border, rows: raster.rows + 2 * border + caption_height)
  pen = pen_of(card)
  pen.fill_style = "#faf2da"
  pen.fill_rect(0, 0, card.width, card.height)
  pen.draw_image(picture, border, border)
  beneath = point(F64(card.width / 2), F64(border + raster.rows))
  atlas.letter(pen, title, beneath + point(0.0, 54.0), 46)
  atlas.letter(pen, caption, beneath + point(0.0, 106.0), 27)
  card
}
