// Saves the finished landscape as a picture to send to someone.
import browser
import ./picture/acting
import ./picture/lettering
import ./picture/raster
import ./picture/scene { Ending }
import ./picture/strokes { pen_of, ready, sheet }
import ./projector
import ./rules/geometry { point }
import ./screen
import ./words/gazetteer

const border = 40
const caption_height = 110

pub fn save() {
  ending = screen.ending else panic("the film is over")
  name = projector.film.she.temperament.name
  caption = gazetteer.summary(ending.atlas.entries)
  card = mounted(landscape(ending), "A Very Slow Courtship of {name}", caption)
  png = await card.blob("image/png") else panic("the browser couldn't make the postcard")
  Files.download(File([png], "a-very-slow-courtship.png"))
}

// It's painted afresh, since the screen may have a landform lit, or be lettered for a phone.
fn landscape(ending: Ending) -> HTMLCanvasElement {
  picture = sheet()
  pen = pen_of(picture)
  ready(pen)
  scene.draw_landscape(pen, ending, projector.film, acting.faces(projector.film), 0.0)
  lettering.draw_labels(
    pen,
    lettering.labels(ending.sights, ending.atlas.footprints, lettering.usual_size),
  )
  picture
}

fn mounted(picture: HTMLCanvasElement, title: Str, caption: Str) -> HTMLCanvasElement {
  card =
    sheet(columns: raster.columns + 2 * border, rows: raster.rows + 2 * border + caption_height)
  pen = pen_of(card)
  pen.fill_style = "#faf2da"
  pen.fill_rect(0, 0, card.width, card.height)
  pen.draw_image(picture, border, border)
  beneath = point(F64(card.width / 2), F64(border + raster.rows))
  lettering.letter(pen, title, beneath + point(0.0, 54.0), 46, F64(raster.columns))
  lettering.letter(pen, caption, beneath + point(0.0, 106.0), 27, F64(raster.columns))
  card
}
