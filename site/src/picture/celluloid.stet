// The wear on an old print: grain, scratches, dust and an unsteady lamp.
import browser
import /site/src/rules/geometry { point }
import /site/src/rules/valley { height, width }
import ./noise { jitter, scatter }
import ./strokes { Pen, apart, curve, line, sheet_of, stroke, wash }

const tile = 320

// A square of light and dark specks.
pub fn grain() -> HTMLCanvasElement {
  var bytes = List<u8>()
  for i in 0..tile * tile {
    level: u8 = if scatter(i, 30) < 0.55 { 20 } else { 245 }
    bytes.extend([level, level, level, u8((scatter(i, 31).powi(2) * 34.0).to_int_clamped(0, 255))])
  }

  sheet_of(bytes, columns: tile)
}

// The wear changes fifteen times a second, as it would in a projector that's cranked by hand.
pub fn draw(pen: Pen, specks: HTMLCanvasElement, year: Int) {
  frame = year / 4
  apart(pen, () => {
    pen.image_smoothing_enabled = false
    pen.fill_style = pen.create_pattern(specks, "repeat") else return
    pen.translate(-scatter(frame, 32) * F64(tile), -scatter(frame, 33) * F64(tile))
    pen.fill_rect(0, 0, width + F64(tile), height + F64(tile))
  })

  wash(pen, "rgb(30 22 14 / {scatter(frame, 34) * 0.03})")
  for flaw in 0..3 {
    draw_scratch(pen, frame, flaw)
    draw_dust(pen, frame * 3 + flaw)
  }
}

fn draw_scratch(pen: Pen, frame: Int, scratch: Int) {
  stretch = frame / (7 + scratch * 5)
  if scatter(stretch, 35 + scratch) > 0.45 { return }
  x = scatter(stretch, 40 + scratch) * width + scatter(frame, 45) * 5.0
  line(pen, [point(x, 0.0), point(x + 3.0, height)])
  stroke(pen, if scratch == 0 { "rgb(20 15 10 / 0.2)" } else { "rgb(255 250 235 / 0.2)" }, 0.9)
}

fn draw_dust(pen: Pen, mote: Int) {
  if scatter(mote, 46) > 0.25 { return }
  place = point(scatter(mote, 47) * width, scatter(mote, 48) * height)
  curve(pen, [place, place + jitter(mote, 49) * 9.0, place + jitter(mote, 50) * 9.0])
  stroke(pen, "rgb(20 15 10 / 0.45)", 1.1)
}
