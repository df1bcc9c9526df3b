// The few strokes from which everything else is drawn.
import browser
import math { tau }
import /site/src/rules/geometry { Point }
import /site/src/rules/valley
import ./raster

pub type Pen = CanvasRenderingContext2D

pub const ink = "#211c1a"

pub fn pen_of(canvas: HTMLCanvasElement) -> Pen {
  canvas.get_context("2d") else panic("every canvas here is a 2D one")
}

// A canvas that's kept off the page, to be copied from.
pub fn sheet(columns: Int = raster.columns, rows: Int = raster.rows) -> HTMLCanvasElement {
  canvas = document.create_element("canvas")
  canvas.width = columns
  canvas.height = rows
  canvas
}

pub fn sheet_of(pixels: [u8], columns: Int = raster.columns) -> HTMLCanvasElement {
  canvas = sheet(columns, pixels.size / 4 / columns)
  pen_of(canvas).put_image_data(ImageData(Uint8ClampedArray(pixels), columns), 0, 0)
  canvas
}

pub fn lay(pen: Pen, sheet: HTMLCanvasElement) {
  pen.draw_image(sheet, 0, 0, valley.width, valley.height)
}

pub fn wash(pen: Pen, color: Str) {
  pen.fill_style = color
  pen.fill_rect(0, 0, valley.width, valley.height)
}

// Readies a pen to draw in the valley's units.
pub fn ready(pen: Pen) {
  pen.set_transform(raster.scale, 0, 0, raster.scale, 0, 0)
  pen.line_cap = :round
  pen.line_join = :round
}

pub fn oval(pen: Pen, center: Point, across: F64, down: F64) {
  pen.begin_path()
  pen.ellipse(center.x, center.y, across, down, 0, 0, tau)
}

pub fn line(pen: Pen, places: [Point]) {
  pen.begin_path()
  for place in places { pen.line_to(place.x, place.y) }
}

// A line from the first place to the last, which rounds off the corners between.
pub fn curve(pen: Pen, places: [Point]) {
  pen.begin_path()
  for i, place in places {
    if i == 0 or i == places.size - 1 {
      pen.line_to(place.x, place.y)
    } else {
      end = if i == places.size - 2 { places[i + 1] } else { place.mix(places[i + 1], 0.5) }
      pen.quadratic_curve_to(place.x, place.y, end.x, end.y)
    }
  }
}

pub fn fill(pen: Pen, color: Str) {
  pen.fill_style = color
  pen.fill()
}

pub fn stroke(pen: Pen, color: Str, width: F64) {
  pen.stroke_style = color
  pen.line_width = width
  pen.stroke()
}

// Whatever `draw` changes about the pen is put back afterward.
pub fn apart(pen: Pen, draw: fn()) {
  pen.save()
  draw()
  pen.restore()
}
