// Boulders, gifts, icebergs, and the thread by which he's led.
import browser
import math { pi, tau }
import /site/src/rules/courtship { Courtship }
import /site/src/rules/geometry { Point, at_angle, point, ramp }
import /site/src/rules/stones { Stone }
import /site/src/rules/thread { Thread }
import ./noise { scatter }
import ./strokes { Pen, apart, curve, fill, ink, line, oval, stroke }

pub const granite = "#8d8478"
pub const rose_quartz = "#f2a0aa"
const melting_years = 1100.0

pub fn draw_stones(pen: Pen, film: Courtship, is_wanted: fn(Stone) -> Bool) {
  for boulder in film.boulders.filter(is_wanted) { draw_stone(pen, boulder, film.year, granite) }
  for gift in film.she.gifts.filter(is_wanted) { draw_stone(pen, gift, film.year, rose_quartz) }
}

pub fn draw_stone(pen: Pen, stone: Stone, year: Int, color: Str) {
  place = stone.place(year)
  size = stone.radius
  shape = (size * 100.0).to_int_clamped()

  // It turns as it goes, like a wheel.
  turn = (place.x + place.y * 0.4) / size
  corners = List.filled_by(8, i => {
    place + at_angle(turn + F64(i) * tau / 8.0) * (size * (0.85 + 0.3 * scatter(shape, i)))
  })

  draw_shadow(pen, place + point(0.0, size * 0.75), size)
  draw_solid(pen, corners, color, place + point(0.85, 0.75) * size, size * 1.1)
}

pub fn draw_iceberg(pen: Pen, iceberg: Stone, year: Int) {
  size = iceberg.radius * ramp(F64(year - iceberg.since), melting_years, melting_years / 3.0)
  if size < 1.0 { return }
  ground = iceberg.place(year)
  base = ground - point(0.0, (iceberg.progress(year) * pi).sin() * 34.0)
  lean = iceberg.radius.sin() * 0.3
  outline = [
    point(-1.0, 0.2), point(-0.75, -0.7 - lean), point(-0.35, -0.55), point(lean, -1.6),
    point(0.6, -0.5), point(0.8, -0.75 + lean), point(1.05, 0.2), point(0.1, 0.45),
  ]

  draw_shadow(pen, ground + point(0.0, size * 0.3), size)
  draw_solid(
    pen,
    outline.map(it => base + it * size),
    "#eef7f8",
    base + point(1.9, -0.4) * size,
    size * 1.8,
  )
}

pub fn draw_shadow(pen: Pen, place: Point, size: F64) {
  oval(pen, place + point(size * 0.35, 0.0), size * 1.15, size * 0.4)
  fill(pen, "rgb(28 22 18 / 0.3)")
}

// An inked shape, with a round patch of shade on the side that's away from the sun.
pub fn draw_solid(pen: Pen, corners: [Point], color: Str, shade: Point, shade_size: F64) {
  line(pen, corners)
  pen.close_path()
  stroke(pen, ink, 3.6)
  fill(pen, color)
  apart(pen, () => {
    pen.clip()
    oval(pen, shade, shade_size, shade_size)
    fill(pen, "rgb(30 40 50 / 0.27)")
  })
}

pub fn draw_thread(pen: Pen, thread: Thread) {
  (snout, lead, tension) = (thread.front, thread.lead, thread.tension)
  distance = snout.distance_to(lead)
  color = if thread.is_red() { "#9c2f2a" } else { "#fffaf0" }
  if distance > 70.0 {
    nose = snout + snout.direction_to(lead) * 64.0
    curve(pen, [
      nose,
      nose.mix(lead, 0.5) + point(0.0, (1.0 - tension) * (distance - 64.0) * 0.4),
      lead,
    ])
    pen.set_line_dash([1.0, 7.0])
    stroke(pen, color, 2.8)
    pen.set_line_dash(List<F64>())
  }

  oval(pen, lead, 8.0, 8.0)
  stroke(pen, ink, 4.5)
  stroke(pen, color, 2.4)
}
