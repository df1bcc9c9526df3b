// A glacier's face. It's drawn around the origin, and turns by sliding its features sideways.
import browser
import math { pi }
import /site/src/rules/geometry { Point, at_angle, mix, point }
import /site/src/rules/glacier { Glacier }
import /site/src/rules/valley { Side }
import ./acting { Expression }
import ./ice { lift }
import ./noise { scatter }
import ./strokes { Pen, apart, curve, fill, ink, line, oval, stroke }
import ./signs

// She wears her own edelweiss, and as many more `flowers` as she has had wishes granted.
pub fn draw(pen: Pen, glacier: Glacier, look: Expression, year: Int, flowers: Int = 0) {
  center = glacier.snout() + lift + look.gaze * 5.0
  size = glacier.side.girth / 52.0
  is_blinking = (year + 140 * Int(glacier.side)) % 310 > 300
  apart(pen, () => {
    pen.translate(center.x, center.y)
    pen.scale(size, size)
    pen.rotate(look.tilt * 0.4)
    for outward in [-1.0, 1.0] {
      oval(pen, point(outward * 28.0, 14.0), 11.0, 7.5)
      fill(pen, "rgb(236 120 132 / {look.blush * 0.75})")
      draw_eye(pen, glacier.side, look.gaze, if is_blinking { 1.0 } else { look.eyelids }, outward)
      draw_eyebrow(pen, glacier.side, look, outward)
    }

    draw_mouth(pen, glacier.side, look)
    draw_nose(pen, glacier.side, look.gaze)
    for number in reverse 0..flowers { draw_flower(pen, wreath_place(number), 0.72, "#f7d774") }
    if glacier.side == :hers { draw_flower(pen, point(34.0, -33.0), 1.0, "#fffdf4") }
    signs.draw(pen, look, glacier.side.inward, year)
  })
}

fn draw_eye(pen: Pen, side: Side, gaze: Point, eyelids: F64, outward: F64) {
  center = point(outward * 15.0, -4.0) + gaze * 2.0
  is_shut = eyelids > 0.8
  lid = if is_shut { 2.0 } else { mix(-13.0, 11.0, eyelids) }
  if is_shut {
    curve(pen, [point(-10.0, 1.0), point(0.0, 11.0), point(10.0, 1.0)].map(it => center + it))
    stroke(pen, ink, 2.4)
  } else {
    draw_open_eye(pen, center, gaze, lid)
  }

  if side == :his { return }
  for lash in [0.0, 1.0, 2.0] {
    root = center + point(
      outward * (10.0 - lash * 2.2),
      if is_shut { 1.5 + lash * 2.0 } else { -4.0 - lash * 3.2 },
    )
    line(pen, [
      root,
      root
        + point(outward * (6.0 - lash), if is_shut { 2.0 + lash * 1.5 } else { -2.0 - lash * 1.5 }),
    ])
    stroke(pen, ink, 1.7)
  }
}

fn draw_open_eye(pen: Pen, center: Point, gaze: Point, lid: F64) {
  apart(pen, () => {
    oval(pen, center, 10.0, 12.0)
    fill(pen, "#ffffff")
    pen.clip()
    pupil = center + gaze * 4.2 + point(0.0, 1.0)
    oval(pen, pupil, 5.2, 6.8)
    fill(pen, ink)
    oval(pen, pupil + point(-1.6, -1.8), 1.7, 1.9)
    fill(pen, "#ffffff")
    oval(pen, center + point(0.0, lid - 14.0), 26.0, 14.0)
    fill(pen, "#cfd8d8")
    stroke(pen, ink, 1.8)
  })

  oval(pen, center, 10.0, 12.0)
  stroke(pen, ink, 1.8)
}

// Hers are a pencil line. His are two heaps of rubble.
fn draw_eyebrow(pen: Pen, side: Side, look: Expression, outward: F64) {
  level = -23.0 - look.surprise * 7.0
  inner = point(outward * 8.0, level - look.yearning * 9.0)
  outer =
    point(outward * (if side == :his { 35.0 } else { 25.0 }), level + 2.0 + look.yearning * 4.0)
  if side == :hers {
    curve(pen, [inner, inner.mix(outer, 0.5) - point(0.0, 6.0), outer])
    stroke(pen, ink, 1.8)
    return
  }

  curve(pen, [inner, inner.mix(outer, 0.5) + point(0.0, 1.0), outer])
  stroke(pen, "#332c28", 10.5)
  for tuft in 0..11 {
    root = inner.mix(outer, F64(tuft) / 10.0)
    line(pen, [
      root,
      root + point(outward * (3.0 + F64(tuft) * 0.6), -5.5 - 4.5 * scatter(tuft, 11)),
    ])
    stroke(pen, if tuft % 3 == 1 { "#6b6158" } else { "#332c28" }, 2.6)
  }
}

fn draw_nose(pen: Pen, side: Side, gaze: Point) {
  center = point(gaze.x * 8.0, 12.0 + gaze.y * 3.0)
  size = if side == :his { 11.0 } else { 4.0 }
  oval(pen, center + point(1.0, 2.5), size, size * 0.8)
  fill(pen, "rgb(140 160 168 / 0.45)")
  pen.begin_path()
  pen.ellipse(center.x, center.y, size, size * 0.8, -gaze.x * 0.7, -0.25 * pi, 1.25 * pi)
  fill(pen, "#f7f7f0")
  stroke(pen, ink, 1.8)
}

fn draw_mouth(pen: Pen, side: Side, look: Expression) {
  (half, level) = if side == :his { (13.0, 30.0) } else { (9.0, 25.0) }
  center = point(look.gaze.x * 4.0, level)
  corner = -look.smile * 3.0
  curve(
    pen,
    [point(-half, corner), point(0.0, look.smile * 8.0), point(half, corner)].map(
      it => center + it
    ),
  )
  stroke(pen, ink, 2.2)
  if side == :his { return }

  // She has the painted lips of a silent star.
  for lip in [point(-2.4, -1.2), point(2.4, -1.2), point(0.0, 1.6)] {
    oval(pen, center + lip + point(0.0, look.smile * 2.4), 3.3, 2.5)
    fill(pen, "#5b2f33")
  }
}

// The wreath grows across her brow, and then in rows behind that.
fn wreath_place(number: Int) -> Point {
  (row, column) = (number / 3, number % 3)
  point(13.0 - 21.0 * F64(column) + 10.0 * F64(row % 2), -48.0 - 18.0 * F64(row))
}

fn draw_flower(pen: Pen, center: Point, size: F64, color: Str) {
  for petal in 0..7 {
    angle = F64(petal) * pi / 3.5
    middle = center + at_angle(angle) * (8.0 * size)
    pen.begin_path()
    pen.ellipse(middle.x, middle.y, 7.0 * size, 3.4 * size, angle, 0, 2.0 * pi)
    fill(pen, color)
    stroke(pen, ink, 1.3)
  }

  oval(pen, center, 4.0 * size, 4.0 * size)
  fill(pen, "#d9b96a")
  stroke(pen, ink, 1.3)
}
