// The signs that a cartoon uses in place of speech: sighs, sweat, hearts and sparkles.
import browser
import math { pi, tau }
import /site/src/rules/geometry { Point, at_angle, point }
import ./acting { Expression }
import ./strokes { Pen, fill, ink, line, oval, stroke }

// They're drawn around a face that's at the origin, and that looks the way of `inward`.
pub fn draw(pen: Pen, look: Expression, inward: F64, year: Int) {
  stream(pen, look.sigh, F64(year) / 150.0, (_, age) => {
    draw_puff(
      pen,
      point(inward * (30.0 + 75.0 * age), 28.0 - 50.0 * age * age),
      (4.0 + 8.0 * age) * look.sigh,
    )
  })

  stream(pen, look.sweat, F64(year) / 36.0, (i, age) => {
    draw_drop(
      pen,
      at_angle(-2.7 + F64(i) * 1.1) * (52.0 + 28.0 * age) + point(0.0, 18.0 * age * age),
    )
  })

  stream(pen, look.love, F64(year) / 330.0 + inward * 0.08, (i, age) => {
    draw_heart(
      pen,
      point(inward * 36.0 + 10.0 * (age * 7.0 + F64(i)).sin(), -52.0 - 70.0 * age),
      5.0 + 5.0 * age,
    )
  })

  stream(pen, look.delight, F64(year) / 70.0, (i, age) => {
    for turn in [-1.9, -0.4] {
      draw_sparkle(pen, at_angle(turn + F64(i) * 0.5) * (56.0 + 34.0 * age), 8.0 + 7.0 * age)
    }
  })
}

// Draws three signs, each of which fades in and out as its age goes from 0 to 1.
fn stream(pen: Pen, strength: F64, time: F64, draw_one: fn(Int, F64)) {
  if strength < 0.03 { return }
  for i in 0..3 {
    age = (time + F64(i) / 3.0).floor_mod(1.0)
    pen.global_alpha = min(1.0, strength * (age * pi).sin() * 1.8)
    draw_one(i, age)
  }
}

fn draw_puff(pen: Pen, center: Point, size: F64) {
  pen.begin_path()
  for lobe in 0..5 {
    angle = F64(lobe) * tau / 5.0
    pen.arc(
      center.x + angle.cos() * size,
      center.y + angle.sin() * size * 0.6,
      size * 0.62,
      angle - 1.3,
      angle + 1.3,
    )
  }

  pen.close_path()
  fill(pen, "#fffdf4")
  stroke(pen, ink, 1.2)
}

fn draw_sparkle(pen: Pen, center: Point, size: F64) {
  line(pen, List.filled_by(8, i => {
    center + at_angle(F64(i) * tau / 8.0) * (if i % 2 == 0 { size } else { size * 0.35 })
  }))

  pen.close_path()
  fill(pen, "#ffe9a0")
  stroke(pen, ink, 1.2)
}

fn draw_drop(pen: Pen, center: Point) {
  pen.begin_path()
  pen.arc(center.x, center.y, 4.2, -0.4, pi + 0.4)
  pen.line_to(center.x, center.y - 10.0)
  pen.close_path()
  fill(pen, "#cfe6ee")
  stroke(pen, ink, 1.3)
}

pub fn draw_heart(pen: Pen, center: Point, size: F64) {
  pen.begin_path()
  pen.arc(center.x - size / 2.0, center.y, size * 0.55, pi * 0.78, -0.4)
  pen.arc(center.x + size / 2.0, center.y, size * 0.55, pi + 0.4, pi * 0.22)
  pen.line_to(center.x, center.y + size * 1.25)
  pen.close_path()
  fill(pen, "#ec8892")
  stroke(pen, ink, 1.2)
}
