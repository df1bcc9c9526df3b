// The sky, in which the years go by so fast that the stars are streaks.
import browser
import math { tau }
import /site/src/rules/geometry { Point, point }
import /site/src/rules/valley
import ./noise { scatter }
import ./strokes { Pen, fill, stroke }

const horizon = 260.0

pub fn draw_winter(pen: Pen, year: Int) {
  shade(pen, "#2f2a27", "#c9bda4")
  for star in 0..70 {
    start = scatter(star, 1) * tau + F64(year) * 0.0016
    pen.begin_path()
    pen.arc(
      valley.middle,
      330,
      170.0 + scatter(star, 2) * 560.0,
      start,
      start + 0.3 + scatter(star, 3) * 0.6,
    )
    stroke(pen, "rgb(250 242 222 / {0.1 + scatter(star, 4) * 0.3})", 1.1)
  }

  draw_clouds(pen, F64(year) * 0.5, "rgb(236 226 204 / 0.22)")
}

pub fn draw_summer(pen: Pen, seconds: F64) {
  shade(pen, "#6fa3c4", "#f7e3c2")
  draw_clouds(pen, seconds * 4.0, "rgb(255 252 244 / 0.7)")
}

fn shade(pen: Pen, above: Str, below: Str) {
  sky = pen.create_linear_gradient(0, 0, 0, horizon)
  sky.add_color_stop(0, above)
  sky.add_color_stop(0.8, below)
  pen.fill_style = sky
  pen.fill_rect(0, 0, valley.width, horizon)
}

fn draw_clouds(pen: Pen, blown: F64, color: Str) {
  for cloud in 0..6 {
    x = (F64(cloud) * 283.0 + blown * (0.6 + scatter(cloud, 5))).floor_mod(valley.width + 400.0)
    trace_cloud(pen, point(x - 200.0, 60.0 + scatter(cloud, 6) * 90.0), cloud)
    fill(pen, color)
  }
}

// A row of half circles on a flat base.
fn trace_cloud(pen: Pen, base: Point, cloud: Int) {
  pen.begin_path()
  for puff in -3..=3 {
    radius = 24.0 - F64(puff.abs()) * 4.5 + scatter(cloud, puff) * 9.0
    pen.ellipse(base.x + F64(puff) * 24.0, base.y, radius * 1.4, radius * 0.8, 0, tau / 2.0, tau)
  }
}
