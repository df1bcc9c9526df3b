// The last winter buries the valley, and then the ice withdraws up the picture like a curtain.
import browser
import math { tau }
import /site/src/rules/courtship { ice_age_years, thawing_years }
import /site/src/rules/geometry { Point, mix, point, ramp }
import /site/src/rules/meltwater { Rivers }
import /site/src/rules/valley { height, width }
import ./noise { bumps, scatter }
import ./strokes { Pen, apart, curve, fill, ink, lay, line, oval, stroke }

// How deep the last winter's snow is, from 0 to 1.
pub fn burial(year: Int) -> F64 { ramp(F64(ice_age_years - year), 500.0, 40.0) }

// How far the thaw has got, from 0 to 1.
pub fn progress(year: Int) -> F64 {
  (F64(year - ice_age_years) / F64(thawing_years)).clamp(0.0, 1.0)
}

// How much of the old brown print still shows, from 1 to 0.
pub fn winter_left(year: Int) -> F64 { ramp(progress(year), 0.97, 0.72) }

pub fn draw_snow_cover(pen: Pen, depth: F64) {
  if depth == 0.0 { return }
  snow = pen.create_linear_gradient(0, 150, 0, 400)
  snow.add_color_stop(0, "rgb(222 227 224 / 0)")
  snow.add_color_stop(1, "rgb(222 227 224 / {depth * 0.84})")
  pen.fill_style = snow
  pen.fill_rect(0, 0, width, height)
}

pub fn draw_snowfall(pen: Pen, year: Int) {
  flakes = 260.0 * burial(year + 150) * ramp(progress(year), 0.12, 0.0)
  for flake in 0..flakes.to_int_clamped(0, 260) {
    size = 1.2 + 2.2 * scatter(flake, 80)
    x = scatter(flake, 81) * width + F64(year) * size * 0.3
    y = scatter(flake, 82) * height + F64(year) * size * 0.6
    oval(pen, point(x.floor_mod(width), y.floor_mod(height)), size, size)
    fill(pen, "rgb(255 255 250 / 0.9)")
  }
}

// Draws what's left of the buried valley, with a cliff of ice along its lower edge.
pub fn draw_ice_sheet(pen: Pen, buried: HTMLCanvasElement, year: Int) {
  if winter_left(year) == 0.0 { return }
  front = ice_front(progress(year))
  drop = point(0.0, mix(30.0, 8.0, progress(year)))
  apart(pen, () => {
    pen.global_alpha = winter_left(year)
    trace_band(pen, front, drop * 1.6)
    fill(pen, "rgb(30 40 60 / 0.3)")
    trace_band(pen, front, drop)
    fill(pen, "#9fc3cc")
    stroke(pen, ink, 2.5)
    for i, place in front {
      line(pen, [place, place + drop * scatter(i, 83)])
      stroke(pen, "#4d6a72", 1.3)
    }

    line(pen, front + [point(width + 20.0, 0.0), point(-20.0, 0.0)])
    pen.clip()
    lay(pen, buried)
  })
}

// The ice hangs on longest below the two peaks.
fn ice_front(share: F64) -> List<Point> {
  List.filled_by(111, i => {
    x = F64(i) * 12.0 - 20.0
    lobes = ((x - 215.0) / 860.0 * tau).cos() * 42.0 + bumps(x / 90.0, share * 5.0) * 24.0
    point(x, mix(height + 60.0, 130.0, share) + lobes + bumps(x / 22.0, share * 12.0) * 6.0)
  })
}

fn trace_band(pen: Pen, front: [Point], drop: Point) {
  line(pen, front + front.reversed().map(place => place + drop))
}

// Glints that run down the rivers.
pub fn draw_currents(pen: Pen, rivers: Rivers, seconds: F64) {
  apart(pen, () => {
    pen.set_line_dash([5.0, 17.0, 2.0, 11.0])
    pen.line_dash_offset = -seconds * 16.0
    for river in [rivers.his, rivers.hers, rivers.joined] {
      curve(pen, river)
      stroke(pen, "rgb(255 255 255 / 0.85)", 1.4)
    }
  })
}
