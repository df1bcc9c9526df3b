// What she's wishing for: a thought bubble, and for a picnic, a blanket on the ground.
import browser
import math { pi, tau }
import /site/src/rules/geometry { Area, Point, at_angle, point }
import /site/src/rules/marriage { picnic_reach }
import /site/src/rules/stones { Stone }
import /site/src/rules/valley
import /site/src/rules/wishes { Wish }
import ./ground { slant }
import ./props
import ./strokes { Pen, apart, fill, ink, line, oval, stroke }

const paper = "#fffdf4"
const gingham = "#c4372f"

// Half the width and height of the bubble. It's large, so that it can be made out on a phone.
const extent = point(92.0, 70.0)

// It's above her and to the east, since he's always to her west.
pub fn bubble_at(her: Point) -> Area {
  center = point(min(her.x + 158.0, valley.width - extent.x), her.y - 128.0)
  (low, high) = (center - extent, center + extent)
  Area { left: low.x, top: low.y, right: high.x, bottom: high.y }
}

pub fn draw_bubble(pen: Pen, wish: Wish, her: Point) {
  room = bubble_at(her)
  draw_cloud(pen, her + point(70.0, -30.0), point(6.0, 5.0))
  draw_cloud(pen, her + point(90.0, -50.0), point(11.0, 9.0))
  apart(pen, () => {
    pen.translate(room.left + extent.x, room.top + extent.y)
    draw_cloud(pen, Point {}, extent - 2.0)
    match wish {
      :picnic(_) => draw_picnic(pen)
      :dance => draw_notes(pen)
      :boulder => draw_shove(pen)
    }
  })
}

fn draw_cloud(pen: Pen, center: Point, size: Point) {
  lobe = size.y * 0.34
  lobes = List.filled_by(12, i => {
    way = at_angle(F64(i) * tau / 12.0)
    center + point(way.x * (size.x - lobe), way.y * (size.y - lobe))
  })

  for place in lobes {
    oval(pen, place, lobe, lobe)
    stroke(pen, ink, 4.0)
  }

  for place in lobes {
    oval(pen, place, lobe, lobe)
    fill(pen, paper)
  }

  oval(pen, center, size.x - lobe, size.y - lobe)
  fill(pen, paper)
}

// A basket on a blanket.
fn draw_picnic(pen: Pen) {
  draw_blanket(pen, point(0.0, 20.0), 1.3)
  pen.begin_path()
  pen.arc(0, -18, 21, pi, tau)
  stroke(pen, ink, 7.0)
  stroke(pen, "#c99a52", 3.5)
  basket = [point(-29.0, -18.0), point(29.0, -18.0), point(22.0, 14.0), point(-22.0, 14.0)]
  props.draw_solid(pen, basket, "#c99a52", point(48.0, 10.0), 36.0)
}

// A pair of quavers.
fn draw_notes(pen: Pen) {
  for head in [point(-28.0, 32.0), point(22.0, 22.0)] {
    oval(pen, head, 17.0, 13.0)
    fill(pen, ink)
    line(pen, [head + point(13.0, -2.0), head + point(13.0, -62.0)])
    stroke(pen, ink, 7.0)
  }

  line(pen, [point(-12.0, -28.0), point(32.0, -37.0)])
  stroke(pen, ink, 15.0)
}

// A boulder, and an arrow that pushes it.
fn draw_shove(pen: Pen) {
  place = point(26.0, 0.0)
  props.draw_stone(pen, Stone { from: place, to: place, radius: 36.0 }, 0, props.granite)
  tip = point(-23.0, 0.0)
  line(pen, [point(-66.0, 0.0), tip, point(-40.0, -16.0), tip, point(-40.0, 16.0)])
  stroke(pen, ink, 8.0)
}

pub fn draw_blanket(pen: Pen, center: Point, size: F64) {
  (across, back) = (point(15.0, 0.0) * size, point(-4.0, 11.0) * size)
  for column in 0..5 {
    for row in 0..3 {
      trace_patch(pen, center + across * F64(column - 2) + back * F64(row - 1), across, back)
      fill(pen, if (column + row) % 2 == 0 { gingham } else { paper })
    }
  }

  trace_patch(pen, center, across * 5.0, back * 3.0)
  stroke(pen, ink, 2.2)
}

fn trace_patch(pen: Pen, center: Point, across: Point, back: Point) {
  line(
    pen,
    [across + back, across - back, -across - back, back - across].map(it => center + it / 2.0),
  )
  pen.close_path()
}

// Anywhere inside this ring is near enough.
pub fn draw_ring(pen: Pen, spot: Point) {
  apart(pen, () => {
    oval(pen, spot, picnic_reach, picnic_reach * slant)
    pen.set_line_dash([7.0, 9.0])
    stroke(pen, paper, 6.5)
    stroke(pen, gingham, 3.5)
  })
}
