// Gardens and crags. They're painted over the ground and the water, and change neither.
import browser
import math { pi, tau }
import /site/src/rules/geometry { Point, at_angle, point }
import /site/src/rules/landscape { garden_radius }
import /site/src/rules/valley
import ./ground { slant }
import ./props
import ./strokes { Pen, fill, ink, line, oval, stroke }
import ./water { Water }

const blooms_in_a_garden = 11
const bloom_radius = 5.5

// They spiral out from the middle, like a sunflower's seeds.
pub fn blooms(center: Point) -> List<Point> {
  List.filled_by(blooms_in_a_garden, i => {
    way = at_angle(F64(i) * 2.4)
    reach = (garden_radius - bloom_radius / 2.0) * (F64(i) / F64(blooms_in_a_garden - 1)).sqrt()
    center + point(way.x, way.y * slant) * reach
  })
}

pub fn draw_garden(pen: Pen, center: Point, water: Water) {
  all = blooms(center).sorted_by(place => place.y)
  for place in all {
    oval(pen, place + point(0.0, 1.5), bloom_radius * 1.3, bloom_radius)
    stroke(pen, "#2b5544", 1.6)
    fill(pen, "#4f9a57")
  }

  for place in all {
    if water.wetness_at(place) > 0.0 { draw_lily(pen, place) } else { draw_daisy(pen, place) }
  }
}

fn draw_daisy(pen: Pen, place: Point) {
  for petal in 0..7 {
    line(pen, [place, place + at_angle(F64(petal) * tau / 7.0) * (bloom_radius - 1.2)])
    stroke(pen, "#fffdf4", 2.4)
  }

  oval(pen, place, 1.8, 1.8)
  fill(pen, "#f2c230")
}

// A cup of pink petals, seen from the side.
fn draw_lily(pen: Pen, place: Point) {
  root = place + point(0.0, 2.0)
  for (color, width) in [("#b8406a", 3.8), ("#ffb3cf", 2.6)] {
    for petal in -2..=2 {
      line(pen, [root, root + at_angle(F64(petal) * 0.6 - pi / 2.0) * (bloom_radius - 0.5)])
      stroke(pen, color, width)
    }
  }
}

// Two dark spires that lean away from each other. They're tall enough to stand in a lake.
const spires = [
  point(-20.0, 3.0), point(-17.0, -12.0), point(-20.0, -19.0), point(-13.0, -39.0),
  point(-4.0, -25.0), point(1.0, -17.0), point(6.0, -24.0), point(15.0, -32.0),
  point(16.0, -14.0), point(20.0, 2.0), point(4.0, 7.0),
]

// Whatever is drawn after this goes behind the crag.
pub fn mask_crag(pen: Pen, foot: Point) {
  line(pen, spires.map(it => foot + it))
  pen.rect(0, 0, valley.width, valley.height)
  pen.clip(:evenodd)
}

pub fn draw_crag(pen: Pen, foot: Point) {
  props.draw_shadow(pen, foot + point(2.0, 3.0), 20.0)
  props.draw_solid(pen, spires.map(it => foot + it), "#6e6672", foot + point(42.0, -8.0), 38.0)
  line(pen, [point(1.0, -17.0), point(-2.0, -9.0), point(2.0, -3.0)].map(it => foot + it))
  stroke(pen, ink, 1.6)
}
