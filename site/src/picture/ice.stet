// The bodies of the glaciers: thick slabs, with a cliff along the near edge and folds across the
// top.
import browser
import math { pi }
import /site/src/rules/couple
import /site/src/rules/geometry { Point, mix, point, ramp }
import /site/src/rules/glacier { Glacier, joint_count, last_joint, share_at }
import ./noise { jitter, scatter }
import ./strokes { Pen, apart, curve, fill, ink, line, oval, stroke }

const thickness = 22.0
const toes = 16
const snow = "#f7f7f0"

// A slice across the body. `slack` is near 1 where the ice has bunched, and 0 where it's stretched.
data Rib { center: Point, forward: Point, girth: F64, slack: F64, depth: F64 }

// A point on the edge of the top, and how far the cliff drops below it.
data Brink { place: Point, depth: F64 }

pub fn draw(pen: Pen, his: Glacier, hers: Glacier) {
  bodies = [ribs(hers), ribs(his)]
  edges = bodies.map(body => edge(body))

  // Each layer is drawn for both before the next, so that where they touch they're one mass.
  for brinks in edges { draw_shadow(pen, brinks) }
  for brinks in edges { draw_cliff(pen, brinks) }
  for i, body in bodies { draw_top(pen, body, edges[i]) }
  draw_seam(pen, couple.seam(his, hers))
}

// The top of the ice is seen this much higher up than the ground on which it lies.
pub const lift = point(0.0, -thickness / 2.0)

fn ribs(ice: Glacier) -> List<Rib> {
  // Without this, the ribs of a tightly bunched body would cross each other.
  stiffening = ice.spine[0].direction_to(ice.snout()) * 45.0
  List.filled_by(joint_count, i => {
    (far_behind, far_ahead) = (ice.spine[max(i - 4, 0)], ice.spine[min(i + 4, last_joint)])
    share = share_at(i)
    Rib {
      center: ice.spine[i] + lift * share,
      forward: far_behind.direction_to(far_ahead + stiffening),
      girth: ice.bulk_at(i, lump: 0.1 * scatter(i, Int(ice.side))),
      slack: ice.slack_at(i),
      depth: thickness * share,
    }
  })
}

// A point on a rib's own circle. At 0 it's straight ahead, and at a quarter turn it's on the edge.
fn Rib.rim(self, angle: F64, reach: F64 = 1.0) -> Point {
  @center + (@forward * angle.cos() + @forward.across() * angle.sin()) * (@girth * reach)
}

// Down one side, around the snout and back up the other.
fn edge(body: [Rib]) -> List<Brink> {
  snout = body[last_joint]
  front = List.filled_by(toes - 1, toe => {
    reach = if toe % 2 == 0 { 1.03 + 0.07 * scatter(toe, 3) } else { 0.97 }
    Brink {
      place: snout.rim(pi * (F64(toe + 1) / F64(toes) - 0.5), reach: reach),
      depth: snout.depth,
    }
  })

  body.map(rib => Brink { place: rib.rim(-pi / 2.0), depth: rib.depth })
    + front
    + body.reversed().map(rib => Brink { place: rib.rim(pi / 2.0), depth: rib.depth })
}

fn Brink.foot(self) -> Point { @place + point(0.0, @depth) }

fn draw_shadow(pen: Pen, brinks: [Brink]) {
  curve(pen, brinks.map(brink => brink.foot() + point(0.6, 0.35) * brink.depth))
  fill(pen, "rgb(28 22 18 / 0.3)")
}

fn draw_cliff(pen: Pen, brinks: [Brink]) {
  for level in [1.0, 0.5] {
    trace_level(pen, brinks, level)
    stroke_fading(pen, ink, 5.0)
  }

  for level in [1.0, 0.75, 0.5, 0.25] {
    trace_level(pen, brinks, level)
    fill(pen, "#93a0a3")
  }

  for i, brink in brinks {
    if brink.depth < thickness / 3.0 { continue }
    line(pen, [brink.place, brink.place.mix(brink.foot(), 0.5 + 0.5 * scatter(i, 4))])
    stroke(pen, "#4d5659", 1.3)
  }

  trace_level(pen, brinks, 0.0)
  stroke_fading(pen, ink, 4.0)
}

// The edge of the ice, at this share of the way down its cliff.
fn trace_level(pen: Pen, brinks: [Brink], level: F64) {
  curve(pen, brinks.map(brink => brink.place.mix(brink.foot(), level)))
}

// An outline fades out toward the peak, so that the glacier grows out of the snow up there.
fn stroke_fading(pen: Pen, color: Str, width: F64) {
  fading = pen.create_linear_gradient(0, 108, 0, 175)
  fading.add_color_stop(0, snow)
  fading.add_color_stop(1, color)
  pen.stroke_style = fading
  pen.line_width = width
  pen.stroke()
}

fn draw_top(pen: Pen, body: [Rib], brinks: [Brink]) {
  apart(pen, () => {
    curve(pen, brinks.map(brink => brink.place))
    fill(pen, snow)
    pen.clip()
    stroke_fading(pen, "#dfe5e2", 14.0)
    for lane in [-0.62, -0.2, 0.3, 0.66] {
      curve(pen, body[..last_joint - 3].map(rib => rib.rim(pi / 2.0, reach: lane)))
      stroke(pen, "rgb(140 160 168 / 0.2)", 1.5)
    }

    for i, rib in body {
      draw_fold(pen, rib, i, rib.center.distance_to(body[last_joint].center))
    }
  })
}

// Folds deepen where there's slack, and fade out before they reach the face.
fn draw_fold(pen: Pen, rib: Rib, number: Int, from_snout: F64) {
  pen.global_alpha =
    mix(0.14, 1.0, rib.slack) * ramp(from_snout, 52.0, 80.0) * ramp(rib.depth, 1.0, 6.0)
  (left, right) = if number % 2 == 0 {
    (1.1, scatter(number, 5))
  } else {
    (scatter(number, 6), 1.1)
  }

  crease = [rib.rim(-1.5, reach: left), rib.rim(0.0, reach: 0.55), rib.rim(1.5, reach: right)]
  curve(pen, crease.map(place => place + rib.forward * 3.0))
  stroke(pen, "rgb(140 160 168 / 0.4)", 6.0)
  curve(pen, crease)
  stroke(pen, "#4d5659", 1.3)
}

// The seam is a band of rubble, as it is where real glaciers meet.
fn draw_seam(pen: Pen, seam: [Point]) {
  if seam.size < 2 { return }

  // It runs on at both ends to the edge of the ice.
  (fork, front) = (seam[0], seam[seam.size - 1])
  along = fork.direction_to(front)
  rubble = List.filled_by(14, i => {
    waver = along.across() * ((F64(i) * 0.8).sin() * 2.5 - 2.0)
    (fork - along * 42.0).mix(front + along * 26.0, F64(i) / 13.0) + waver + lift
  })

  curve(pen, rubble)
  stroke(pen, "rgb(60 52 46 / 0.25)", 16.0)
  stroke(pen, "#332c28", 8.0)
  for i in 0..(rubble.size - 1) * 3 {
    place = rubble[i / 3].mix(rubble[i / 3 + 1], F64(i % 3) / 3.0) + jitter(i, 8) * 4.5
    oval(pen, place, 1.5 + 2.0 * scatter(i, 9), 2.0)
    fill(pen, if i % 4 == 0 { "#7a6f64" } else { ink })
  }
}
