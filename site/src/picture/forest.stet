// Fir trees. While the centuries are passing, whole woods spring up and die back in seconds.
import browser
import /site/src/rules/geometry { Point, mix, point, ramp }
import /site/src/rules/glacier { Glacier, joint_count, share_at }
import /site/src/rules/valley
import ./mountains { Mountains }
import ./noise { bumps, scatter }
import ./strokes { Pen, fill, line }
import ./thaw

const tree_line = 42.0

// A place where a tree could grow. The lower its `need`, the poorer the ground that will do.
pub data Site { place: Point, height: F64, need: F64 }

// They're in order from back to front.
pub fn sites(mountains: Mountains, count: Size) -> List<Site> {
  everywhere = List.filled_by(count, i => {
    nearness = (F64(i) / F64(count)).pow(1.35)
    Site {
      place: point(scatter(i, 20) * valley.width, mix(250.0, valley.height + 20.0, nearness)),
      height: mix(9.0, 30.0, nearness) * mix(0.75, 1.2, scatter(i, 21)),
      need: scatter(i, 22),
    }
  })

  everywhere.filter(site => 0.0 <= mountains.altitude.at(site.place) < tree_line)
}

pub fn draw_passing(pen: Pen, woods: [Site], year: Int, his: Glacier, hers: Glacier) {
  age = F64(year) / 420.0
  cold = thaw.burial(year) * 2.0
  for site in woods {
    (x, y) = (site.place.x / 190.0, site.place.y / 105.0)
    climate = bumps(x + age, y) + bumps(x - age * 0.8 + 40.0, y + age * 0.5)
    growth = ramp(climate - site.need * 0.7 - cold, 0.02, 0.16)
    if growth < 0.1 { continue }
    room = ramp(min(clearance(his, site.place), clearance(hers, site.place)), 14.0, 50.0)
    if room > 0.1 {
      draw_fir(pen, site.place, site.height * growth * room, "#5a5246", "#332d28")
    }
  }
}

// Roughly how far a place is from the edge of the ice.
fn clearance(ice: Glacier, place: Point) -> F64 {
  var least = valley.width
  for i in 7..joint_count by 3 {
    least = min(least, ice.spine[i].distance_to(place) - ice.girth_at(share_at(i)))
  }

  least
}

const half_a_fir = [
  point(-0.02, -1.0), point(0.17, -0.62), point(0.08, -0.62), point(0.25, -0.36),
  point(0.13, -0.36), point(0.32, -0.1), point(0.04, -0.12), point(0.04, 0.0), point(-0.02, 0.0),
]

pub fn draw_fir(pen: Pen, foot: Point, height: F64, sunny: Str, shady: Str) {
  for (outward, color) in [(-1.0, sunny), (1.0, shady)] {
    line(pen, half_a_fir.map(it => foot + point(it.x * outward, it.y) * height))
    fill(pen, color)
  }
}
