// Turns the summer picture into a map, with a way to point at a landform.
import browser
import /site/src/rules/geometry { Point }
import /site/src/words/gazetteer { Entry }
import ./footprints { Footprint }
import ./ground { offset_from, slant }
import ./raster { Grid }
import ./strokes { Pen, apart, stroke }
import ./terrain { Terrain }

pub type Atlas {
  // The list, the cards and the postcard all take their landforms from here.
  pub readonly entries: List<Entry>,
  // Each entry's own comes first, at the entry's number. Then come the brooks', shortest first, so
  // that a shared brook stands for the last lake above.
  pub readonly footprints: List<Footprint>,
  pool: Grid,
}

pub fn Atlas.new(carved: Terrain, her_name: Str) -> Atlas {
  entries = gazetteer.entries(carved.landforms, her_name)
  brooks = carved.water.brooks.sorted_by(brook => brook.bed.size).map(brook => {
    lake = entries.first_where(entry => entry.landform.cause == brook.lake.cause)
      else panic("every brook has a lake")
    Footprint.of_brook(brook, lake)
  })

  Atlas {
    footprints: entries.map(entry => Footprint(entry)) + brooks,
    entries,
    pool: carved.water.pool,
  }
}

// The gravel of a shore is this wide.
const beach = 5.0

// A brook's very water is within this distance of its middle.
const brook_water = 3.0

// Within this distance of the meeting, a pool beside it makes no difference.
const meeting_water = 10.0

// Pointing names the landform that's on top.
pub fn Atlas.entry_at(self, place: Point) -> read Entry? {
  top = try @footprints
    .filter(footprint => footprint.covers(place) and @shows_at(footprint, place))
    .min_by(footprint => footprint.depth_at(place))

  // A lake's footprint is wider than its water, so a brook can be seen running through the edge.
  is_lake = top.layer == :pool and @entries[top.number].landform.form is :lake(_, _)
  @entries[if is_lake { @brook_at(place) else top.number } else { top.number }]
}

fn Atlas.brook_at(self, place: Point) -> Int? {
  @footprints.first_where(it => it.layer == :brook and it.distance_to(place) <= brook_water)?.number
}

// A lake or a pond may not fill its footprint, so it isn't named inland. The meeting is named from
// a little way off, but not across a pool that lies beside it.
fn Atlas.shows_at(self, footprint: Footprint, place: Point) -> Bool {
  is_inland = @pool.at(place) < -beach
  if footprint.layer == :pool { return not is_inland }
  :confluence(meeting) = @entries[footprint.number].landform.form else return true
  distance = offset_from(meeting, meeting, place).length()
  is_inland or distance <= meeting_water or not @has_pool_within(distance, place)
}

fn Atlas.has_pool_within(self, distance: F64, place: Point) -> Bool {
  @footprints.any(it => it.layer == :pool and it.distance_to(place) < min(it.reach, distance))
}

pub fn Atlas.draw_highlight(self, pen: Pen, number: Int) {
  for footprint in @footprints {
    if footprint.number == number { light(pen, footprint) }
  }
}

fn light(pen: Pen, footprint: Footprint) {
  apart(pen, () => {
    pen.scale(1, slant)
    pen.begin_path()
    for (from, to) in footprint.lines {
      // Some browsers don't draw a line that has no length.
      pen.move_to(from.x - 0.1, from.y / slant)
      pen.line_to(to.x, to.y / slant)
    }

    stroke(pen, "rgb(255 248 214 / 0.25)", footprint.reach * 2.0 + 12.0)
    stroke(pen, "rgb(255 248 214 / 0.3)", footprint.reach * 2.0)
  })
}
