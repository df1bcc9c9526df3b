// Turns the summer picture into a map, with a way to point at a landform.
import browser
import /site/src/rules/geometry { Area, Point, point }
import /site/src/rules/landscape { Form, Landform, garden_radius, heft }
import /site/src/words/gazetteer { Entry }
import ./ground { offset_from, slant }
import ./raster { Grid }
import ./strokes { Pen, apart, stroke }
import ./terrain { Terrain }
import ./water { Brook }

// The list, the cards, the lettering and the postcard all take their landforms from `entries`.
pub type Atlas { pub readonly entries: List<Entry>, pub readonly brooks: List<Brook>, pool: Grid }

pub fn Atlas.new(carved: Terrain, her_name: Str) -> Atlas {
  entries = gazetteer.entries(carved.landforms, her_name)
  Atlas { entries, brooks: carved.water.brooks, pool: carved.water.pool }
}

// The gravel of a shore is this wide.
const beach = 5.0

pub fn Atlas.entry_at(self, place: Point) -> read Entry? {
  @entries[try entry_at(@entries, place, @brooks, @pool.at(place) < -beach)]
}

// The ground that a landform covers: all that's within `reach` of these lines.
data Footprint { lines: List<(Point, Point)>, reach: F64 }

fn footprint(landform: Landform) -> Footprint {
  size = heft(landform.cause.who)
  match landform.form {
    :lake(center, radius) => around([center], radius + 4.0)
    :valley(path) => along(path, terrain.valley_reach * size)
    :vale(path) => along(path, terrain.vale_reach * size)
    :scoured_ground(path) => along(path, terrain.scouring_reach * size)
    :esker(center, reach) => along(terrain.wriggle(center, reach, size, landform.cause.year), 10.0)
    :furrow(from, to) => along([from, to], 15.0)
    :standing_stone(place) | :confluence(place) => around([place - point(0.0, 7.0)], 25.0)
    :garden(place) => around([place], garden_radius)
    :crag(foot) => along([foot - point(0.0, 6.0), foot - point(0.0, 26.0)], 20.0)
    :kettles(places) => around(places, 15.0)
    :moraines(ridges) => Footprint { lines: ridges.flat_map(it => legs(it.crest())), reach: 10.0 }
  }
}

const brook_reach = 8.0

fn brook_footprint(brook: Brook) -> Footprint { around(brook.overland, brook_reach) }

// A brook is part of its lake.
fn footprints(entry: Entry, brooks: [Brook]) -> List<Footprint> {
  [footprint(entry.landform)]
    + brooks.filter_map(brook => if brook.lake.cause == entry.landform.cause {
      brook_footprint(brook)
    } else {
      none
    })
}

fn around(places: [Point], reach: F64) -> Footprint {
  Footprint { lines: places.map(place => (place, place)), reach }
}

fn along(path: [Point], reach: F64) -> Footprint { Footprint { lines: legs(path), reach } }

fn legs(path: [Point]) -> List<(Point, Point)> {
  List.filled_by(path.size - 1, i => (path[i], path[i + 1]))
}

fn Footprint.distance_to(self, place: Point) -> F64 {
  var least = F64.infinity()
  for (from, to) in @lines { least = min(least, offset_from(from, to, place).length()) }
  least
}

fn Footprint.enters(self, area: Area) -> Bool {
  @lines.any(((from, _)) => offset_from(from, from, area.nearest(from)).length() < @reach)
}

// A brook stands for its lake. It's under the ponds and the top layer, and over all the rest.
fn entry_at(entries: [Entry], place: Point, brooks: [Brook], is_inland: Bool) -> Int? {
  top = topmost(entries, place, is_inland)
  if top is some(entry)
      and (layer(entry.landform.form) == 0 or entry.landform.form is :kettles(_)) {
    return entry.number
  }

  // At a lake, only the brook's very water counts. A shared one stands for the last lake above.
  is_at_lake = top?.landform.form is some(:lake(_, _))
  brook = brooks
      .filter(
        it => brook_footprint(it).distance_to(place) <= if is_at_lake { 3.0 } else { brook_reach }
      )
      .min_by(it => it.bed.size)
    else return top?.number
  entries.first_where(entry => entry.landform.cause == brook.lake.cause)?.number
}

// Where landforms overlap, the one that's on top wins, and after that the nearest. A lake or a pond
// may not fill its footprint, so it isn't named inland.
fn topmost(entries: [Entry], place: Point, is_inland: Bool) -> read Entry? {
  under = entries.filter_map(entry => {
    ground = footprint(entry.landform)
    distance = ground.distance_to(place)
    if distance > ground.reach { return none }
    form = entry.landform.form
    if is_still_water(form) and is_inland { return none }
    if form is :confluence(meeting)
        and not is_inland
        and is_nearer_a_pool(entries, place, meeting) {
      return none
    }

    (layer(form), precedence(form, distance), distance.to_int_clamped(), entry.number)
  })

  (_, _, _, number) = try under.min()
  entries.first_where(entry => entry.number == number)
}

fn is_still_water(form: Form) -> Bool { form is :lake(_, _) | :kettles(_) }

// The meeting is pointed at from a little way off, but not across a pool that lies beside it.
fn is_nearer_a_pool(entries: [Entry], place: Point, meeting: Point) -> Bool {
  from_meeting = offset_from(meeting, meeting, place).length()
  from_meeting > 10.0 and entries.any(entry => {
    ground = footprint(entry.landform)
    is_still_water(entry.landform.form)
      and ground.distance_to(place) < min(ground.reach, from_meeting)
  })
}

// A gift or the meeting may be in the middle of a garden. Then it's named only from close by.
fn precedence(form: Form, distance: F64) -> Int {
  match form {
    :standing_stone(_) | :confluence(_) if distance < 15.0 => 0
    :crag(_) => 1
    :garden(_) => 2
    else => 3
  }
}

// How much there is to see in an area. The smaller landforms, which lie on top, count for more.
pub fn clutter_in(entries: [Entry], brooks: [Brook], area: Area) -> Int {
  entries.sum(entry => {
    is_in = footprints(entry, brooks).any(ground => ground.enters(area))
    if is_in { 6 - layer(entry.landform.form) } else { 0 }
  })
}

// A shore or a wall is ragged, so this allows a little more than the footprint.
pub fn may_hide(upper: Landform, lower: Landform, place: Point) -> Bool {
  if layer(upper.form) > layer(lower.form) { return false }
  ground = footprint(upper)
  ground.distance_to(place) < ground.reach * 1.15
}

// In the picture, each layer hides those that have higher numbers.
fn layer(form: Form) -> Int {
  match form {
    :standing_stone(_) | :confluence(_) | :garden(_) | :crag(_) => 0
    :lake(_, _) | :kettles(_) => 1
    :esker(_, _) | :moraines(_) => 2
    :furrow(_, _) => 3
    :valley(_) | :vale(_) => 4
    :scoured_ground(_) => 5
  }
}

pub fn Atlas.draw_highlight(self, pen: Pen, number: Int) {
  for ground in footprints(@entries[number], @brooks) { light(pen, ground) }
}

fn light(pen: Pen, ground: Footprint) {
  apart(pen, () => {
    pen.scale(1, slant)
    pen.begin_path()
    for (from, to) in ground.lines {
      // Some browsers don't draw a line that has no length.
      pen.move_to(from.x - 0.1, from.y / slant)
      pen.line_to(to.x, to.y / slant)
    }

    stroke(pen, "rgb(255 248 214 / 0.25)", ground.reach * 2.0 + 12.0)
    stroke(pen, "rgb(255 248 214 / 0.3)", ground.reach * 2.0)
  })
}
