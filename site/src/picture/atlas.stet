// Turns the summer picture into a map, with lettering and a way to point at a landform.
import browser
import /site/src/rules/geometry { Area, Point, point }
import /site/src/rules/landscape { Form, Landform, heft }
import /site/src/rules/valley
import /site/src/words/gazetteer { Entry }
import ./ground { offset_from, slant }
import ./strokes { Pen, apart, ink, line, stroke }
import ./terrain

// The ground that a landform covers: all that's within `reach` of these lines.
data Footprint { lines: List<(Point, Point)>, reach: F64 }

fn footprint(landform: Landform) -> Footprint {
  size = heft(landform.cause.who)
  match landform.form {
    :lake(center, radius) => around([center], radius + 4.0)
    :valley(path) => along(path, terrain.valley_reach * size)
    :vale(path) => along(path, terrain.vale_reach * size)
    :scoured_ground(path) => along(path, terrain.scouring_reach * size)
    :esker(center, reach) => along(terrain.wriggle(center, reach, size, landform.cause.year), 10.0)
    :furrow(from, to) => along([from, to], 15.0)
    :standing_stone(place) | :confluence(place) => around([place - point(0.0, 7.0)], 25.0)
    :kettles(places) => around(places, 15.0)
    :moraines(ridges) => Footprint { lines: ridges.flat_map(it => legs(it.crest())), reach: 10.0 }
  }
}

fn around(places: [Point], reach: F64) -> Footprint {
  Footprint { lines: places.map(place => (place, place)), reach }
}

fn along(path: [Point], reach: F64) -> Footprint { Footprint { lines: legs(path), reach } }

fn legs(path: [Point]) -> List<(Point, Point)> {
  List.filled_by(path.size - 1, i => (path[i], path[i + 1]))
}

fn Footprint.distance_to(self, place: Point) -> F64 {
  var least = F64.infinity()
  for (from, to) in @lines { least = min(least, offset_from(from, to, place).length()) }
  least
}

// Where landforms overlap, the one that's on top wins, and after that the nearest.
pub fn entry_at(entries: [Entry], place: Point) -> Int? {
  under = entries.filter_map(entry => {
    ground = footprint(entry.landform)
    distance = ground.distance_to(place)
    if distance > ground.reach { return none }
    (layer(entry.landform.form), distance.to_int_clamped(), entry.number)
  })

  under.min().map(((_, _, number)) => number)
}

// In the picture, each layer hides those that have higher numbers.
fn layer(form: Form) -> Int {
  match form {
    :standing_stone(_) | :confluence(_) => 0
    :lake(_, _) | :kettles(_) => 1
    :esker(_, _) | :moraines(_) => 2
    :furrow(_, _) => 3
    :valley(_) | :vale(_) => 4
    :scoured_ground(_) => 5
  }
}

pub fn draw_highlight(pen: Pen, entry: Entry) {
  ground = footprint(entry.landform)
  apart(pen, () => {
    pen.scale(1, slant)
    pen.begin_path()
    for (from, to) in ground.lines {
      // Some browsers don't draw a line that has no length.
      pen.move_to(from.x - 0.1, from.y / slant)
      pen.line_to(to.x, to.y / slant)
    }

    stroke(pen, "rgb(255 248 214 / 0.25)", ground.reach * 2.0 + 12.0)
    stroke(pen, "rgb(255 248 214 / 0.3)", ground.reach * 2.0)
  })
}

// A name, the place where it's lettered, and the landform that it points to.
pub data Label { name: Text, center: Point, target: Point }

fn Label.half_width(self) -> F64 { F64(@name.char_count()) * 4.2 + 8.0 }

fn Label.overlaps(self, other: Label) -> Bool {
  gap = @center - other.center
  gap.x.abs() < @half_width() + other.half_width() and gap.y.abs() < 26.0
}

// Letters the first landform of each kind, wherever nearby its name hides the least.
pub fn labels(entries: [Entry]) -> List<Label> {
  var placed = List<Label>()
  for entry in notable(entries) {
    free = spots_for(entry).filter(label => not placed.any(other => label.overlaps(other)))
    if free.min_by(label => hidden_by(label, entries)) is some(label) { placed.push(label) }
  }

  placed
}

fn notable(entries: [Entry]) -> List<Entry> {
  [
    entries.find_where(it => it.landform.form is :confluence(_)),
    entries.find_where(it => it.landform.form is :standing_stone(_)),
    entries.find_where(it => it.landform.form is :lake(_, _) and it.landform.cause.who == :he),
    entries.find_where(it => it.landform.form is :lake(_, _) and it.landform.cause.who == :she),
    entries.find_where(it => it.landform.form is :lake(_, _) and it.landform.cause.who == :both),
    entries.find_where(it => it.landform.form is :valley(_)),
    entries.find_where(it => it.landform.form is :moraines(_)),
    entries.find_where(it => it.landform.form is :kettles(_)),
    entries.find_where(it => it.landform.form is :esker(_, _)),
  ].filter_map(found => found.map(at => entries[at]))
}

const label_offsets = [
  point(0.0, -44.0), point(0.0, 44.0), point(-95.0, -26.0), point(95.0, -26.0), point(-95.0, 26.0),
  point(95.0, 26.0), point(0.0, -78.0), point(0.0, 78.0),
]

fn spots_for(entry: Entry) -> List<Label> {
  target = entry.landform.form.place()
  margins = Area {
    left: 120.0,
    top: 0.0,
    right: valley.width - 120.0,
    bottom: valley.height - 24.0,
  }

  label_offsets.map(offset => Label {
    name: entry.name,
    center: margins.nearest(target + offset),
    target,
  })
}

fn hidden_by(label: Label, entries: [Entry]) -> Int {
  [-0.9, -0.45, 0.0, 0.45, 0.9].count(share => {
    entry_at(entries, label.center + point(label.half_width() * share, 0.0)) is not none
  })
}

pub fn draw_labels(pen: Pen, all: [Label]) {
  for label in all {
    edge = label.center + point(0.0, (label.target.y - label.center.y).sign() * 11.0)
    line(pen, [edge, label.target + label.target.direction_to(edge) * 10.0])
    stroke(pen, "rgb(33 28 26 / 0.7)", 1.0)
  }

  for label in all { letter(pen, label.name, label.center, 18) }
}

pub fn letter(pen: Pen, text: Str, center: Point, size: Int) {
  pen.font = "italic {size}px 'Iowan Old Style', Palatino, Georgia, 'Liberation Serif', serif"
  pen.text_align = :center
  pen.text_baseline = :middle
  pen.stroke_style = "rgb(250 242 218 / 0.85)"
  pen.line_width = 4
  pen.stroke_text(text, center.x, center.y)
  pen.fill_style = ink
  pen.fill_text(text, center.x, center.y)
}
