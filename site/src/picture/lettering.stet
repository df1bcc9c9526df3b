// The names on the finished map, and the lines that lead from them.
import browser
import /site/src/rules/geometry { Area, Point, point }
import /site/src/rules/valley
import /site/src/words/gazetteer { Entry }
import ./atlas { entry_at }
import ./strokes { Pen, ink, line, stroke }

// A name, the place where it's lettered, and the landform that it points to.
pub data Label { name: Text, center: Point, target: Point }

fn Label.half_width(self) -> F64 { F64(@name.char_count()) * 4.2 + 8.0 }

pub fn Label.overlaps(self, other: Label) -> Bool {
  gap = @center - other.center
  gap.x.abs() < @half_width() + other.half_width() and gap.y.abs() < 26.0
}

// Letters the first landform of each kind, wherever nearby its name hides the least.
pub fn labels(entries: [Entry]) -> List<Label> {
  var placed = List<Label>()
  for entry in notable(entries) {
    free = spots_for(entry).filter(label => not placed.any(other => label.overlaps(other)))
    if free.min_by(label => hidden_by(label, entries)) is some(label) { placed.push(label) }
  }

  placed
}

fn notable(entries: [Entry]) -> List<Entry> {
  [
    entries.find_where(it => it.landform.form is :confluence(_)),
    entries.find_where(it => it.landform.form is :standing_stone(_)),
    entries.find_where(it => it.landform.form is :lake(_, _) and it.landform.cause.who == :he),
    entries.find_where(it => it.landform.form is :lake(_, _) and it.landform.cause.who == :she),
    entries.find_where(it => it.landform.form is :lake(_, _) and it.landform.cause.who == :both),
    entries.find_where(it => it.landform.form is :valley(_)),
    entries.find_where(it => it.landform.form is :moraines(_)),
    entries.find_where(it => it.landform.form is :kettles(_)),
    entries.find_where(it => it.landform.form is :esker(_, _)),
  ].filter_map(found => found.map(at => entries[at]))
}

const label_offsets = [
  point(0.0, -44.0), point(0.0, 44.0), point(-95.0, -26.0), point(95.0, -26.0), point(-95.0, 26.0),
  point(95.0, 26.0), point(0.0, -78.0), point(0.0, 78.0),
]

fn spots_for(entry: Entry) -> List<Label> {
  target = entry.landform.form.place()
  margins = Area {
    left: 120.0,
    top: 0.0,
    right: valley.width - 120.0,
    bottom: valley.height - 24.0,
  }

  label_offsets.map(offset => Label {
    name: entry.name,
    center: margins.nearest(target + offset),
    target,
  })
}

fn hidden_by(label: Label, entries: [Entry]) -> Int {
  [-0.9, -0.45, 0.0, 0.45, 0.9].count(share => {
    entry_at(entries, label.center + point(label.half_width() * share, 0.0)) is not none
  })
}

pub fn draw_labels(pen: Pen, all: [Label]) {
  for label in all {
    edge = label.center + point(0.0, (label.target.y - label.center.y).sign() * 11.0)
    line(pen, [edge, label.target + label.target.direction_to(edge) * 10.0])
    stroke(pen, "rgb(33 28 26 / 0.7)", 1.0)
  }

  for label in all { letter(pen, label.name, label.center, 18) }
}

pub fn letter(pen: Pen, text: Str, center: Point, size: Int) {
  pen.font = "italic {size}px 'Iowan Old Style', Palatino, Georgia, 'Liberation Serif', serif"
  pen.text_align = :center
  pen.text_baseline = :middle
  pen.stroke_style = "rgb(250 242 218 / 0.85)"
  pen.line_width = 4
  pen.stroke_text(text, center.x, center.y)
  pen.fill_style = ink
  pen.fill_text(text, center.x, center.y)
}
