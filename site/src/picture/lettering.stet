// The names on the finished map, and the lines that lead from them.
import browser
import /site/src/rules/geometry { Area, Point, point }
import /site/src/rules/valley
import ./footprints { Footprint, clutter_in }
import ./ground { offset_from }
import ./sights { Sight, Sights }
import ./strokes { Pen, ink, line, stroke }

// Names are this size on a wide screen, in the picture's units.
pub const usual_size = 18
const least_css_pixels = 11

// The size at which names can be read, in a picture that's shown this many CSS pixels wide.
pub fn size_at(shown_width: Int) -> Int {
  require shown_width > 0
  claim result * shown_width >= 11 * 1280 and result >= 18

  max(usual_size, (least_css_pixels * 1280).ceil_div(shown_width))
}

// Names keep below the faces, and below the title card that's laid over the sky.
const page = Area { left: 8.0, top: 220.0, right: valley.width - 8.0, bottom: valley.height - 8.0 }
const faces = [valley.refuge(:his).surroundings(66.0), valley.refuge(:hers).surroundings(66.0)]

// A name, the place where it's lettered, and the place where its line ends.
pub data Label { name: Text, center: Point, target: Point, size: Int }

// Half the width and height of the room that a name is given. It's squeezed if it needs more.
fn extent(name: Str, size: Int) -> Point {
  point(F64(name.char_count()) * 0.235 + 0.45, 0.75) * F64(size)
}

fn Label.box(self) -> Area {
  (low, high) = (@center - extent(@name, @size), @center + extent(@name, @size))
  Area { left: low.x, top: low.y, right: high.x, bottom: high.y }
}

data Line { from: Point, to: Point }

// It leaves from above or below the part of the name that's nearest.
fn Label.line(self) -> Line {
  (gap, leeway) = (@target - @center, extent(@name, @size).x * 0.6)
  start = point(min(max(gap.x, -leeway), leeway), gap.y.sign() * F64(@size) * 0.6)
  Line { from: @center + start, to: @target }
}

// They cross, or come near enough to seem to.
fn Line.meets(self, other: Line) -> Bool {
  (@parts(other) and other.parts(self)) or @grazes_end_of(other) or other.grazes_end_of(self)
}

fn Line.parts(self, other: Line) -> Bool {
  aside = (@to - @from).across()
  aside.dot(other.from - @from) * aside.dot(other.to - @from) < 0.0
}

fn Line.grazes_end_of(self, other: Line) -> Bool {
  min(offset_from(@from, @to, other.from).length(), offset_from(@from, @to, other.to).length())
    < 4.0
}

fn Line.enters(self, area: Area) -> Bool {
  area.has(@from)
    or area.has(@to)
    or @meets(Line { from: point(area.left, area.top), to: point(area.right, area.bottom) })
    or @meets(Line { from: point(area.left, area.bottom), to: point(area.right, area.top) })
}

fn Label.is_clear_of(self, other: Label) -> Bool {
  not (@box().overlaps(other.box())
    or @line().enters(other.box())
    or other.line().enters(@box())
    or @line().meets(other.line()))
}

fn Label.fits(self, placed: [Label], treasures: [Area]) -> Bool {
  (@target.y - @center.y).abs() > extent(@name, @size).y + 6.0
    and not faces.any(face => @box().overlaps(face))
    and not treasures.any(treasure => @box().overlaps(treasure))
    and placed.all(other => @is_clear_of(other))
}

// Letters one landform of each kind that shows, if there's room.
pub fn labels(sights: Sights, footprints: [Footprint], size: Int) -> List<Label> {
  claim are_fair(result, sights)

  var placed = List<Label>()
  for i, kind in sights.kinds {
    // If it can, a name leaves room for the next, and for the rest of the foremost. So the
    // meeting's never crowds out her gift's, and seldom a garden's.
    next = sights.kinds[i + 1..min(max(i + 2, sights.foremost), sights.kinds.size)]
    label = best_label(kind, next, size, placed, sights, footprints)
      else best_label(kind, next[..min(1, next.size)], size, placed, sights, footprints)
      else best_label(kind, [], size, placed, sights, footprints)
      else continue
    placed.push(label)
  }

  placed
}

// Each name points at one of its own sights, and keeps off the treasures and the other names.
spec fn are_fair(all: [Label], sights: Sights) -> Bool {
  every i, label in all {
    (any kind in sights.kinds { is_for_one_of(label, kind) })
      and (every treasure in sights.treasures { not label.box().overlaps(treasure) })
      and every earlier in all[..i] { label.is_clear_of(earlier) }
  }
}

spec fn is_for_one_of(label: Label, kind: [Sight]) -> Bool {
  any sight in kind {
    label.name == sight.name and identical(label.target, sight.place)
  }
}

// It's for the first sight that has room, and goes wherever nearby it hides the least.
fn best_label(
  kind: [Sight],
  next: [List<Sight>],
  size: Int,
  placed: [Label],
  sights: Sights,
  footprints: [Footprint],
) -> Label? {
  claim if result is some(label) {
    is_for_one_of(label, kind) and label.fits(placed, sights.treasures)
  }

  later = next.map(others => {
    others.flat_map(sight => spots_for(sight, size)).filter(it => it.fits(placed, sights.treasures))
  })

  for sight in kind {
    free = spots_for(sight, size).filter(label => {
      label.fits(placed, sights.treasures)
        and later.all(spots => spots.is_empty() or spots.any(it => it.is_clear_of(label)))
    })

    if free.min_by(label => label.awkwardness(footprints)) is some(label) { return label }
  }

  none
}

// A name would rather have a longer line than lie across a landform.
fn Label.awkwardness(self, footprints: [Footprint]) -> Int {
  ems = @line().from.distance_to(@target) / F64(@size)
  2 * clutter_in(footprints, @box()) + (ems / 2.0).to_int_clamped(0, 100)
}

// How far above or below its sight a name may be, in ems.
const gaps = [1.7, 0.7, 3.6, 5.5, 8.0]

fn spots_for(sight: Sight, size: Int) -> List<Label> {
  claim every label in result {
    label.name == sight.name and identical(label.target, sight.place)
  }

  half = extent(sight.name, size)
  centers = Area {
    left: page.left + half.x,
    top: page.top + half.y,
    right: page.right - half.x,
    bottom: page.bottom - half.y,
  }

  gaps.flat_map(gap => [0.0, -1.3, 1.3].flat_map(aside => [-1.0, 1.0].map(down => Label {
    name: sight.name,
    center: centers.nearest(sight.place + point(half.x * aside, (half.y + gap * F64(size)) * down)),
    target: sight.place,
    size,
  })))
}

pub fn draw_labels(pen: Pen, all: [Label]) {
  for label in all {
    line(pen, [label.line().from, label.target])
    stroke(pen, "rgb(33 28 26 / 0.7)", F64(label.size) / F64(usual_size))
  }

  for label in all {
    letter(pen, label.name, label.center, label.size, extent(label.name, label.size).x * 2.0)
  }
}

// Devices have different fonts, so the text is squeezed if it would be wider than `room`.
pub fn letter(pen: Pen, text: Str, center: Point, height: Int, room: F64) {
  halo = F64(height) / 4.5
  pen.font = "italic {height}px 'Iowan Old Style', Palatino, Georgia, 'Liberation Serif', serif"
  pen.text_align = :center
  pen.text_baseline = :middle
  pen.stroke_style = "rgb(250 242 218 / 0.85)"
  pen.line_width = halo
  pen.stroke_text(text, center.x, center.y, room - halo)
  pen.fill_style = ink
  pen.fill_text(text, center.x, center.y, room - halo)
}
