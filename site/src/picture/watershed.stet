// Whose water is in each pixel. drainage.stet proposes shores that keep well apart, and the code
// here refuses any pixel that would still bring two basins together.
import /site/src/rules/geometry { Point }
import /site/src/rules/meltwater { Basin }
import ./raster { column_at, columns, place_of, row_at, rows }

const narrowest_bank = 3

// Waters that are this many pixels apart, or fewer, look as if they belong together.
const longest_hop = 12

pub data Pixel { column: Int, row: Int } where 0 <= column < columns and 0 <= row < rows

pub fn pixel_at(place: Point) -> Pixel {
  Pixel { column: column_at(place.x), row: row_at(place.y) }
}

pub fn Pixel.place(self) -> Point { place_of(@column, @row) }

// There are fewer than three pixels between them.
pub spec fn are_near(one: Pixel, other: Pixel) -> Bool {
  -3 <= one.column - other.column <= 3 and -3 <= one.row - other.row <= 3
}

pub type Watershed { pub readonly meeting: Point?, owners: List<Basin?> }
  claim @owners.size == columns * rows
  claim every one: Pixel {
    every other: Pixel {
      if are_near(one, other) and @owners[index(one)] is some(basin) {
        is_own_or_dry(@owners[index(other)], basin)
      }
    }
  }

pub fn index(pixel: Pixel) -> Int { pixel.row * columns + pixel.column }
fn is_own_or_dry(owner: Basin?, basin: Basin) -> Bool { owner is none or owner == basin }

pub fn Watershed.new(meeting: Point?) -> Watershed {
  Watershed { meeting, owners: List.filled(columns * rows, none) }
}

pub fn Watershed.owner(self, pixel: Pixel) -> Basin? { @owners[index(pixel)] }

// Rivers have width, so they mingle for 16 units around the point where they meet.
pub fn Watershed.is_confluence(self, pixel: Pixel) -> Bool {
  @meeting is some(meeting) and meeting.surroundings(16.0).has(place_of(pixel.column, pixel.row))
}

pub fn Watershed.may_be_wet(self, pixel: Pixel) -> Bool {
  @owner(pixel) is not none or @is_confluence(pixel)
}

pub fn Watershed.would_admit(self, pixel: Pixel, basin: Basin) -> Bool {
  @is_confluence(pixel) or @is_clear_for(pixel, basin)
}

// Gives a dry pixel to a basin, unless another basin's water is near.
pub fn Watershed.admit(edit self, pixel: Pixel, basin: Basin) {
  claim if every other: Pixel {
    if are_near(pixel, other) { is_own_or_dry((old self).owner(other), basin) }
  } {
    @may_be_wet(pixel)
  }

  claim every other: Pixel {
    if (old self).owner(other) is some(owner) { @owner(other) == owner }
  }

  if not @may_be_wet(pixel) and @is_clear_for(pixel, basin) { @owners[index(pixel)] = basin }
}

// Gives the water at a pixel to another basin, with all that's within a hop of it. It does nothing,
// and returns false, if any of that `is_fixed`.
pub fn Watershed.hand_over(
  edit self,
  start: Pixel,
  basin: Basin,
  is_fixed: fn(Pixel) -> Bool,
) -> Bool {
  former = @owner(start) else return false
  var patch: List<Pixel> = [start], done = 0
  @owners[index(start)] = none
  while done < patch.size and not is_fixed(patch[done]) {
    here = patch[done]
    for row in max(here.row - longest_hop, 0)..min(here.row + longest_hop + 1, rows) {
      for column in max(here.column - longest_hop, 0)..min(here.column + longest_hop + 1, columns) {
        pixel = Pixel { column, row }
        if @owner(pixel) != former { continue }
        @owners[index(pixel)] = none
        patch.push(pixel)
      }
    }

    done += 1
  }

  is_free = done == patch.size
  for pixel in patch {
    @admit(pixel, if is_free { basin } else { former })
  }

  is_free
}

fn Watershed.is_clear_for(self, pixel: Pixel, basin: Basin) -> Bool {
  claim result == every other: Pixel {
    if are_near(pixel, other) { is_own_or_dry(@owner(other), basin) }
  }

  for row in max(pixel.row - narrowest_bank, 0)..min(pixel.row + narrowest_bank + 1, rows) {
    for column in max(pixel.column - narrowest_bank, 0)..min(
      pixel.column + narrowest_bank + 1,
      columns,
    ) {
      if not is_own_or_dry(@owner(Pixel { column, row }), basin) { return false }
    }
  }

  true
}

test "two basins keep three dry pixels between them, except where they meet" {
  has_met = each(false, true)
  var watershed = Watershed(if has_met { place_of(10, 0) } else { none })
  line = List.filled_by(20, column => Pixel { column, row: 0 })
  for pixel in line {
    watershed.admit(pixel, if pixel.column < 10 { :his } else { :hers })
  }

  dry = line.filter(pixel => not watershed.may_be_wet(pixel)).map(pixel => pixel.column)
  expect dry == if has_met { [] } else { [10, 11, 12] }
}

test "water is handed over with all that's within a hop of it, unless some of that is fixed" {
  fixed = each(22, 35)
  var watershed = Watershed(none)
  pools = [9, 10, 22, 35].map(column => Pixel { column, row: 0 })
  for pixel in pools { watershed.admit(pixel, :his) }
  expect watershed.hand_over(pools[0], :hers, pixel => pixel.column == fixed) == (fixed == 35)
  expect pools.map(pixel => watershed.owner(pixel))
    == if fixed == 35 { [:hers, :hers, :hers, :his] } else { [:his, :his, :his, :his] }
}
