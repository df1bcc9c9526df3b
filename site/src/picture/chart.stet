// Finds a way for a brook, over a coarse grid of cells.
import /site/src/rules/courses
import /site/src/rules/geometry { Point, point }
import /site/src/rules/meltwater { Basin }
import ./ground
import ./raster { column_at, columns, place_of, row_at, rows }
import ./watershed { Pixel, Watershed }

// A cell is this many pixels each way.
const cell_size = 4
const across = columns / cell_size
const down = rows / cell_size

// A brook only has room to wind in the open. It takes cramped ground if there's no other way.
table Going | toll: F64 {
  open      | 1.0
  narrow    | 1.5
  cramped   | 25.0
  barred    | 1000.0
}

const room_to_wind = 8.0

// The ground is barred or cramped within these distances of the center.
pub data Obstacle { center: Point, barred: F64 = 0.0, cramped: F64 }

// How the going is in each cell, for a brook of one basin.
pub type Chart { goings: List<Going> }

pub fn Chart.new(watershed: Watershed, basin: Basin, obstacles: [Obstacle]) -> Chart {
  var chart = Chart { goings: List.filled(across * down, Going.open) }
  var is_foreign = List.filled(across * down, false)
  for row in 0..rows {
    for column in 0..columns {
      if watershed.owner(Pixel { column, row }) is some(owner) and owner != basin {
        is_foreign[row / cell_size * across + column / cell_size] = true
      }
    }
  }

  for cell in 0..across * down {
    // That leaves a bank as wide as the one between two basins' lakes.
    if is_foreign[cell] {
      chart.mark(Obstacle { center: middle(cell), barred: 6.0, cramped: 19.0 })
    }
  }

  for obstacle in obstacles { chart.mark(obstacle) }
  chart
}

fn cell_at(place: Point) -> Int {
  row_at(place.y) / cell_size * across + column_at(place.x) / cell_size
}

fn middle(cell: Int) -> Point {
  place_of(cell % across * cell_size + cell_size / 2, cell / across * cell_size + cell_size / 2)
}

fn Chart.mark(edit self, obstacle: Obstacle) {
  reach = obstacle.cramped + room_to_wind
  corner = point(reach, reach * ground.slant)
  (first, last) = (cell_at(obstacle.center - corner), cell_at(obstacle.center + corner))
  for row in first / across..=last / across {
    for column in first % across..=last % across {
      cell = row * across + column
      going = obstacle.going_at(ground.distance(obstacle.center, middle(cell)))
      if going.toll > @goings[cell].toll { @goings[cell] = going }
    }
  }
}

fn Obstacle.going_at(self, distance: F64) -> Going {
  if distance < @barred { return :barred }
  if distance < @cramped { return :cramped }
  if distance < @cramped + room_to_wind { :narrow } else { :open }
}

fn Chart.going_at(self, place: Point) -> Going { @goings[cell_at(place)] }

pub data Way { places: List<Point>, cost: F64 }

// Dijkstra's search. A step costs its length, times the cell's toll, times the `share` of that
// which is charged there.
pub fn Chart.cheapest_way(
  self,
  from: Point,
  share: fn(Point) -> F64,
  is_end: fn(Point) -> Bool,
) -> Way? {
  start = cell_at(from)
  var costs = List.filled(across * down, F64.infinity())
  var previous = List.filled(across * down, start), waiting = Heap<(F64, Int)>()
  costs[start] = 0.0
  waiting.push((0.0, start), is_cheaper)
  while waiting.pop(is_cheaper) is some((cost, cell)) {
    if cost > costs[cell] { continue }
    here = middle(cell)
    if is_end(here) {
      var cells: List<Int> = [cell]
      while cells.last() is some(last) and last != start { cells.push(previous[last]) }
      return Way { places: [from] + cells.reversed().map(middle), cost }
    }

    toll = @goings[cell].toll * share(here)
    for row in max(cell / across - 1, 0)..min(cell / across + 2, down) {
      for column in max(cell % across - 1, 0)..min(cell % across + 2, across) {
        next = row * across + column
        total = cost + toll * here.distance_to(middle(next))
        if total < costs[next] {
          costs[next] = total
          previous[next] = cell
          waiting.push((total, next), is_cheaper)
        }
      }
    }
  }

  none
}

fn is_cheaper(one: (F64, Int), other: (F64, Int)) -> Bool { one.0 < other.0 }

// Pulls the grid's corners out of a way, without taking it onto dearer ground.
pub fn Chart.smoothed(self, way: [Point], share: fn(Point) -> F64) -> List<Point> {
  var line: List<Point> = way
  for _ in 0..200 {
    for i in 1..line.size - 1 {
      (here, there) = (line[i], line[i - 1].mix(line[i + 1], 0.5))
      if @going_at(there).toll * share(there) <= @going_at(here).toll * share(here) {
        line[i] = there
      }
    }
  }

  line
}

// Where there's room, a brook winds like a river of half the size, or less if it's short.
pub fn Chart.winding(self, line: [Point]) -> List<Point> {
  line.chunks_by(place => @going_at(place) == :open).flat_map(part => {
    if part.size < 4 or @going_at(part[0]) != :open { return part.list() }
    zoom = max(2.0, 24.0 / F64(part.size))
    bends = courses.meandering(part.map(place => place * zoom)).map(place => place / zoom)
    [part[0]] + bends + [part[part.size - 1]]
  })
}
