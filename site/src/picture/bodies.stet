// Bodies of water. Two pixels are in the same one if a fish could swim from one to the other.
import ./raster { columns, rows }
import ./watershed { Pixel, index }

const unreached = -1

pub type Bodies { numbers: List<i32> }

// Finds the bodies that the seeds are in. Each is numbered by the first of its seeds.
pub fn Bodies.new(seeds: [Pixel], is_wet: fn(Pixel) -> Bool) -> Bodies {
  var numbers = List.filled(columns * rows, i32(unreached))
  for number, seed in seeds {
    var waiting: List<Pixel> = [seed]
    while waiting.pop() is some(pixel) {
      if numbers[index(pixel)] != unreached or not is_wet(pixel) { continue }
      numbers[index(pixel)] = i32(number)
      for row in max(pixel.row - 1, 0)..min(pixel.row + 2, rows) {
        for column in max(pixel.column - 1, 0)..min(pixel.column + 2, columns) {
          beside = Pixel { column, row }
          if numbers[index(beside)] == unreached { waiting.push(beside) }
        }
      }
    }
  }

  Bodies { numbers }
}

pub fn Bodies.number_at(self, pixel: Pixel) -> Int? {
  number = Int(@numbers[index(pixel)])
  if number == unreached { none } else { number }
}

test "water that touches, even at a corner, is one body, and one dry pixel parts two" {
  wet = [(0, 0), (1, 0), (2, 1), (4, 1), (1599, 0), (1599, 999)].map(((column, row)) => {
    Pixel { column, row }
  })

  dry = Pixel { column: 3, row: 1 }
  bodies = Bodies([wet[2], dry, wet[3], wet[0], wet[5]], pixel => wet.has(pixel))
  expect wet.map(pixel => bodies.number_at(pixel)) == [0, 0, 0, 2, none, 4]
  expect bodies.number_at(dry) is none
}
