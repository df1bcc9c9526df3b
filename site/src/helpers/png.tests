// Reads back a PNG that a canvas has saved, so that tests can look at it.
import gzip
import test_tabs { TestColor }

// There are four bytes for each pixel.
pub data Image { width: Int, height: Int, bytes: List<u8> }

pub fn Image.color_at(self, x: Int, y: Int) -> TestColor {
  at = (y * @width + x) * 4
  TestColor { r: @bytes[at], g: @bytes[at + 1], b: @bytes[at + 2], a: @bytes[at + 3] }
}

pub fn decode(png: [u8]) -> Image {
  // It has 8 bits each of red, green, blue and alpha, and isn't interlaced.
  expect png[1..4] == "PNG".bytes and png[24..29] == [8, 6, 0, 0, 0]
  (width, height) = (number_at(png, 16), number_at(png, 20))
  var packed = List<u8>(), at = 8
  while at < png.size {
    size = number_at(png, at)
    if png[at + 4..at + 8] == "IDAT".bytes { packed.extend(png[at + 8..at + 8 + size]) }
    at += size + 12
  }

  rows = gzip.decompress(packed, format: :zlib) catch e { panic("the PNG is damaged: {e}") }
  Image { width, height, bytes: unfiltered(rows, width * 4) }
}

fn number_at(png: [u8], at: Int) -> Int { Int(png.be32(at) else panic("the PNG is cut short")) }

// Each row begins by naming a way to guess its bytes, and then says how far off each guess is.
fn unfiltered(rows: [u8], stride: Int) -> List<u8> {
  var bytes = List<u8>()
  for y, row in rows.chunks(stride + 1) {
    for x in 0..stride {
      left = if x >= 4 { Int(bytes[bytes.size - 4]) } else { 0 }
      up = if y > 0 { Int(bytes[bytes.size - stride]) } else { 0 }
      corner = if x >= 4 and y > 0 { Int(bytes[bytes.size - stride - 4]) } else { 0 }
      bytes.push(u8.wrap(guess(row[0], left, up, corner) + row[x + 1]))
    }
  }

  bytes
}

fn guess(filter: u8, left: Int, up: Int, corner: Int) -> Int {
  match filter {
    0 => 0
    1 => left
    2 => up
    3 => (left + up) / 2
    else =>
      [left, up, corner].min_by(it => (left + up - corner - it).abs()) else panic("it has three")
  }
}
