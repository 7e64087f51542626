// Reads the kind of PNG that a canvas writes: 8 bits each of red, green, blue and opacity.
import gzip
import test_tabs { TestColor }
import ../rules/grid { Point }

pub data Picture { width: Int, height: Int, bytes: List<u8> }

pub fn Picture.color_at(self, pixel: Point) -> TestColor {
  x = pixel.x.floor().to_int() else panic("it's a pixel")
  y = pixel.y.floor().to_int() else panic("it's a pixel")
  at = 4 * (y * @width + x)
  TestColor { r: @bytes[at], g: @bytes[at + 1], b: @bytes[at + 2], a: @bytes[at + 3] }
}

pub fn read_png(file: [u8]) -> Picture {
  expect file[1..4] == "PNG".bytes and file[24..29] == [8, 6, 0, 0, 0]
  var packed = List<u8>(), at = 8
  while at < file.size {
    size = number_at(file, at)
    if file[at + 4..at + 8] == "IDAT".bytes { packed.extend(file[at + 8..at + 8 + size]) }
    at += size + 12
  }

  (width, height) = (number_at(file, 16), number_at(file, 20))
  rows = gzip.decompress(packed, max_output: (4 * width + 1) * height, format: :zlib)
  Picture { width, height, bytes: unfiltered(rows, 4 * width) }
}

fn number_at(file: [u8], at: Int) -> Int { file.be32(at) else panic("the file is cut short") }

// Each byte is saved as its difference from a guess, and a row's first byte says how to guess.
fn unfiltered(rows: [u8], row_size: Int) -> List<u8> {
  var bytes = List<u8>()
  for y, row in rows.chunks(row_size + 1) {
    for x, difference in row[1..] {
      left = if x >= 4 { Int(bytes[bytes.size - 4]) } else { 0 }
      above = if y > 0 { Int(bytes[bytes.size - row_size]) } else { 0 }
      corner = if x >= 4 and y > 0 { Int(bytes[bytes.size - row_size - 4]) } else { 0 }
      bytes.push(u8.wrap(guess(row[0], left, above, corner) + difference))
    }
  }

  bytes
}

fn guess(filter: u8, left: Int, above: Int, corner: Int) -> Int {
  match filter {
    0 => 0
    1 => left
    2 => above
    3 => (left + above) / 2
    4 => [left, above, corner].min_by(byte => (left + above - corner - byte).abs()) else left
    else => panic("there's no filter {filter}")
  }
}
