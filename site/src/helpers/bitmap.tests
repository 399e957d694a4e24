// Reads the pixels of a PNG, of the one kind that a canvas writes.
import codec
import gzip

// Each pixel has four bytes, which are red, green, blue and alpha.
pub data Bitmap { width: Int, height: Int, bytes: List<u8> }

pub fn from_png(png: [u8]) -> Bitmap {
  // It has eight bits for each of those four, and isn't interlaced.
  expect png[24..29] == [8, 6, 0, 0, 0]
  var packed = List<u8>(), at = 8
  while at < png.size {
    size = number_at(png, at)
    if png[at + 4..].starts_with("IDAT") { packed.extend(png[at + 8..at + 8 + size]) }
    at += size + 12
  }

  (width, height) = (number_at(png, 16), number_at(png, 20))
  Bitmap { width, height, bytes: unfilter(gzip.decompress(packed, format: :zlib), 4 * width) }
}

fn number_at(png: [u8], at: Int) -> Int { png.be32(at) else panic("the PNG is cut short") }

// A row's first byte says how each of the others was guessed from its neighbors, and they hold how
// far off the guess was.
fn unfilter(rows: [u8], stride: Int) -> List<u8> {
  var bytes = List<u8>()
  for row in rows.chunks(stride + 1) {
    for i, error in row[1..] {
      at = bytes.size
      left: Int = if i >= 4 { bytes[at - 4] } else { 0 }
      above: Int = if at >= stride { bytes[at - stride] } else { 0 }
      guess = match row[0] {
        0 => 0
        1 => left
        2 => above
        3 => (left + above) / 2
        4 => paeth(left, above, if i >= 4 and at >= stride { bytes[at - stride - 4] } else { 0 })
        else => panic("PNG has no such filter")
      }

      bytes.push(u8.wrap(guess + error))
    }
  }

  bytes
}

fn paeth(left: Int, above: Int, corner: Int) -> Int {
  [left, above, corner].sorted_by(near => (left + above - corner - near).abs())[0]
}

// The pixel for a color such as "#c8450c".
pub fn opaque(color: Str) -> List<u8> {
  codec.from_hex("{color[1..]}ff") else panic("that isn't a color")
}

pub fn Bitmap.pixel(self, x: Int, y: Int) -> [u8] {
  at = 4 * (y * @width + x)
  @bytes[at..at + 4]
}
