// Reads the PNGs that the page offers for download. It knows only what a canvas writes.
import gzip
import test_tabs { TestColor }

// `bytes` has the rows in order, with three or four channels for each pixel.
pub type Picture { width: Int, channels: Int, bytes: List<u8> }

pub fn Picture.read(png: [u8]) -> Picture {
  var packed = List<u8>(), at = 8
  while png.be32(at) is some(size) {
    if png[at + 4..at + 8] == "IDAT" { packed.extend(png[at + 8..at + 8 + Int(size)]) }
    at += Int(size) + 12
  }

  width = Int(png.be32(16) else panic("a PNG has a width"))
  channels = if png[25] == 6 { 4 } else { 3 }
  stride = width * channels
  var bytes = List<u8>(), above = List.filled(stride, u8(0))
  for filtered in gzip.decompress(packed, format: :zlib).chunks(stride + 1) {
    var row: List<u8> = copy filtered[1..]
    for i in 0..stride {
      (left, corner) = if i < channels {
        (0, 0)
      } else {
        (Int(row[i - channels]), Int(above[i - channels]))
      }

      row[i] = u8.wrap(Int(row[i]) + predicted(filtered[0], left, above[i], corner))
    }

    bytes.extend(row)
    above = row
  }

  Picture { width, channels, bytes }
}

// Each byte is stored as its difference from this.
fn predicted(filter: u8, left: Int, above: Int, corner: Int) -> Int {
  match filter {
    0 => 0
    1 => left
    2 => above
    3 => (left + above) / 2
    else => [left, above, corner].min_by(it => (left + above - corner - it).abs())
      else panic("there are three")
  }
}

pub fn Picture.color(self, x: Int, y: Int) -> TestColor {
  at = (y * @width + x) * @channels
  alpha = if @channels == 4 { Int(@bytes[at + 3]) } else { 255 }
  TestColor { r: @bytes[at], g: @bytes[at + 1], b: @bytes[at + 2], a: alpha }
}
