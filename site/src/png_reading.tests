// Just enough of PNG to read back what a canvas writes, which is 8 bits each of RGB or RGBA.
import gzip
import test_tabs { TestColor }

// Each row of `bytes` starts with the number of its filter, though the filters have been undone.
pub type Picture {
  pub readonly width: Int,
  pub readonly height: Int,
  channels: Int,
  bytes: List<u8>,
}

pub fn Picture.read(file: [u8]) -> Picture {
  expect file[1..].starts_with("PNG") and file[24] == 8 and file[25] is 2 | 6 and file[28] == 0
  var packed = List<u8>(), at = 8
  while at < file.size {
    size = number_at(file, at)
    if file[at + 4..].starts_with("IDAT") { packed.extend(file[at + 8..at + 8 + size]) }
    at += size + 12
  }

  var picture = Picture {
    width: number_at(file, 16),
    height: number_at(file, 20),
    channels: if file[25] == 6 { 4 } else { 3 },
    bytes: gzip.decompress(packed, format: :zlib),
  }

  for y in 0..picture.height { picture.unfilter(y) }
  picture
}

pub fn Picture.color_at(self, x: Int, y: Int) -> TestColor {
  at = y * @row_size() + 1 + x * @channels
  TestColor {
    r: @bytes[at],
    g: @bytes[at + 1],
    b: @bytes[at + 2],
    a: if @channels == 4 { @bytes[at + 3] } else { 255 },
  }
}

fn number_at(file: [u8], at: Int) -> Int { file.be32(at) else panic("the file is cut short") }

fn Picture.row_size(self) -> Int { 1 + @width * @channels }

// Each byte is stored as its difference from a guess, which is made from its neighbors.
fn Picture.unfilter(edit self, y: Int) {
  row_size = @row_size()
  start = y * row_size
  filter = @bytes[start]
  for at in start + 1..start + row_size {
    has_left = at - start > @channels
    left: Int = if has_left { @bytes[at - @channels] } else { 0 }
    above: Int = if y > 0 { @bytes[at - row_size] } else { 0 }
    corner: Int = if has_left and y > 0 { @bytes[at - row_size - @channels] } else { 0 }
    guess = match filter {
      0 => 0
      1 => left
      2 => above
      3 => (left + above) / 2
      4 => paeth(left, above, corner)
      else => panic("PNG has only five filters")
    }

    @bytes[at] = u8.wrap(guess + @bytes[at])
  }
}

fn paeth(left: Int, above: Int, corner: Int) -> Int {
  slope = left + above - corner
  [left, above, corner].min_by(neighbor => (slope - neighbor).abs()) else panic("there are three")
}
