// Where a header's fields are, as FORMAT.md describes it. Nothing here judges their values.
import crc

// The fields that a header begins with, in order. The colors follow, and then the checksum.
pub table Field | size: Size {
  signature     | 7
  version       | 1
  width         | 2
  height        | 2
  pixel_size    | 1
  order         | 4
  positions     | 4
  rounds        | 4
  depths        | 4
  color_count   | 1
}

// The fields that a color begins with, in order. Its name follows.
pub table ColorField | size: Size {
  period             | 4
  first_round        | 4
  name_size          | 1
}

fn Field.offset(self) -> Size { Field.all[..Int(self)].sum(earlier => earlier.size) }

fn ColorField.offset(self) -> Size { ColorField.all[..Int(self)].sum(earlier => earlier.size) }

const colors_at = Field.all.sum(field => field.size)
const name_at = ColorField.all.sum(field => field.size)
const name_size_at = ColorField.name_size.offset()
const checksum_size = 4

// It has 255 colors with the longest names.
pub const largest_size = colors_at + 255 * (name_at + 255) + checksum_size

// The bytes end before what was asked for does.
pub data CutShort {}

pub fn Field.bytes_in(self, header: [u8]) -> [u8] { bytes_at(header, @offset(), @size) }

pub fn Field.number_in(self, header: [u8]) -> Size { little_endian(@bytes_in(header)) }

pub fn ColorField.number_in(self, color: [u8]) -> Size {
  little_endian(bytes_at(color, @offset(), @size))
}

// A search past damage can call this many millions of times, so its offsets are constants.
pub fn name_in(color: [u8]) -> [u8] {
  bytes_at(color, name_at, little_endian(bytes_at(color, name_size_at, ColorField.name_size.size)))
}

// Gives the visitor the bytes from the start of each color on, and returns where the checksum is. A
// color is visited even if it's cut short, since a fault before the cut is the one to report.
pub fn visit_colors<E>(header: [u8], visitor: fn([u8]) fails E) -> Size {
  count = Field.color_count.number_in(header)
  var rest = header[colors_at..]
  for _ in 0..count {
    visitor(rest)
    name_size = name_in(rest).size
    rest = rest[name_at..][name_size..]
  }

  header.size - rest.size
}

// The header's size, or none if it doesn't match its checksum.
pub fn checked_size(header: [u8], checksum_at: Size) -> Size? {
  checksum = little_endian(bytes_at(header, checksum_at, checksum_size))
  if checksum == crc.crc32(0, header[..checksum_at]) { checksum_at + checksum_size } else { none }
}

fn bytes_at(bytes: [u8], at: Size, size: Size) -> [u8] {
  bytes.slice(at, at + size) else fail CutShort {}
}

fn little_endian(bytes: [u8]) -> Size {
  var number = 0
  for byte in reverse bytes { number = number * 256 + byte }
  number
}
