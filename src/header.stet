// Reads a file's header, as FORMAT.md describes it.
import crc
import cursor { Cursor }
import ./plan { Axis, Color, Colors, Count, LoopOrder, Plan }

pub const signature = "MPLANES"
const version = 1

// The bytes before the number of colors, and those of each color before the size of its name.
const fixed_size = 29
const color_fixed_size = 8

// It has 255 colors with the longest names, and then the checksum.
pub const largest_size = fixed_size + 1 + 255 * (color_fixed_size + 1 + 255) + 4

pub table PixelType | size: Size {
  uint8             | 1
  uint16            | 2
  float32           | 4
}

pub data PlaneShape { width: u16, height: u16, pixel: PixelType }

pub fn PlaneShape.bytes(self) -> Size { Int(@width) * @height * @pixel.size }

// `size` is the header's own, and so the offset of the first record.
pub data Header { shape: PlaneShape, plan: Plan, size: Size }

pub table InvalidHeader | message: Str {
  wrong_signature       | "this isn't a microscope file"
  unknown_version       | "the file is in an unknown version of the format"
  cut_short             | "the header is cut short"
  wrong_checksum        | "the header doesn't match its checksum"
  zero                  | "the header has a size, a count or a period of 0"
  unknown_pixel_type    | "the header's pixels don't have 1, 2 or 4 bytes"
  invalid_order         | "the header's loops aren't P, T, C and Z in some order"
  invalid_name          | "a color's name is empty, or isn't printable UTF-8"
  repeated_name         | "two colors have the same name"
  too_many_places       | "the header's loops have more than 2^56 places"
}

// Whether `bytes` begins with a header whose fields are all there and match their checksum. They
// may hold any values, so `parse` may still refuse it.
pub fn is_whole(bytes: [u8]) -> Bool {
  if not bytes.starts_with(signature) { return false }
  var input = cursor.new(bytes)
  {
    _ = input.bytes(fixed_size)
    for _ in 0..input.u8() {
      _ = input.bytes(color_fixed_size)
      name_size = input.u8()
      _ = input.bytes(name_size)
    }

    checksum = crc.crc32(0, bytes[..input.position()])
    input.le32() == checksum
  } catch cursor.Error(_) {
    false
  }
}

// Reads the header that `bytes` begins with.
pub fn parse(bytes: [u8]) -> Header {
  if not bytes.starts_with(signature) { fail InvalidHeader.wrong_signature }
  parse_fields(bytes) catch cursor.Error(_) { fail InvalidHeader.cut_short }
}

fn parse_fields(bytes: [u8]) -> Header {
  var input = cursor.new(bytes)
  _ = input.bytes(signature.size)
  if input.u8() != version { fail InvalidHeader.unknown_version }
  shape = parse_shape(edit input)
  loops = parse_plan(edit input)

  checksum = crc.crc32(0, bytes[..input.position()])
  if input.le32() != checksum { fail InvalidHeader.wrong_checksum }
  Header { shape, plan: loops, size: input.position() }
}

fn parse_shape(edit input: Cursor) -> PlaneShape {
  width = input.le16()
  height = input.le16()
  if width == 0 or height == 0 { fail InvalidHeader.zero }
  size = input.u8()
  pixel =
    PixelType.all.first_where(each => each.size == size) else fail InvalidHeader.unknown_pixel_type
  PlaneShape { width, height, pixel }
}

fn parse_plan(edit input: Cursor) -> Plan {
  order = LoopOrder.of(input.bytes(4).filter_map(axis_of)) else fail InvalidHeader.invalid_order
  positions = parse_count(edit input)
  rounds = parse_count(edit input)
  depths = parse_count(edit input)
  colors = parse_colors(edit input)
  if not plan.is_countable(positions, rounds, u8(colors.size), depths) {
    fail InvalidHeader.too_many_places
  }

  Plan { order, positions, rounds, colors, depths }
}

table axis_of(letter: u8) -> Axis? {
  'P'  => :position
  'T'  => :time
  'C'  => :color
  'Z'  => :depth
  else => none
}

fn parse_colors(edit input: Cursor) -> Colors {
  var colors = List<Color>()
  for _ in 0..input.u8() {
    period = parse_count(edit input)
    first_round = input.le32()
    name = parse_name(edit input)
    if colors.any(color => color.name == name) { fail InvalidHeader.repeated_name }
    colors.push(Color { name, period, first_round })
  }

  Colors.of(colors) else fail InvalidHeader.zero
}

fn parse_name(edit input: Cursor) -> Text {
  size = input.u8()
  name = input.bytes(size).utf8() else fail InvalidHeader.invalid_name
  if name.is_empty() or name.chars.any(char => char.is_unsafe_to_print()) {
    fail InvalidHeader.invalid_name
  }

  name
}

fn parse_count(edit input: Cursor) -> Count { Count.of(input.le32()) else fail InvalidHeader.zero }
