// Reads a file's header, as FORMAT.md describes it.
import ./header_layout { ColorField, CutShort, Field }
import ./plan { Axis, Color, Colors, Count, LoopOrder, Plan }

pub const signature = "MPLANES"
const version = 1

pub table PixelType | size: Size {
  uint8             | 1
  uint16            | 2
  float32           | 4
}

pub data PlaneShape { width: u16, height: u16, pixel: PixelType }

pub fn PlaneShape.bytes(self) -> Size { Int(@width) * @height * @pixel.size }

// `size` is the header's own, and so the offset of the first record.
pub data Header { shape: PlaneShape, plan: Plan, size: Size }

pub table InvalidHeader | message: Str {
  wrong_signature       | "this isn't a microscope file"
  unknown_version       | "the file is in an unknown version of the format"
  cut_short             | "the header is cut short"
  wrong_checksum        | "the header doesn't match its checksum"
  zero                  | "the header has a size, a count or a period of 0"
  unknown_pixel_type    | "the header's pixels don't have 1, 2 or 4 bytes"
  invalid_order         | "the header's loops aren't P, T, C and Z in some order"
  invalid_name          | "a color's name is empty, or isn't printable UTF-8"
  repeated_name         | "two colors have the same name"
  too_many_places       | "the header's loops have more than 2^56 places"
}

// Whether `bytes` begins with a header whose fields are all there and match their checksum. They
// may hold any values, so `parse` may still refuse it.
pub fn is_whole(bytes: [u8]) -> Bool {
  if not bytes.starts_with(signature) { return false }
  {
    checksum_at = header_layout.visit_colors(bytes, _ => {})
    header_layout.checked_size(bytes, checksum_at) is not none
  } catch CutShort(_) {
    false
  }
}

// Reads the header that `bytes` begins with.
pub fn parse(bytes: [u8]) -> Header {
  if not bytes.starts_with(signature) { fail InvalidHeader.wrong_signature }
  parse_fields(bytes) catch CutShort(_) { fail InvalidHeader.cut_short }
}

// The order of these steps decides which of several faults is the one that's refused.
fn parse_fields(bytes: [u8]) -> Header {
  if Field.version.number_in(bytes) != version { fail InvalidHeader.unknown_version }
  shape = parse_shape(bytes)
  order = LoopOrder.of(Field.order.bytes_in(bytes).filter_map(axis_of))
    else fail InvalidHeader.invalid_order
  positions = parse_count(Field.positions.number_in(bytes))
  rounds = parse_count(Field.rounds.number_in(bytes))
  depths = parse_count(Field.depths.number_in(bytes))
  (colors, checksum_at) = parse_colors(bytes)
  if not plan.is_countable(positions, rounds, u8(colors.size), depths) {
    fail InvalidHeader.too_many_places
  }

  size = header_layout.checked_size(bytes, checksum_at) else fail InvalidHeader.wrong_checksum
  Header { shape, plan: Plan { order, positions, rounds, colors, depths }, size }
}

fn parse_shape(bytes: [u8]) -> PlaneShape {
  width = u16(Field.width.number_in(bytes))
  height = u16(Field.height.number_in(bytes))
  if width == 0 or height == 0 { fail InvalidHeader.zero }
  size = Field.pixel_size.number_in(bytes)
  pixel =
    PixelType.all.first_where(each => each.size == size) else fail InvalidHeader.unknown_pixel_type
  PlaneShape { width, height, pixel }
}

table axis_of(letter: u8) -> Axis? {
  'P'  => :position
  'T'  => :time
  'C'  => :color
  'Z'  => :depth
  else => none
}

// The colors, and where they end.
fn parse_colors(bytes: [u8]) -> (Colors, Size) {
  var colors = List<Color>()
  end = header_layout.visit_colors(bytes, color => {
    period = parse_count(ColorField.period.number_in(color))
    first_round = ColorField.first_round.number_in(color)
    name = parse_name(header_layout.name_in(color))
    if colors.any(earlier => earlier.name == name) { fail InvalidHeader.repeated_name }
    colors.push(Color { name, period, first_round })
  })

  (Colors.of(colors) else fail InvalidHeader.zero, end)
}

fn parse_name(bytes: [u8]) -> Text {
  name = bytes.utf8() else fail InvalidHeader.invalid_name
  if name.is_empty() or name.chars.any(char => char.is_unsafe_to_print()) {
    fail InvalidHeader.invalid_name
  }

  name
}

fn parse_count(number: Size) -> Count { Count.of(number) else fail InvalidHeader.zero }
