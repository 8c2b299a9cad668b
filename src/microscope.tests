// Writes files for the tests. It follows FORMAT.md, and shares no code with the readers.
import crc
import random

// The defaults have 16 steps: 2 positions, 3 rounds and 2 depths, with GFP only in round 1.
pub data Setup {
  version: u8 = 1,
  width: u16 = 8,
  height: u16 = 4,
  pixel_size: u8 = 2,
  order: Text = "TPCZ",
  positions: u32 = 2,
  rounds: u32 = 3,
  depths: u32 = 2,
  // Each color's name, period and first round.
  colors: List<(Text, u32, u32)> = [("phase", 1, 0), ("GFP", 2, 1)],
}

pub fn Setup.header(self) -> List<u8> {
  var out = copy "MPLANES".bytes
  out.push(@version)
  out.put_le16(@width)
  out.put_le16(@height)
  out.push(@pixel_size)
  out.extend(@order)
  for count in [@positions, @rounds, @depths] { out.put_le32(count) }
  out.push(u8(@colors.size))
  for (name, period, first_round) in @colors {
    out.put_le32(period)
    out.put_le32(first_round)
    out.push(u8(name.size))
    out.extend(name)
  }

  out.put_le32(crc.crc32(0, out))
  out
}

// A header that has all its fields and a good checksum, but any values at all. `fields` runs from
// the version to the number of depths, and each color has its period and first round, and its name.
pub data AnyHeader { fields: [u8; 22], colors: AnyColors }
type AnyColors = List<([u8; 8], AnyName)> where it.size <= 255
type AnyName = List<u8> where it.size <= 255

pub fn AnyHeader.bytes(self) -> List<u8> {
  var out = concat(["MPLANES", @fields, [u8(@colors.size)]])
  for (rhythm, name) in @colors { out.extend(concat([rhythm, [u8(name.size)], name])) }
  out.put_le32(crc.crc32(0, out))
  out
}

pub type Writer { setup: Setup, pub bytes: List<u8>, records: u32 = 0, planes: Size = 0 }

pub fn Writer.new(take setup: Setup = Setup {}) -> Writer {
  bytes = setup.header()
  Writer { setup, bytes }
}

// A place is four fields: position, round, color and depth.
pub fn Writer.record(edit self, kind: Str, fields: [u32] = []) {
  var out = copy "MREC".bytes
  out.put_le32(@records)
  out.extend(kind)
  for field in fields { out.put_le32(field) }
  out.grow_to(44, 0)
  out.put_le32(crc.crc32(0, out))
  @bytes.extend(out)
  @records += 1
}

pub fn Writer.take_planes(edit self, count: Size) {
  for _ in 0..count {
    pixels = @setup.pixels(@planes)
    @record("TAKE", [crc.crc32(0, pixels)])
    @bytes.extend(pixels)
    @planes += 1
  }
}

// The pixels of the plane with this number in the file.
pub fn Setup.pixels(self, plane: Size) -> List<u8> {
  var noise = random.new(plane)
  List.filled_by(@plane_size(), _ => u8(noise.below(256)))
}

pub fn Setup.plane_size(self) -> Size { Int(@width) * @height * @pixel_size }
