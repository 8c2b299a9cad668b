import system { FakeDisk }
import ./microscope { AnyHeader, Setup, Writer }

with Fs, Disk, FileInfo, FileControl = FakeDisk.new()

// With the default setup, the header has 60 bytes, and a plane has 48 + 64.
fn loaded(bytes: [u8]) -> Recording {
  Fs.files["run"] = bytes
  load(io.open("run"))
}

fn Recording.outline(self) -> Text {
  words = @events.map(event => match event {
    :plane(pixels) => if pixels.is_intact { "plane" } else { "broken" }
    else => "{event}"
  })

  (words + @damage.map(damage => "{damage.kind}@{damage.offset}")).join(" ")
}

fn planes(count: Size) -> Writer {
  var file = Writer()
  file.take_planes(count)
  file
}

test "each kind of record becomes an event" {
  var file = planes(1)
  file.record("LOST", [1, 2])
  file.record("LOST", [0, 0xffff_ffff])
  file.record("MARK", [0, 1, 0, 0])
  file.record("PAUS", [0, 1, 0, 1, 1, 2, 0, 0])
  file.record("SKIP", [0, 1, 0, 1])
  file.record("RSTR", [1, 1, 1, 0])
  file.record("DONE")

  recording = loaded(file.bytes)
  pixels = Pixels { offset: 108, checksum: crc.crc32(0, Setup {}.pixels(0)), is_intact: true }
  expect recording.damage == []
  expect recording.events == [
    :plane(pixels),
    :lost(1, 2),
    :lost(0, 1 << 56),
    :mark(4),
    :pause(5, 14),
    :skip(5, 8),
    :restart(10),
    :finish,
  ]
}

test "a record that makes no sense is unreadable" {
  var file = Writer()
  file.record(each("WHAT", "LOST", "MARK", "PAUS", "SKIP", "RSTR"), [1, 0, each(1, 2), 0])
  expect loaded(file.bytes).outline() == "unreadable senseless_record@60"
}

test "a file may stop anywhere" {
  bytes = planes(1).bytes
  expect loaded(bytes[..60]).outline() == ""
  for end in 61..108 { expect loaded(bytes[..end]).outline() == "stray_bytes@60" }
  for end in 108..172 {
    expect loaded(bytes[..end]).outline() == "broken broken_pixels@108"
  }
}

test "a changed byte spoils only its own record" {
  for at in 172..284 {
    var file = planes(3)
    file.bytes[at] ^= 1
    expect loaded(file.bytes).outline()
      == if at < 220 {
        "plane unreadable plane stray_bytes@172 broken_sequence@284"
      } else {
        "plane broken plane broken_pixels@220"
      }
  }
}

test "a restart is found inside the length of a plane that was cut short" {
  for missing in 1..=64 {
    var file = planes(1)
    file.bytes.truncate(172 - missing)
    file.record("RSTR", [0, 0, 0, 0])
    file.take_planes(1)
    expect loaded(file.bytes).outline() == "broken restart(0) plane broken_pixels@108"
  }
}

test "a restart is found though its first bytes are the very ones that a plane lacks" {
  var file = Writer()
  file.record("TAKE", [0])
  file.record("RSTR", [0, 0, 0, 0])
  file.take_planes(1)
  rest = file.bytes[108..]

  for missing in 1..48 {
    pixels = List.filled(64 - missing, u8(7)) + rest[..missing]
    var torn = Writer()
    torn.record("TAKE", [crc.crc32(0, pixels)])
    expect loaded(torn.bytes + pixels[..64 - missing] + rest).outline() == "plane restart(0) plane"
  }
}

// The last byte of one record in 256 is the M that the next record begins with.
test "a restart is found though its first byte is the very one that a record lacks" {
  (kind, outline) =
    each(("DONE", "finish restart(0) plane"), ("TAKE", "broken restart(0) plane broken_pixels@108"))
  var file = Writer(), field: u32 = 0
  while file.bytes.get(107) != 'M' {
    file = Writer()
    file.record(kind, [field])
    field += 1
  }

  file.bytes.truncate(107)
  file.record("RSTR", [0, 0, 0, 0])
  file.take_planes(1)
  expect loaded(file.bytes).outline() == outline
}

test "a whole record that's removed or repeated is noticed" {
  bytes = planes(3).bytes
  expect loaded(bytes[..172] + bytes[284..]).outline()
    == "plane unreadable plane broken_sequence@172"
  expect loaded(bytes[..172] + bytes[60..172]).outline()
    == "plane unreadable plane broken_sequence@172"
}

test "stray bytes between two records lose nothing" {
  bytes = planes(2).bytes
  stray = "MREC".repeat(each(1, 50_000))
  expect loaded(concat([bytes[..172], stray, bytes[172..]])).outline()
    == "plane plane stray_bytes@172"
}

test "intact pixels that look like a record aren't taken for one" {
  pixels = planes(2).bytes[172..236]
  var file = Writer()
  file.record("TAKE", [crc.crc32(0, pixels)])
  expect loaded(file.bytes + pixels).outline() == "plane"
}

test "neither a file's own header nor a chance signature is taken for another file" {
  shortest = Setup { colors: [("a", 1, 0)] }.header()
  expect loaded(shortest).outline() == ""

  bytes = planes(2).bytes
  expect loaded(concat([bytes[..120], "MPLANES", [1], bytes[128..]])).outline()
    == "broken plane broken_pixels@108"
}

test "another file is noticed even if its header is the largest" {
  colors = List.filled_by(255, i => ("{i}".pad_start(255), u32(1), u32(0)))
  expect loaded(planes(1).bytes + Setup { colors }.header()).outline() == "plane another_file@172"
}

test "another file is noticed whatever any one byte of its header's values is" {
  good = Setup { colors: [("ab", 1, 0), ("ac", 1, 0)] }.header()
  for at in 7..good.size - 4 {
    if at is 29 | 38 | 49 { continue }  // These say how many colors and letters there are.
    for value in 0..=255 {
      var other = copy good[..good.size - 4]
      other[at] = u8(value)
      other.put_le32(crc.crc32(0, other))
      expect loaded(planes(1).bytes + other).outline() == "plane another_file@172"
    }
  }
}

test "a header that's cut short or changed isn't taken for another file" (
  header: AnyHeader,
  pick: u16,
) {
  var other = header.bytes()
  at = Int(pick) % other.size
  expect loaded(planes(1).bytes + other[..max(at, 1)]).outline() == "plane stray_bytes@172"

  other[at] ^= 1
  expect loaded(planes(1).bytes + other).outline() == "plane stray_bytes@172"
}
