// Reads a microscope file into its events, and finds its way past damage.
//
// Every pixel is read, though none is kept. Seeking past a plane would be faster, but a plane that
// was cut short can hide a restart within its length, and only its checksum shows that.
import crc
import io
import ./events { Event, Pixels }
import ./header { Header }
import ./header_layout
import ./records

pub data Recording { header: Header, events: List<Event> = [], damage: List<Damage> = [] }

pub data Damage { offset: Size, kind: DamageKind }

pub table DamageKind | message: Str {
  stray_bytes        | "there are bytes that aren't a record"
  broken_sequence    | "records are missing or out of order"
  senseless_record   | "a record makes no sense"
  broken_pixels      | "a plane's pixels are damaged or cut short"
  another_file       | "another file's header begins, so the rest isn't read"
}

pub fn load(file: io.File) -> Recording {
  var input = file.reader()
  _ = input.fill(header_layout.largest_size)
  var recording = Recording { header: header.parse(input.buffered()) }
  input.skip(recording.header.size)
  recording.read_records(edit input)
  recording
}

fn Recording.read_records(edit self, edit input: io.Reader) {
  var expected_number = 0, expected_offset = input.position()
  loop {
    skip_to_record(edit input)
    offset = input.position()
    if offset > expected_offset {
      @damage.push(Damage { offset: expected_offset, kind: :stray_bytes })
    }

    // Records don't say whose they are, so another run's would pass for this one's.
    if is_at_another_file(edit input) {
      return @damage.push(Damage { offset, kind: :another_file })
    }

    record = records.parse(input.buffered()) else return
    if record.number != expected_number { @lose_track(offset, :broken_sequence) }
    expected_number = Int(record.number) + 1
    expected_offset = offset + records.size

    if record.pixel_checksum() is some(checksum) {
      expected_offset += @header.shape.bytes()
      input.skip(records.size)
      @read_plane(edit input, checksum)
    } else {
      match record.event(@header.plan) {
        some(event) => @events.push(event)
        none => @lose_track(offset, :senseless_record)
      }

      input.skip(records.size)
    }
  }
}

fn Recording.lose_track(edit self, offset: Size, kind: DamageKind) {
  @events.push(:unreadable)
  @damage.push(Damage { offset, kind })
}

fn Recording.read_plane(edit self, edit input: io.Reader, checksum: u32) {
  offset = input.position()
  is_intact = read_checksum(edit input, @header.shape.bytes()) == checksum
  @events.push(:plane(Pixels { offset, checksum, is_intact }))
  if not is_intact {
    @damage.push(Damage { offset, kind: :broken_pixels })

    // If the plane was cut short, the next record is among the bytes that were just read.
    _ = input.seek(offset)
  }
}

// The checksum of the next `size` bytes, or none if the file ends first.
fn read_checksum(edit input: io.Reader, size: Size) -> u32? {
  var checksum: u32 = 0, left: Int = size
  while left > 0 {
    available = min(input.fill(1), left)
    if available == 0 { return none }
    checksum = crc.crc32(checksum, input.buffered()[..available])
    input.skip(available)
    left -= available
  }

  checksum
}

// Stops with a record or another file's header at the front of the buffer, or else at the end.
fn skip_to_record(edit input: io.Reader) {
  if is_at_record(edit input) { return }

  // What was just read may have been cut short, and only have passed its checksum because the next
  // record begins with the bytes that it lacks. So the search starts a little way back.
  _ = input.seek(max(input.position() - (records.size - 1), 0))
  while not is_at_record(edit input) and not input.buffered().is_empty() {
    if is_at_another_file(edit input) { return }
    input.skip(1)

    // A header begins with the same letter as a record.
    input.skip(input.buffered().find_or_end(records.marker[0]))
  }
}

fn is_at_record(edit input: io.Reader) -> Bool {
  _ = input.fill(records.size)
  records.parse(input.buffered()) is not none
}

// The header has to be whole, since a dim picture's pixels can spell the signature by chance.
fn is_at_another_file(edit input: io.Reader) -> Bool {
  _ = input.fill(header.signature.size)
  if input.position() == 0 or not input.buffered().starts_with(header.signature) { return false }

  _ = input.fill(header_layout.largest_size)
  header.is_whole(input.buffered())
}
