import ./microscope { Setup }

test "a header reads back" {
  bytes = Setup { order: "PZTC", depths: 5 }.header()
  expect parse(bytes + [1, 2, 3]) == Header {
    shape: PlaneShape { width: 8, height: 4, pixel: :uint16 },
    plan: Plan {
      order: [:position, :depth, :time, :color],
      positions: 2,
      rounds: 3,
      colors: [Color { name: "phase" }, Color { name: "GFP", period: 2, first_round: 1 }],
      depths: 5,
    },
    size: bytes.size,
  }
}

test "the largest header fits in largest_size" {
  colors = List.filled_by(255, i => ("{i}".pad_start(255), u32(1), u32(0)))
  expect parse(Setup { colors }.header()).size == header_layout.largest_size
}

test "2^56 places are allowed, and no more" {
  widest = Setup { positions: 1 << 28, rounds: 1 << 28, depths: 1, colors: [("phase", 1, 0)] }
  expect parse(widest.header()).plan.total_steps() == 1 << 56
  expect refusal(Setup { ..widest, rounds: (1 << 28) + 1 }) == :too_many_places
}

fn refusal_of(bytes: [u8]) -> InvalidHeader? {
  _ = parse(bytes) catch reason { return reason }
  none
}

fn refusal(setup: Setup) -> InvalidHeader? { refusal_of(setup.header()) }

test refusal {
  Setup { version: 2 }                               => :unknown_version
  Setup { width: 0 }                                 => :zero
  Setup { rounds: 0 }                                => :zero
  Setup { colors: [] }                               => :zero
  Setup { colors: [("GFP", 0, 0)] }                  => :zero
  Setup { pixel_size: 3 }                            => :unknown_pixel_type
  Setup { order: "TPCC" }                            => :invalid_order
  Setup { order: "TPCX" }                            => :invalid_order
  Setup { colors: [("", 1, 0)] }                     => :invalid_name
  Setup { colors: [("a\nb", 1, 0)] }                 => :invalid_name
  Setup { colors: [("\u{10FE80}", 1, 0)] }           => :invalid_name
  Setup { colors: [("\u{10FEFF}", 1, 0)] }           => :invalid_name
  Setup { colors: [("\u{10FE7F}\u{10FF00}", 1, 0)] } => none
  Setup { colors: [("a", 1, 0), ("a", 2, 0)] }       => :repeated_name
  Setup { colors: [("α, 488", 9, 99)] }              => none
}

test "a header that's cut or changed anywhere is refused" {
  bytes = Setup {}.header()
  for at in 0..bytes.size {
    expect parse(bytes[..at]) fails _

    var changed = copy bytes
    changed[at] ^= 1
    expect parse(changed) fails _
  }
}

// ## Several faults at once

// In the order that they're met. `end` is how much of the header has to be there to show the fault.
table Fault     | end: Size | refusal: InvalidHeader {
  signature     | 0         | :wrong_signature
  version       | 8         | :unknown_version
  width         | 12        | :zero
  pixel_size    | 13        | :unknown_pixel_type
  order         | 17        | :invalid_order
  depths        | 29        | :zero
  name          | 40        | :invalid_name
  period        | 44        | :zero
  repeated_name | 60        | :repeated_name
  places        | 60        | :too_many_places
  checksum      | 64        | :wrong_checksum
}

fn header_with(faults: [Fault]) -> List<u8> {
  var setup = Setup { colors: [("a", 1, 0), ("b", 1, 0), ("c", 1, 0)] }
  for fault in faults {
    match fault {
      :version => setup.version = 2
      :width => setup.width = 0
      :pixel_size => setup.pixel_size = 3
      :order => setup.order = "TPCC"
      :depths => setup.depths = 0
      :name => setup.colors[0].0 = "\t"
      :period => setup.colors[1].1 = 0
      :repeated_name => setup.colors[2].0 = "b"
      :places => (setup.positions, setup.rounds) = (1 << 30, 1 << 30)
      :signature | :checksum => {}
    }
  }

  var bytes = setup.header()
  if faults.has(:signature) { bytes[0] ^= 1 }
  if faults.has(:checksum) { bytes[bytes.size - 1] ^= 1 }
  bytes
}

test "a header is refused for its first fault, unless it's cut short before that" {
  faults = Fault.all.filter(_ => each(false, true))
  bytes = header_with(faults)
  expect is_whole(bytes) == not (faults.has(:signature) or faults.has(:checksum))

  first = faults.first() else return
  for size in signature.size..=bytes.size {
    expected: InvalidHeader = if size < first.end { :cut_short } else { first.refusal }
    expect refusal_of(bytes[..size]) == expected
    if size < bytes.size { expect not is_whole(bytes[..size]) }
  }
}
