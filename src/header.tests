import ./microscope { Setup }

test "a header reads back" {
  bytes = Setup { order: "PZTC", depths: 5 }.header()
  expect parse(bytes + [1, 2, 3]) == Header {
    shape: PlaneShape { width: 8, height: 4, pixel: :uint16 },
    plan: Plan {
      order: [:position, :depth, :time, :color],
      positions: 2,
      rounds: 3,
      colors: [Color { name: "phase" }, Color { name: "GFP", period: 2, first_round: 1 }],
      depths: 5,
    },
    size: bytes.size,
  }
}

test "the largest header fits in largest_size" {
  colors = List.filled_by(255, i => ("{i}".pad_start(255), u32(1), u32(0)))
  expect parse(Setup { colors }.header()).size == largest_size
}

test "2^56 places are allowed, and no more" {
  widest = Setup { positions: 1 << 28, rounds: 1 << 28, depths: 1, colors: [("phase", 1, 0)] }
  expect parse(widest.header()).plan.total_steps() == 1 << 56
  expect refusal(Setup { ..widest, rounds: (1 << 28) + 1 }) == :too_many_places
}

fn refusal(setup: Setup) -> InvalidHeader? {
  _ = parse(setup.header()) catch reason { return reason }
  none
}

test refusal {
  Setup { version: 2 }                               => :unknown_version
  Setup { width: 0 }                                 => :zero
  Setup { rounds: 0 }                                => :zero
  Setup { colors: [] }                               => :zero
  Setup { colors: [("GFP", 0, 0)] }                  => :zero
  Setup { pixel_size: 3 }                            => :unknown_pixel_type
  Setup { order: "TPCC" }                            => :invalid_order
  Setup { order: "TPCX" }                            => :invalid_order
  Setup { colors: [("", 1, 0)] }                     => :invalid_name
  Setup { colors: [("a\nb", 1, 0)] }                 => :invalid_name
  Setup { colors: [("\u{10FE80}", 1, 0)] }           => :invalid_name
  Setup { colors: [("\u{10FEFF}", 1, 0)] }           => :invalid_name
  Setup { colors: [("\u{10FE7F}\u{10FF00}", 1, 0)] } => none
  Setup { colors: [("a", 1, 0), ("a", 2, 0)] }       => :repeated_name
  Setup { colors: [("α, 488", 9, 99)] }              => none
}

test "a header that's cut or changed anywhere is refused" {
  bytes = Setup {}.header()
  for at in 0..bytes.size {
    expect parse(bytes[..at]) fails _

    var changed = copy bytes
    changed[at] ^= 1
    expect parse(changed) fails _
  }
}
