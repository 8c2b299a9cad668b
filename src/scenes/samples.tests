// The runs that the scenes start from.
import ../microscope { Setup, Writer }

// A file with one position and one color.
pub fn stack_file(rounds: u32, depths: u32) -> Writer {
  Writer(Setup { positions: 1, rounds, depths, colors: [("GFP", 1, 0)] })
}

pub fn flawless_run() -> List<u8> {
  var file = Writer(Setup { rounds: 2, colors: [("phase", 1, 0), ("GFP", 1, 0)] })
  file.take_planes(16)
  file.bytes
}

// A run that's paused, skips a position, loses a plane and is restarted, all without doubt.
pub fn interrupted_run() -> List<u8> {
  var file = Writer()
  file.take_planes(1)
  file.record("SKIP", [0, 0, 0, 1])
  file.take_planes(2)
  file.record("LOST", [1, 1])
  file.take_planes(3)
  file.record("PAUS", [1, 1, 0, 0, 0, 2, 0, 0])
  file.take_planes(1)
  file.record("RSTR", [0, 2, 0, 0])
  file.take_planes(2)
  file.bytes
}

// A run that has a vague loss, an unrecorded one, and a last plane that's cut short.
pub fn doubtful_run() -> List<u8> {
  var file = Writer()
  file.record("LOST", [0, 1])
  file.take_planes(1)
  file.record("LOST", [0, 1])
  file.record("MARK", [1, 0, 0, 0])
  file.take_planes(1)
  file.record("MARK", [0, 1, 0, 0])
  file.take_planes(2)
  file.bytes[..file.bytes.size - 1]
}

pub const doubtful_warnings = """
  plane-sorter: at byte 636, a plane's pixels are damaged or cut short
  plane-sorter: after 1 plane, the records don't add up
  plane-sorter: 2 planes are uncertain and left unplaced

  """

// Planes 1 and 2 follow a vague loss, 3 is in a stretch that doesn't add up, and 5 is cut short.
pub fn muddled_run() -> List<u8> {
  var file = stack_file(rounds: 8, depths: 1)
  file.take_planes(1)
  file.record("LOST", [0, 2])
  file.take_planes(2)
  file.record("RSTR", [0, 0, 0, 0])
  file.take_planes(1)
  file.record("MARK", [0, 3, 0, 0])
  file.take_planes(2)
  file.bytes[..file.bytes.size - 1]
}

// Position 2 loses a GFP plane in round 2, and position 0 is switched off in round 4.
pub fn switched_off_run() -> List<u8> {
  var file = Writer(Setup { positions: 3, rounds: 5, colors: [("phase", 1, 0), ("GFP", 2, 0)] })
  file.take_planes(28)
  file.record("LOST", [1, 1])
  file.take_planes(7)
  file.record("SKIP", [0, 4, 0, 0])
  file.take_planes(8)
  file.bytes
}

pub fn alternating_run() -> List<u8> {
  colors: List<(Text, u32, u32)> = [("GFP", 2, 0), ("RFP", 2, 1)]
  var file = Writer(Setup { positions: 1, rounds: 5, depths: 1, colors })
  file.take_planes(5)
  file.record("DONE")
  file.bytes
}

// Position 0 has a plane in round 0, and position 1 in round 4,000,000,000.
pub fn late_run(period: u32, depths: u32) -> List<u8> {
  var file = Writer(Setup { rounds: 0xffff_ffff, depths, colors: [("GFP", period, 0)] })
  file.take_planes(1)
  file.record("RSTR", [1, 4_000_000_000, 0, 0])
  file.take_planes(1)
  file.bytes
}

// ## Runs that take a place again

// Round 0 is restarted at depth 1, so neither pass has its stack whole.
pub fn split_run() -> List<u8> {
  var file = stack_file(rounds: 2, depths: 3)
  file.take_planes(2)
  file.record("RSTR", [0, 0, 0, 1])
  file.take_planes(5)
  file.bytes
}

// The first two of its three rounds are taken twice.
pub fn restarted_run() -> List<u8> {
  var file = Writer(Setup { depths: 1, colors: [("GFP", 1, 0)] })
  file.take_planes(4)
  file.record("RSTR", [0, 0, 0, 0])
  file.take_planes(6)
  file.bytes
}

// Planes 0 to 3 are a whole stack, and 4 and 5 retake its first two depths.
pub fn partly_retaken_run() -> List<u8> {
  var file = stack_file(rounds: 1, depths: 4)
  file.take_planes(4)
  file.record("RSTR", [0, 0, 0, 0])
  file.take_planes(2)
  file.bytes
}

// Planes 0 to 2 and 3 to 5 are two whole takes of one stack.
pub fn twice_taken_run() -> List<u8> {
  var file = stack_file(rounds: 1, depths: 3)
  file.take_planes(3)
  file.record("DONE")
  file.record("RSTR", [0, 0, 0, 0])
  file.take_planes(3)
  file.bytes
}
