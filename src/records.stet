// Decodes one record, as FORMAT.md describes it.
import crc
import ./events { Event }
import ./plan { Place, Plan }

pub const size = 48
pub const marker = "MREC"

const any_number = 0xffff_ffff

pub type Record { pub readonly number: u32, kind: [u8], fields: [u8] } where fields.size == 32

// The record that `bytes` begins with, if it's whole and matches its checksum.
pub fn parse(bytes: [u8]) -> Record? {
  if bytes.size < size or not bytes.starts_with(marker) { return none }
  if bytes.load_le32(44) != crc.crc32(0, bytes[..44]) { return none }
  Record { number: bytes.load_le32(4), kind: bytes[8..12], fields: bytes[12..44] }
}

// The checksum of the pixels that follow, or none if this isn't a plane's record.
pub fn Record.pixel_checksum(self) -> u32? {
  if @kind == "TAKE".bytes { @field(0) } else { none }
}

// What a record other than a plane's says, or none if it makes no sense for this plan.
pub fn Record.event(self, loops: Plan) -> Event? {
  match try @kind.utf8() {
    "LOST" => loss(@field(0), @field(1))
    "MARK" => :mark(try loops.step_of(@place(0)))
    "PAUS" => :pause(try loops.step_of(@place(0)), try loops.step_of(@place(4)))
    "SKIP" => :skip(try loops.step_of(@place(0)), loops.step_after_position(@place(0)))
    "RSTR" => :restart(try loops.step_of(@place(0)))
    "DONE" => :finish
    else => none
  }
}

fn loss(fewest: u32, most: u32) -> Event? {
  if fewest > most { return none }
  :lost(fewest, if most == any_number { Size.largest() } else { most })
}

fn Record.field(self, index: Size) -> u32 { @fields.load_le32(4 * index) }

fn Record.place(self, first_field: Size) -> Place {
  Place {
    position: @field(first_field),
    time: @field(first_field + 1),
    color: @field(first_field + 2),
    depth: @field(first_field + 3),
  }
}
