// What a file says happened during a run, in terms of the plan's steps.
import ./plan { Step }

// Where a plane's pixels are in the file. They're intact if they're whole and match the checksum.
pub data Pixels { offset: Size, checksum: u32, is_intact: Bool }

pub type Event =
  | plane(Pixels)                   // the next step's plane was taken
  | lost(fewest: Size, most: Size)  // some steps went by, and their planes weren't saved
  | mark(at: Step)                  // this step is next
  | pause(at: Step, resumed: Step)
  | skip(at: Step, resumed: Step)
  | restart(resumed: Step)  // nothing says where the loops had got to
  | finish                  // no step is left
  | unreadable              // records are missing, so anything may have happened
