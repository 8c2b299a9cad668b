// The planes that the researcher leaves out with --reject.
import ./picks { Picks }

// A set of planes, by their numbers in the file.
pub type Rejections { flags: List<Bool> }

pub data UnknownPlane { planes_in_file: Size }

pub fn UnknownPlane.message(self) -> Text {
  if @planes_in_file == 0 { return "--reject was given, but this file has no planes" }
  "--reject has to be from 0 to {@planes_in_file - 1} for this file"
}

pub fn Rejections.empty() -> Rejections {
  claim every number: Size { not result.has(number) }

  Rejections { flags: [] }
}

// `listed` is none if --reject isn't given.
pub fn Rejections.new(listed: Picks?, planes_in_file: Size) -> Rejections {
  claim fails == (listed is some(picked) and not picked.are_below(planes_in_file))
  claim if succeeds {
    every number: Size {
      result.has(number) == (listed is some(picked) and picked.has(number))
    }
  }

  picked = listed else return Rejections.empty()
  if not picked.are_below(planes_in_file) { fail UnknownPlane { planes_in_file } }
  Rejections { flags: picked.flags(planes_in_file) }
}

pub fn Rejections.has(self, number: Size) -> Bool { number < @flags.size and @flags[number] }

pub fn Rejections.is_empty(self) -> Bool {
  claim result == every number: Size { not @has(number) }

  not @flags.has(true)
}
