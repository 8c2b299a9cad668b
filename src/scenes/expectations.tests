// What the scenes expect of an extraction from "run" to "out".
//
// Planes are written as in "4 1 R -", with a word for each cell. It's the plane's number, R for a
// rejected hole, or a dash for any other hole.
import server/scenarios { CommandResult, run_command }
import ./results { MapRow, names_on_disk, read_map, read_pixels, read_tiff }
import ../microscope { Setup }

pub fn refusal(message: Str) -> CommandResult {
  CommandResult { exit_code: 2, stderr: "plane-sorter: {message}\n" }
}

// Runs an extraction, and expects it to print this summary and no warning.
pub fn expect_summary(options: Str, summary: [Str]) {
  expect run_command("extract run out {options}".trim())
    == CommandResult { stdout: summary.join("\n") + "\n" }
}

// Does the same for TIFFs, and expects just the map and the files that the summary names.
pub fn expect_tiffs(options: Str, summary: [Str]) {
  before = names_on_disk()
  expect_summary("--format tiff {options}", summary)

  files = summary.filter_map(line => "out/{(try line.strip_prefix("file:   ")).cut(',').0}")
  expect names_on_disk().filter(name => not before.has(name)) == ["out", "out/map.csv"] + files
}

// Expects the array and its map to hold these planes.
pub fn expect_array(planes: Str) { expect_planes(read_map(), read_pixels(), planes) }

// Expects a TIFF's pages, and its rows of the map, to hold these planes.
pub fn expect_pages(name: Str, planes: Str) {
  rows = read_map().filter(row => row.file == name)
  expect_planes(rows, read_tiff(name).pages.flat_map(page => copy page.pixels), planes)
}

fn expect_planes(rows: [MapRow], pixels: [u8], planes: Str) {
  expect planes_in(rows) == planes
  expect pixels == pixels_of(planes)
}

// Expects the map's filled cells to come from these passes, as in "0 0 1".
pub fn expect_passes(passes: Str) {
  expect read_map().filter(row => row.is_filled()).map(row => copy row.pass).join(" ") == passes
}

// If a hole's row names a plane, that shows too.
pub fn planes_in(rows: [MapRow]) -> Text {
  rows
    .map(row => match row.status {
      "filled" => copy row.plane
      "rejected" => "R{row.plane}"
      else => "-{row.plane}"
    })
    .join(" ")
}

// The planes have to be of the default size. A hole is zeros.
pub fn pixels_of(planes: Str) -> List<u8> {
  setup = Setup {}
  planes.words().list().flat_map(word => match word.to_int() {
    some(number) => setup.pixels(number)
    none => List.filled(setup.plane_size(), u8(0))
  })
}
