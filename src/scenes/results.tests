// Reads back what the commands print and write. It shares no code with them.
import server/scenarios { main_host, read_file, read_file_bytes, run_command }
import ../researcher { Outcome }
import ../viewer { Hyperstack }

// ## Labels and maps
//
// Each field is as it's written, and is empty if its column is. A place is four columns, as in
// "0,2,GFP,1", and a stack is the first three of those.

pub data LabelRow {
  plane: Text,
  offset: Text,
  pixels: Text,
  status: Text,
  place: Text,
  depth: Text,
  note: Text,
}

// What `label` prints.
pub fn label_rows(table: Str) -> List<LabelRow> {
  rows_of(table).map(row => LabelRow {
    plane: row["plane"],
    offset: row["offset"],
    pixels: row["pixels"],
    status: row["status"],
    place: place_in(row),
    depth: row["depth"],
    note: row["note"],
  })
}

pub fn read_labels() -> List<LabelRow> { label_rows(run_command("label run").stdout) }

// Only a map of TIFFs has a `file`.
pub data MapRow { place: Text, stack: Text, status: Text, plane: Text, pass: Text, file: Text? }

pub fn MapRow.is_filled(self) -> Bool { @status == "filled" }

pub fn read_map(folder: Str = "out") -> List<MapRow> {
  table = read_file("{folder}/map.csv") else panic("there's no map")
  rows_of(table).map(row => MapRow {
    place: place_in(row),
    stack: stack_in(row),
    status: row["status"],
    plane: row["plane"],
    pass: row["pass"],
    file: row.get("file"),
  })
}

// Each row's cells, by the names of their columns. No cell may be quoted.
fn rows_of(table: Str) -> List<Map<Text, Text>> {
  lines = table.lines().map(line => line.split(',').map(cell => copy cell))
  names = lines[0]
  expect lines.all(cells => cells.size == names.size)
  lines[1..].map(cells => {
    Map.of_pairs(List.filled_by(names.size, column => (copy names[column], copy cells[column])))
  })
}

fn stack_in(row: Map<Text, Text>) -> Text { "{row["position"]},{row["time"]},{row["color"]}" }

fn place_in(row: Map<Text, Text>) -> Text { "{stack_in(row)},{row["depth"]}" }

// ## Other files

// The pixels of the array in "out", after the 128 bytes of NumPy's header.
pub fn read_pixels() -> List<u8> {
  (read_file_bytes("out/pixels.npy") else panic("nothing was extracted"))[128..]
}

pub fn read_tiff(name: Str) -> Hyperstack {
  viewer.open(read_file_bytes("out/{name}") else panic("there's no {name}"))
}

pub fn page_labels(name: Str) -> List<Text> { read_tiff(name).pages.map(page => copy page.label) }

pub fn names_on_disk() -> List<Text> {
  main_host().edit_disk(disk => disk.files.keys() + disk.folders.keys()).sorted()
}

// Extracts an array, and reads all that comes of it. Any options begin with a space.
pub fn extract_to(folder: Str, options: Str = "") -> Outcome {
  command = run_command("extract run {folder}{options}")
  (map, array) = (read_file("{folder}/map.csv"), read_file_bytes("{folder}/pixels.npy"))
  Outcome { command, map, array }
}
