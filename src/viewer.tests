// Opens a TIFF for the tests, and expects it to be well formed. It shares no code with the writer.

pub data Page { label: Text, pixels: List<u8> }

// `picture` is as in "8 x 4, 16-bit unsigned".
pub data Hyperstack { picture: Text, description: Text, pages: List<Page> }

// It reads the file as ImageJ does, from the first page's tags alone. Then it expects the other
// pages' tags, which other programs go by, to show the same pixels.
pub fn open(file: [u8]) -> Hyperstack {
  expect file[..4] == ['I', 'I', 42, 0]
  directories = read_directories(file)
  first = directories[0]
  (start, size) = (first.number(273), first.number(279))
  labels = read_labels(first)
  expect directories.size == labels.size

  var pages = List<Page>()
  for index, tags in directories {
    expect (tags.picture(), tags.number(273)) == (first.picture(), start + index * size)
    pages.push(Page { label: labels[index], pixels: file[start + index * size..][..size] })
  }

  description = first.values[270].strip_suffix([0]) else panic("the description has no end")
  Hyperstack { picture: first.picture(), description: description.utf8_lossy(), pages }
}

// The bytes of each of a page's tags.
data Directory { values: Map<Int, List<u8>> }

fn number_in(bytes: [u8]) -> Int {
  var number = 0
  for byte in reverse bytes { number = number * 256 + byte }
  number
}

fn Directory.number(self, id: Int) -> Int { number_in(@values[id]) }

fn read_directories(file: [u8]) -> List<Directory> {
  var directories = List<Directory>(), at = number_in(file[4..8])
  while at != 0 {
    expect at % 2 == 0
    count = number_in(file[at..at + 2])
    entries = file[at + 2..][..12 * count].chunks(12)
    directory = Directory { values: Map.of(entries.list(), entry => read_tag(file, entry)) }
    expect directory.values.size == count and directory.values.keys().is_sorted()
    directories.push(directory)
    at = number_in(file[at + 2 + 12 * count..][..4])
  }

  directories
}

fn read_tag(file: [u8], entry: [u8]) -> (Int, List<u8>) {
  (id, kind, count) = (number_in(entry[..2]), number_in(entry[2..4]), number_in(entry[4..8]))
  match id {
    50839 => expect kind == 1
    270 => expect kind == 2
    50838 => expect kind == 4
    else => expect kind is 3 | 4 and count == 1
  }

  size = count * [0, 1, 1, 2, 4][kind]
  if size <= 4 { return (id, entry[8..8 + size]) }
  at = number_in(entry[8..])
  expect at % 2 == 0
  (id, file[at..at + size])
}

fn Directory.picture(self) -> Text {
  (width, height, bits) = (@number(256), @number(257), @number(258))

  // It's uncompressed and gray, in one strip.
  expect (@number(259), @number(262), @number(277)) == (1, 1, 1)
  expect (@number(278), @number(279)) == (height, width * height * bits / 8)
  "{width} x {height}, {bits}-bit {["", "unsigned", "signed", "float"][@number(339)]}"
}

fn read_labels(first: Directory) -> List<Text> {
  sizes = first.values[50838].chunks(4).map(number_in)
  bytes = first.values[50839]
  expect sizes[0] == 12 and sizes.sum() == bytes.size
  expect bytes[..8] == "JIJIlbal".bytes and number_in(bytes[8..12]) == sizes.size - 1

  var labels = List<Text>(), at = 12
  for size in sizes[1..] {
    units = bytes[at..at + size].chunks(2).map(unit => u16(number_in(unit)))
    labels.push(Text.from_utf16(units))
    at += size
  }

  labels
}
