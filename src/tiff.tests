import ./header { PixelType }
import ./viewer { Hyperstack, Page }

fn written(layout: Layout, pages: [Page]) -> List<u8> {
  var out = List<u8>()
  layout.write(
    bytes => out.extend(bytes),
    visitor => for page in pages { visitor(page.label) },
    add => for page in pages { add(page.pixels) },
  )
  out
}

test "a hyperstack reads back, whatever its pixels and labels" {
  (pixel, kind) = each<(PixelType, Str)>(
    (:uint8, "8-bit unsigned"),
    (:uint16, "16-bit unsigned"),
    (:float32, "32-bit float"),
  )
  (colors, depths, rounds) = each<(u32, u32, u32)>((1, 1, 1), (1, 1, 3), (2, 3, 5), (3, 11, 1))
  shape = PlaneShape { width: 3, height: 5, pixel }
  pages = List.filled_by(colors * depths * rounds, index => Page {
    label: "{["GFP", "α", "🔬"][index % 3]} {index}",
    pixels: List.filled_by(shape.bytes(), at => u8(index + at)),
  })

  label_bytes = u32(pages.sum(page => label_size(page.label)))
  layout = Layout.of(Contents { shape, colors, depths, rounds, label_bytes }) else panic("it fits")
  description = """
    ImageJ=1.11a
    images={pages.size}
    channels={colors}
    slices={depths}
    frames={rounds}
    hyperstack=true
    mode=grayscale

    """
  expect viewer.open(written(layout, pages))
    == Hyperstack { picture: "3 x 5, {kind}", description, pages }
}

expect encode_label("α🔬") == [0xb1, 0x03, 0x3d, 0xd8, 0x2c, 0xdd]

// Three pages of 1 GiB.
fn large(label_bytes: Int) -> Layout? {
  shape = PlaneShape { width: 1 << 15, height: 1 << 15, pixel: :uint8 }
  Layout.of(Contents { shape, colors: 1, depths: 1, rounds: 3, label_bytes: u32(label_bytes) })
}

// Worked by hand: the signature, 13 tags, the padded description, four sizes and a heading.
const before_labels = 8 + 162 + 84 + 16 + 12

test "a file that would reach 4 GiB has tags for its first page alone" {
  room = (1 << 30) - before_labels - 2 * 126
  expect large(room - 2)?.tagged_pages() == 3
  expect large(room - 2)?.next_tags_at(1) == (1 << 32) - 2 - 126
  expect large(room)?.tagged_pages() == 1
  expect large(room)?.next_tags_at(0) == 0
}

test "the first page's pixels may end at 4 GiB, but not past it" {
  room = 3 * (1 << 30) - before_labels
  expect large(room)?.page_at(1) == 1 << 32
  expect large(room + 2) is none

  widest = PlaneShape { width: 0xffff, height: 0xffff, pixel: :uint8 }
  one_page = Contents { shape: widest, colors: 1, depths: 1, rounds: 1, label_bytes: 20 }
  expect Layout.of(one_page) is not none
  expect Layout.of(Contents { ..one_page, shape: PlaneShape { ..widest, pixel: :uint16 } }) is none
  expect Layout.of(Contents { ..one_page, depths: 0xffff_ffff, rounds: 0xffff_ffff }) is none
}
