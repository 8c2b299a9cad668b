// A TIFF file that ImageJ opens as a hyperstack.
//
// Its parts are in the order of ImageJ's own files, so that only the last has to go from a large
// one: the signature, the first page's tags, the description, the labels' sizes, the labels, all
// the pixels, and the later pages' tags.
import error
import ./header { PlaneShape }

// A TIFF's offsets have 32 bits.
pub const four_gib = 1 << 32

const signature: [u8] = ['I', 'I', 42, 0]
const first_tags_at = 8

// A page's tags take 12 bytes each, between their count and the offset of the next page's.
const later_tags_size = 2 + 10 * 12 + 4
const first_tags_size = later_tags_size + 3 * 12
const description_at = first_tags_at + first_tags_size

// This and the count of labels come before them.
const labels_signature = "JIJIlbal"
const labels_heading_size = 12

// `label_bytes` is the sum of each page's `label_size`.
pub data Contents { shape: PlaneShape, colors: u32, depths: u32, rounds: u32, label_bytes: u32 }

pub fn label_size(label: Str) -> Int { 2 * label.utf16_size() }

// Where each part of a file begins.
pub type Layout {
  pub readonly shape: PlaneShape,
  pages: u32,
  description: Text,
  sizes_at: u32,
  labels_at: u32,
  pixels_at: u32,
}
  // Each part has room before the next, and the first page's pixels end within 4 GiB.
  claim description_at + @description.size <= @sizes_at
  claim @sizes_at + 4 * (1 + @pages) == @labels_at
  claim @labels_at + labels_heading_size <= @pixels_at
  claim @pixels_at + @shape.bytes() <= four_gib

// This is none if the first page's pixels would end past 4 GiB.
pub fn Layout.of(contents: Contents) -> Layout? {
  pages = try u32.of(i128(contents.colors) * contents.depths * contents.rounds)
  description = describe(contents, pages)
  sizes_at = (description_at + description.size).round_up(2)
  labels_at = sizes_at + 4 * (1 + Int(pages))
  pixels_at = labels_at + labels_heading_size + contents.label_bytes
  if pixels_at + contents.shape.bytes() > four_gib { return none }

  Layout {
    shape: contents.shape,
    pages,
    description,
    sizes_at: u32(sizes_at),
    labels_at: u32(labels_at),
    pixels_at: u32(pixels_at),
  }
}

fn describe(contents: Contents, pages: u32) -> Text {
  """
    ImageJ=1.11a
    images={pages}
    channels={contents.colors}
    slices={contents.depths}
    frames={contents.rounds}
    hyperstack=true
    mode=grayscale
    \0
    """
}

// `visit_labels` is called twice, and has to give the labels that the layout was made for.
pub fn Layout.write<E>(
  self,
  add: fn([u8]) fails error.Error,
  visit_labels: fn(fn(Str) fails error.Error) fails error.Error,
  write_pixels: fn(fn([u8]) fails error.Error) fails E | error.Error,
) {
  add(concat([signature, u32(first_tags_at).le_bytes(), @first_tags(), @description]))
  add(padding(description_at + @description.size))

  add(u32(labels_heading_size).le_bytes())
  visit_labels(label => add(u32(label_size(label)).le_bytes()))

  add(concat([labels_signature, @pages.le_bytes()]))
  visit_labels(label => add(encode_label(label)))

  write_pixels(add)

  if @tagged_pages() > 1 { add(padding(@page_at(@pages))) }
  for page in 1..@tagged_pages() { add(@later_tags(page)) }
}

// Tags, and the values that they point to, have to begin at an even offset.
fn padding(offset: Int) -> List<u8> { List.filled(offset % 2, u8(0)) }

fn encode_label(label: Str) -> List<u8> {
  var out = List<u8>()
  for unit in label.to_utf16() { out.put_le16(unit) }
  out
}

// Where a page's pixels begin, and so where those before it end.
fn Layout.page_at(self, page: Int) -> Int { @pixels_at + page * @shape.bytes() }

// Where the tags of a page after the first would begin.
fn Layout.tags_at(self, page: Int) -> Int {
  @page_at(@pages).round_up(2) + (page - 1) * later_tags_size
}

// A file that would reach 4 GiB has tags for its first page alone.
fn Layout.tagged_pages(self) -> u32 {
  // No page that has tags lies past 4 GiB, where they couldn't point to it.
  claim @page_at(result) <= four_gib

  if @tags_at(@pages) < four_gib { @pages } else { 1 }
}

table Kind | code: u16 {
  byte     | 1
  text     | 2
  short    | 3
  long     | 4
}

// If there are several values, `value` is their offset.
data Tag { id: u16, kind: Kind, count: u32 = 1, value: u32 }

// An offset or a size that didn't fit in its 32 bits would be a panic, here and in `later_tags`.
fn Layout.first_tags(self) -> List<u8> {
  claim never panics
  claim result.size == first_tags_size

  extra = [
    Tag { id: 270, kind: :text, count: u32(@description.size), value: description_at },
    Tag { id: 50838, kind: :long, count: 1 + @pages, value: @sizes_at },
    Tag { id: 50839, kind: :byte, count: @pixels_at - @labels_at, value: @labels_at },
  ]
  encode_tags((@picture_tags(0) + extra).sorted_by(tag => tag.id), @next_tags_at(0))
}

fn Layout.later_tags(self, page: Int) -> List<u8> {
  proved require 1 <= page < @tagged_pages()
  claim never panics
  claim result.size == later_tags_size

  encode_tags(@picture_tags(page), @next_tags_at(page))
}

fn Layout.next_tags_at(self, page: Int) -> u32 {
  if page + 1 < @tagged_pages() { u32(@tags_at(page + 1)) } else { 0 }
}

// The tags that every page has, in order. A page is a single strip of rows.
fn Layout.picture_tags(self, page: Int) -> List<Tag> {
  sample_format: u32 = match @shape.pixel {
    :uint8 | :uint16 => 1
    :float32 => 3
  }

  [
    Tag { id: 256, kind: :long, value: @shape.width },
    Tag { id: 257, kind: :long, value: @shape.height },
    Tag { id: 258, kind: :short, value: u32(8 * @shape.pixel.size) },  // bits in a pixel
    Tag { id: 259, kind: :short, value: 1 },                           // uncompressed
    Tag { id: 262, kind: :short, value: 1 },                           // gray, with 0 as black
    Tag { id: 273, kind: :long, value: u32(@page_at(page)) },          // the strip's offset
    Tag { id: 277, kind: :short, value: 1 },                           // samples in a pixel
    Tag { id: 278, kind: :long, value: @shape.height },                // rows in the strip
    Tag { id: 279, kind: :long, value: u32(@shape.bytes()) },          // bytes in the strip
    Tag { id: 339, kind: :short, value: sample_format },
  ]
}

fn encode_tags(tags: [Tag], next_at: u32) -> List<u8> {
  var out = List<u8>()
  out.put_le16(u16(tags.size))
  for tag in tags {
    out.put_le16(tag.id)
    out.put_le16(tag.kind.code)
    out.put_le32(tag.count)
    out.put_le32(tag.value)
  }

  out.put_le32(next_at)
  out
}
