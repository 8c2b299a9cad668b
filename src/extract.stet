// Writes a subset as a new folder, with its pixels and a map of its holes.
import crc
import error
import file_trees
import io
import system
import ./events { Pixels }
import ./header { PlaneShape }
import ./inventory { Inventory }
import ./npy
import ./reports
import ./subset { InvalidRequest, Subset }

const zeros = [u8(0); 1 << 16]

// The folder appears whole or not at all, and never in place of something else.
pub fn save(folder: Path, source: io.File, shape: PlaneShape, stock: Inventory, wanted: Subset) {
  claim before file_trees.save_tree_with(_, given, _) { not given.replace_target }

  if pixel_bytes(wanted, shape) is none { fail InvalidRequest.too_large }

  options = system.TreeOptions { max_total_bytes: Size.largest(), mode: 0o666 }
  file_trees.save_tree_with(folder, options, (edit tree) => {
    tree.add_file("pixels.npy", add => write_pixels(source, shape, stock, wanted, add))
    tree.add_file("map.csv", add => write_map(stock, wanted, add))
  })
}

fn pixel_bytes(wanted: Subset, shape: PlaneShape) -> Size? {
  var bytes: Int = shape.bytes()
  for count in wanted.shape() { bytes = try bytes.checked_mul(count) }
  Size.of(bytes)
}

fn write_map(stock: Inventory, wanted: Subset, add: fn([u8]) fails error.Error) {
  add(reports.map_columns)
  wanted.visit(place => add(reports.map_row(stock.plan, place, stock.cell(place))))
}

fn write_pixels(
  source: io.File,
  shape: PlaneShape,
  stock: Inventory,
  wanted: Subset,
  add: fn([u8]) fails error.Error,
) {
  add(npy.preamble(shape.pixel, wanted.shape() + [shape.height, shape.width]))
  wanted.visit(place => match stock.cell(place) {
    :filled(_, pixels, _) => copy_plane(source, pixels, shape.bytes(), add)
    :hole(_) => write_zeros(shape.bytes(), add)
  })
}

// The checksum is tested again, since the file may have changed after it was first read.
fn copy_plane(source: io.File, pixels: Pixels, size: Size, add: fn([u8]) fails error.Error) {
  var checksum: u32 = 0, copied = 0
  source.read_with(at: pixels.offset, max_bytes: size, chunk => {
    checksum = crc.crc32(checksum, chunk)
    copied += chunk.size
    add(chunk)
  })

  if copied != size or checksum != pixels.checksum { fail source.error(:changed) }
}

fn write_zeros(size: Size, add: fn([u8]) fails error.Error) {
  for done in 0..size by zeros.size { add(zeros.first_items(size - done)) }
}
