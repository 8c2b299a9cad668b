// Writes a subset as a new folder, with its pixels and a map of its holes.
import crc
import error
import file_trees { TreeWriter }
import io
import system
import ./events { Pixels }
import ./header { PlaneShape }
import ./inventory { Cell, Inventory }
import ./movies { Movie }
import ./npy
import ./plan { Axis }
import ./subset { Subset }
import ./tables

pub data ArrayTooLarge {}

pub fn ArrayTooLarge.message(self) -> Text { "this subset is too large for any disk" }

const zeros = [u8(0); 1 << 16]

// The folder appears whole or not at all, and never in place of something else.
fn save_folder<E>(folder: Path, fill: fn(edit TreeWriter) fails E | error.Error) {
  options = system.TreeOptions {
    max_total_bytes: Size.largest(),
    max_entries: Size.largest(),
    mode: 0o666,
  }

  file_trees.save_tree_with(folder, options, fill)
}

pub fn save_array(
  folder: Path,
  source: io.File,
  shape: PlaneShape,
  stock: Inventory,
  wanted: Subset,
) {
  if pixel_bytes(wanted, shape) is none { fail ArrayTooLarge {} }

  save_folder(folder, (edit tree) => {
    tree.add_file("pixels.npy", add => write_pixels(source, shape, stock, wanted, add))
    tree.add_file("map.csv", add => write_map(stock, wanted, add))
  })
}

fn pixel_bytes(wanted: Subset, shape: PlaneShape) -> Size? {
  var bytes: Int = shape.bytes()
  for axis in Axis.all { bytes = try bytes.checked_mul(wanted.count(axis)) }
  Size.of(bytes)
}

fn write_map(stock: Inventory, wanted: Subset, add: fn([u8]) fails error.Error) {
  add(tables.map_columns)
  wanted.visit(place => add(tables.map_row(stock.plan, place, stock.cell(place))))
}

fn write_pixels(
  source: io.File,
  shape: PlaneShape,
  stock: Inventory,
  wanted: Subset,
  add: fn([u8]) fails error.Error,
) {
  counts = Axis.all.map(axis => wanted.count(axis))
  add(npy.preamble(shape.pixel, counts + [shape.height, shape.width]))
  wanted.visit(place => write_cell(source, stock.cell(place), shape.bytes(), add))
}

pub fn save_movies(folder: Path, source: io.File, stock: Inventory, wanted: [Movie]) {
  save_folder(folder, (edit tree) => {
    for movie in wanted {
      tree.add_file(movie.name, add => write_movie(source, stock, movie, add))
    }

    tree.add_file("map.csv", add => write_page_map(stock, wanted, add))
  })
}

fn write_movie(source: io.File, stock: Inventory, movie: Movie, add: fn([u8]) fails error.Error) {
  size = movie.layout.shape.bytes()
  movie.layout.write(
    add,
    visitor => movies.visit_labels(movie.subset, stock, visitor),
    add_pixels => movies.visit_pages(movie.subset, place => {
      write_cell(source, stock.cell(place), size, add_pixels)
    }),
  )
}

fn write_page_map(stock: Inventory, wanted: [Movie], add: fn([u8]) fails error.Error) {
  add(tables.page_columns)
  for movie in wanted {
    var page = 0
    movies.visit_pages(movie.subset, place => {
      add(tables.page_row(stock.plan, place, stock.cell(place), movie.name, page))
      page += 1
    })
  }
}

fn write_cell(source: io.File, cell: Cell, size: Size, add: fn([u8]) fails error.Error) {
  match cell {
    :filled(_, pixels, _) => copy_plane(source, pixels, size, add)
    :hole(_) => write_zeros(size, add)
  }
}

// The checksum is tested again, since the file may have changed after it was first read.
fn copy_plane(source: io.File, pixels: Pixels, size: Size, add: fn([u8]) fails error.Error) {
  var checksum: u32 = 0, copied = 0
  source.read_with(at: pixels.offset, max_bytes: size, chunk => {
    checksum = crc.crc32(checksum, chunk)
    copied += chunk.size
    add(chunk)
  })

  if copied != size or checksum != pixels.checksum { fail source.error(:changed) }
}

fn write_zeros(size: Size, add: fn([u8]) fails error.Error) {
  for done in 0..size by zeros.size { add(zeros.first_items(size - done)) }
}
