// Writes a subset as a new folder, with its pixels and a map of its holes.
import crc
import error
import file_trees { TreeWriter }
import io
import system
import ./events { Pixels }
import ./header { PlaneShape }
import ./inventory { Cell, Inventory }
import ./movies { Movie, visit_labels, visit_pages }
import ./npy
import ./plan { Axis }
import ./subset { Subset }
import ./tables

pub data ArrayTooLarge {}

pub fn ArrayTooLarge.message(self) -> Text { "this subset is too large for any disk" }

const zeros = [u8(0); 1 << 16]

// The folder appears whole or not at all, and never in place of something else.
fn save_folder<E>(folder: Path, fill: fn(edit TreeWriter) fails E | error.Error) {
  options = system.TreeOptions {
    max_total_bytes: Size.largest(),
    max_entries: Size.largest(),
    mode: 0o666,
  }

  file_trees.save_tree_with(folder, options, fill)
}

pub fn save_array(
  folder: Path,
  source: io.File,
  shape: PlaneShape,
  inventory: Inventory,
  subset: Subset,
) {
  if pixel_bytes(subset, shape) is none { fail ArrayTooLarge {} }

  save_folder(folder, (edit tree) => {
    tree.add_file("pixels.npy", add => write_pixels(source, shape, inventory, subset, add))
    tree.add_file("map.csv", add => write_map(inventory, subset, add))
  })
}

fn pixel_bytes(subset: Subset, shape: PlaneShape) -> Size? {
  var bytes: Int = shape.bytes()
  for axis in Axis.all { bytes = try bytes.checked_mul(subset.count(axis)) }
  Size.of(bytes)
}

fn write_map(inventory: Inventory, subset: Subset, add: fn([u8]) fails error.Error) {
  add(tables.map_columns)
  subset.visit(place => add(tables.map_row(inventory.plan, place, inventory.cell(place))))
}

fn write_pixels(
  source: io.File,
  shape: PlaneShape,
  inventory: Inventory,
  subset: Subset,
  add: fn([u8]) fails error.Error,
) {
  counts = Axis.all.map(axis => subset.count(axis))
  add(npy.preamble(shape.pixel, counts + [shape.height, shape.width]))
  subset.visit(place => write_cell(source, inventory.cell(place), shape.bytes(), add))
}

pub fn save_movies(folder: Path, source: io.File, inventory: Inventory, movies: [Movie]) {
  save_folder(folder, (edit tree) => {
    for movie in movies {
      tree.add_file(movie.name, add => write_movie(source, inventory, movie, add))
    }

    tree.add_file("map.csv", add => write_page_map(inventory, movies, add))
  })
}

fn write_movie(
  source: io.File,
  inventory: Inventory,
  movie: Movie,
  add: fn([u8]) fails error.Error,
) {
  size = movie.layout.shape.bytes()
  movie.layout.write(
    add,
    visitor => visit_labels(movie.subset, inventory, visitor),
    add_pixels => visit_pages(movie.subset, place => {
      write_cell(source, inventory.cell(place), size, add_pixels)
    }),
  )
}

fn write_page_map(inventory: Inventory, movies: [Movie], add: fn([u8]) fails error.Error) {
  add(tables.page_columns)
  for movie in movies {
    var page = 0
    visit_pages(movie.subset, place => {
      add(tables.page_row(inventory.plan, place, inventory.cell(place), movie.name, page))
      page += 1
    })
  }
}

fn write_cell(source: io.File, cell: Cell, size: Size, add: fn([u8]) fails error.Error) {
  match cell {
    :filled(_, pixels, _) => copy_plane(source, pixels, size, add)
    :hole(_) => write_zeros(size, add)
  }
}

// The checksum is tested again, since the file may have changed after it was first read.
fn copy_plane(source: io.File, pixels: Pixels, size: Size, add: fn([u8]) fails error.Error) {
  var checksum: u32 = 0, copied = 0
  source.read_with(at: pixels.offset, max_bytes: size, chunk => {
    checksum = crc.crc32(checksum, chunk)
    copied += chunk.size
    add(chunk)
  })

  if copied != size or checksum != pixels.checksum { fail source.error(:changed) }
}

fn write_zeros(size: Size, add: fn([u8]) fails error.Error) {
  for done in 0..size by zeros.size { add(zeros.first_items(size - done)) }
}
