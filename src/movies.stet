// Lays out one position's subset as a movie: a TIFF with a labeled page for each cell.
import ./header { PlaneShape }
import ./inventory { Cell, Inventory }
import ./plan { Index, Place, Plan, Stack }
import ./subset { Subset }
import ./tiff { Contents, Layout }
import ./wording { place_text }

pub type Movie { pub readonly name: Text, pub readonly subset: Subset, pub readonly layout: Layout }

pub data MovieTooLarge { name: Text }

pub fn MovieTooLarge.message(self) -> Text {
  "{@name} is too large for a TIFF: its first page would end past 4 GiB"
}

pub fn Movie.new(
  position: Index,
  take subset: Subset,
  shape: PlaneShape,
  inventory: Inventory,
) -> Movie {
  name = file_name(position, inventory.plan)
  layout = lay_out(subset, shape, inventory) else fail MovieTooLarge { name }
  Movie { name, subset, layout }
}

fn file_name(position: Index, loops: Plan) -> Text {
  last = "{loops.positions - 1}"
  "p{position.zero_pad(last.size)}.tif"
}

// The pixels, the labels and the map all take their order from here. It's the order of an ImageJ
// hyperstack, in which color varies fastest, then depth and then round.
pub fn visit_pages<E>(subset: Subset, visitor: fn(Place) fails E) {
  subset.positions.visit(position => subset.rounds.visit(time => subset.depths.visit(depth => {
    subset.colors.visit(color => visitor(Place { position, time, color, depth }))
  })))
}

pub fn visit_labels<E>(subset: Subset, inventory: Inventory, visitor: fn(Str) fails E) {
  var mixed = Set<Stack>()
  subset.visit_mixed_stacks(inventory, stack => mixed.add(stack))
  visit_pages(subset, place => {
    visitor(page_label(inventory.plan, place, inventory.cell(place), mixed.has(place.stack())))
  })
}

fn page_label(loops: Plan, place: Place, cell: Cell, is_mixed: Bool) -> Text {
  label = place_text(loops, place)
  match cell {
    :filled(_, _, _) => if is_mixed { "{label} (mixed)" } else { label }
    :hole(reason) => "{label} ({reason.name})"
  }
}

// This is none if the first page's pixels would end past 4 GiB.
fn lay_out(subset: Subset, shape: PlaneShape, inventory: Inventory) -> Layout? {
  colors = try u32.of(subset.colors.count())
  depths = try u32.of(subset.depths.count())

  // There may be far too many pages to go through, so first see if the least of files would fit.
  least_rounds = try u32.of(subset.rounds.least_count())
  least_bytes = try u32.of(i128(colors) * depths * least_rounds * tiff.label_size(shortest_label))
  _ = try Layout.of(Contents {
    shape,
    colors,
    depths,
    rounds: least_rounds,
    label_bytes: least_bytes,
  })

  label_bytes = try measure_labels(subset, inventory)
  Layout.of(Contents { shape, colors, depths, rounds: u32(subset.rounds.count()), label_bytes })
}

const shortest_label = "p0 t0 a z0"

type TooLong {}

// This is none if the labels alone would reach 4 GiB.
fn measure_labels(subset: Subset, inventory: Inventory) -> u32? {
  var bytes: u32 = 0
  visit_labels(subset, inventory, label => {
    bytes = u32.of(bytes + tiff.label_size(label)) else fail TooLong {}
  }) catch TooLong(_) {
    return none
  }

  bytes
}
