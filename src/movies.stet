// Lays out one position's subset as a movie: a TIFF with a labeled page for each cell.
import ./header { PlaneShape }
import ./inventory { Inventory }
import ./plan { Index, Place, Plan }
import ./reports
import ./subset { InvalidRequest, Subset }
import ./tiff { Contents, Layout }

pub type Movie { pub readonly name: Text, pub readonly subset: Subset, pub readonly layout: Layout }

pub fn Movie.new(
  position: Index,
  take wanted: Subset,
  shape: PlaneShape,
  stock: Inventory,
) -> Movie {
  name = file_name(position, stock.plan)
  layout = lay_out(wanted, shape, stock) else fail InvalidRequest.too_large_for_tiff(name)
  Movie { name, subset: wanted, layout }
}

fn file_name(position: Index, loops: Plan) -> Text {
  last = "{loops.positions - 1}"
  "p{position.zero_pad(last.size)}.tif"
}

// The pixels, the labels and the map all take their order from here. It's the order of an ImageJ
// hyperstack, in which color varies fastest, then depth and then round.
pub fn visit_pages<E>(wanted: Subset, visitor: fn(Place) fails E) {
  wanted.positions.visit(position => wanted.rounds.visit(time => wanted.depths.visit(depth => {
    wanted.colors.visit(color => visitor(Place { position, time, color, depth }))
  })))
}

pub fn visit_labels<E>(wanted: Subset, stock: Inventory, visitor: fn(Str) fails E) {
  mixed = wanted.mixed_stacks(stock)
  visit_pages(wanted, place => {
    visitor(reports.page_label(stock.plan, place, stock.cell(place), mixed.has(place.stack())))
  })
}

// This is none if the first page's pixels would end past 4 GiB.
fn lay_out(wanted: Subset, shape: PlaneShape, stock: Inventory) -> Layout? {
  var label_bytes = 0
  visit_labels(wanted, stock, label => label_bytes += tiff.label_size(label))
  Layout.of(Contents {
    shape,
    colors: try u32.of(wanted.colors.count()),
    depths: try u32.of(wanted.depths.count()),
    rounds: try u32.of(wanted.rounds.count()),
    label_bytes: try u32.of(label_bytes),
  })
}
