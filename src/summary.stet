// The summary that `extract` prints.
import ./holes { Hole }
import ./inventory { Inventory }
import ./movies { Movie }
import ./plan { Axis }
import ./subset { Subset }
import ./wording { counted }

pub fn of_array(stock: Inventory, wanted: Subset) -> List<Text> {
  cell_lines(stock, wanted.shape(), [wanted])
}

// There has to be a movie. All have the same colors and depths.
pub fn of_movies(stock: Inventory, written: [Movie]) -> List<Text> {
  parts = written.map(movie => copy movie.subset)
  var shape = parts[0].shape(), lines = List<Text>()
  shape[Int(Axis.position)] = written.size
  for movie in written {
    count = movie.subset.rounds.count()
    shape[Int(Axis.time)] = max(shape[Int(Axis.time)], count)
    lines.push("file:   {movie.name}, {counted(count, "round", "rounds")}")
  }

  cell_lines(stock, shape, parts) + lines
}

// The size of a subset, how many holes of each kind it has, and how many mixed stacks, if any.
fn cell_lines(stock: Inventory, shape: [Int], parts: [Subset]) -> List<Text> {
  var filled = 0, holes = Map<Hole, Int>()
  for part in parts {
    part.visit(place => match stock.cell(place) {
      :filled(_, _, _) => filled += 1
      :hole(reason) => holes.increment(reason)
    })
  }

  sizes = Axis.all.map(axis => "{axis} ({shape[Int(axis)]} of {stock.plan.extent(axis)})")
  counts = Hole.all.filter_map(reason => "{try holes.get(reason)} {reason}")
  var lines: List<Text> = [
    "subset: {sizes.join(", ")}",
    "filled: {filled}",
    "holes:  {if counts.is_empty() { "none" } else { counts.join(", ") }}",
  ]

  mixed = parts.sum(part => part.count_mixed_stacks(stock))
  if mixed > 0 { lines.push("mixed:  {counted(mixed, "stack", "stacks")}") }

  lines
}
