// The summary that `extract` prints.
import ./holes { Hole }
import ./inventory { Inventory }
import ./movies { Movie }
import ./plan { Axis }
import ./subset { Subset }
import ./wording { counted }

pub fn of_array(inventory: Inventory, subset: Subset) -> List<Text> {
  subset_lines(inventory, [subset])
}

// There has to be a movie.
pub fn of_movies(inventory: Inventory, movies: [Movie]) -> List<Text> {
  subset_lines(inventory, movies.map(movie => copy movie.subset)) + movies.map(file_line)
}

fn file_line(movie: Movie) -> Text {
  "file:   {movie.name}, {counted(movie.subset.count(:time), "round", "rounds")}"
}

// The subsets' size, how many holes of each kind they have, and how many mixed stacks, if any.
fn subset_lines(inventory: Inventory, subsets: [Subset]) -> List<Text> {
  var filled = 0, holes = Map<Hole, Int>()
  for subset in subsets {
    subset.visit(place => match inventory.cell(place) {
      :filled(_, _, _) => filled += 1
      :hole(reason) => holes.increment(reason)
    })
  }

  sizes =
    Axis.all.map(axis => "{axis} ({overall_count(subsets, axis)} of {inventory.plan.extent(axis)})")
  counts = Hole.all.filter_map(reason => "{try holes.get(reason)} {reason}")
  var lines: List<Text> = [
    "subset: {sizes.join(", ")}",
    "filled: {filled}",
    "holes:  {if counts.is_empty() { "none" } else { counts.join(", ") }}",
  ]

  mixed = subsets.sum(subset => subset.count_mixed_stacks(inventory))
  if mixed > 0 { lines.push("mixed:  {counted(mixed, "stack", "stacks")}") }

  lines
}

// Movies are of different positions, so those add up. Along another axis, the longest counts.
fn overall_count(subsets: [Subset], axis: Axis) -> Int {
  counts = subsets.map(subset => subset.count(axis))
  if axis == :position { counts.sum() } else { counts.max() else panic("there's no subset") }
}
