// Words what the commands print.
import csv
import ./contradictions
import ./events { Event }
import ./holes { Hole }
import ./inventory { Cell, Inventory }
import ./labels { Plane }
import ./movies { Movie }
import ./plan { Axis, Color, Place, Plan, Step }
import ./recording { Recording }
import ./subset { Subset }

pub const label_columns = "plane,offset,pixels,status,position,time,color,depth,note\n"

pub fn label_row(loops: Plan, number: Size, plane: Plane) -> Text {
  condition = if plane.pixels.is_intact { "intact" } else { "damaged" }
  label = match plane.label {
    :placed(step) => ["placed"] + place_cells(loops, loops.place_of(step)) + [""]
    :uncertain(span) => {
      range = "from {step_text(loops, span.first)} to {step_text(loops, span.last)}"
      uncertain_cells("one of {span.last - span.first + 1} places {range}")
    }
    :contradicted => uncertain_cells("the records around it don't add up")
  }

  csv_row(["{number}", "{plane.pixels.offset}", condition] + label)
}

pub const map_columns = "position,time,color,depth,status,plane,pass\n"

pub fn map_row(loops: Plan, place: Place, cell: Cell) -> Text {
  csv_row(map_cells(loops, place, cell))
}

pub const page_columns = "position,time,color,depth,status,plane,pass,file,page\n"

pub fn page_row(loops: Plan, place: Place, cell: Cell, file: Str, page: Int) -> Text {
  csv_row(map_cells(loops, place, cell) + [file, "{page}"])
}

fn map_cells(loops: Plan, place: Place, cell: Cell) -> List<Text> {
  contents: List<Text> = match cell {
    :filled(number, _, pass) => ["filled", "{number}", "{pass}"]
    :hole(reason) => [reason.name, "", ""]
  }

  place_cells(loops, place) + contents
}

pub fn page_label(loops: Plan, place: Place, cell: Cell, is_mixed: Bool) -> Text {
  label = place_text(loops, place)
  match cell {
    :filled(_, _, _) => if is_mixed { "{label} (mixed)" } else { label }
    :hole(reason) => "{label} ({reason.name})"
  }
}

pub fn subset_overview(stock: Inventory, wanted: Subset) -> List<Text> {
  cells_overview(stock, wanted.shape(), [wanted])
}

// There has to be a movie. All have the same colors and depths.
pub fn movies_overview(stock: Inventory, written: [Movie]) -> List<Text> {
  parts = written.map(movie => copy movie.subset)
  var shape = parts[0].shape(), lines = List<Text>()
  shape[Int(Axis.position)] = written.size
  for movie in written {
    count = movie.subset.rounds.count()
    shape[Int(Axis.time)] = max(shape[Int(Axis.time)], count)
    lines.push("file:   {movie.name}, {counted(count, "round", "rounds")}")
  }

  cells_overview(stock, shape, parts) + lines
}

// The size of a subset, how many holes of each kind it has, and how many mixed stacks, if any.
fn cells_overview(stock: Inventory, shape: [Int], parts: [Subset]) -> List<Text> {
  var filled = 0, holes = Map<Hole, Int>()
  for part in parts {
    part.visit(place => match stock.cell(place) {
      :filled(_, _, _) => filled += 1
      :hole(reason) => holes.increment(reason)
    })
  }

  sizes = Axis.all.map(axis => "{axis} ({shape[Int(axis)]} of {stock.plan.extent(axis)})")
  counts = Hole.all.filter_map(reason => "{try holes.get(reason)} {reason}")
  var lines: List<Text> = [
    "subset: {sizes.join(", ")}",
    "filled: {filled}",
    "holes:  {if counts.is_empty() { "none" } else { counts.join(", ") }}",
  ]

  mixed = parts.sum(part => part.count_mixed_stacks(stock))
  if mixed > 0 { lines.push("mixed:  {counted(mixed, "stack", "stacks")}") }

  lines
}

// The header in words, the counts of planes, and a line for each interruption.
pub fn overview(recorded: Recording, planes: [Plane]) -> List<Text> {
  (shape, loops) = (recorded.header.shape, recorded.header.plan)
  placed = planes.count(plane => plane.is_placed())
  var lines: List<Text> = [
    "pixels:  {shape.width} x {shape.height}, {shape.pixel.name}",
    "loops:   {loops.order.map(axis => "{axis.name} ({loops.extent(axis)})").join(" > ")}",
    "colors:  {loops.colors.map(color_text).join(", ")}",
    "planned: {planes_text(loops.total_steps())}",
    "found:   {planes_text(planes.size)}, {placed} placed and {planes.size - placed} uncertain",
  ]

  var taken = 0
  for event in recorded.events {
    if event is :plane(_) { taken += 1 }
    if interruption_text(loops, event) is some(text) {
      lines.push("after {planes_text(taken)}: {text}")
    }
  }

  lines
}

fn color_text(color: Color) -> Text {
  if color.period == 1 and color.first_round == 0 { return color.name }
  rounds = if color.period == 1 { "round" } else { "{color.period} rounds" }
  "{color.name} (every {rounds} from round {color.first_round})"
}

fn interruption_text(loops: Plan, event: Event) -> Text? {
  match event {
    :plane(_) | :mark(_) => none
    :lost(fewest, most) if fewest == most => "lost {planes_text(most)}"
    :lost(fewest, most) if most >= loops.total_steps() => "lost {fewest} or more planes"
    :lost(fewest, most) => "lost {fewest} to {most} planes"
    :pause(at, resumed) =>
      "paused at {step_text(loops, at)}, resumed at {step_text(loops, resumed)}"
    :skip(at, resumed) => "skipped {planes_text(resumed - at)} from {step_text(loops, at)}"
    :restart(resumed) => "restarted at {step_text(loops, resumed)}"
    :finish => "finished"
    :unreadable => "some records can't be read"
  }
}

fn planes_text(count: Int) -> Text { counted(count, "plane", "planes") }

// Unlike Int.with_noun, this has no thousands commas, which would trip a script.
fn counted(count: Int, singular: Str, plural: Str) -> Text {
  "{count} {if count == 1 { singular } else { plural }}"
}

// What makes a file less than fully understood, a line for each thing.
pub fn warnings(recorded: Recording, planes: [Plane]) -> List<Text> {
  var lines = recorded.damage.map(each => "at byte {each.offset}, {each.kind.message}")
  for stretch in contradictions.find(recorded.events, recorded.header.plan.total_steps()) {
    lines.push("after {planes_text(stretch.planes_before)}, the records don't add up")
  }

  uncertain = planes.count(plane => not plane.is_placed())
  if uncertain > 0 {
    lines.push("{counted(uncertain, "plane is", "planes are")} uncertain and left unplaced")
  }

  lines
}

fn uncertain_cells(note: Str) -> List<Text> { ["uncertain", "", "", "", "", note] }

fn place_cells(loops: Plan, place: Place) -> List<Text> {
  ["{place.position}", "{place.time}", loops.colors[place.color].name, "{place.depth}"]
}

fn step_text(loops: Plan, step: Step) -> Text { place_text(loops, loops.place_of(step)) }

fn place_text(loops: Plan, place: Place) -> Text {
  "p{place.position} t{place.time} {loops.colors[place.color].name} z{place.depth}"
}

fn csv_row(cells: [Text]) -> Text {
  var row = ""
  csv.add_exact_row(edit row, cells, ',', :lf)
  row
}
