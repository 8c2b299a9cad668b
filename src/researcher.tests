// A researcher who asks for any subset, and knows from the model what should come of it.
import server/scenarios { CommandResult }
import ./model { Cell, Model }
import ./simulator { Place }
import ./viewer { Hyperstack, Page }

type Stride = Int where 1 <= it <= 3

// Its ends are wrapped to fit the axis.
data Range { ends: (u8, u8), stride: Stride }
type Ranges = List<Range> where it.size <= 3
type ColorPicks = List<u8> where it.size <= 3

// An empty list leaves its option out.
pub data Wish {
  positions: Ranges = [],
  rounds: Ranges = [],
  colors: ColorPicks = [],
  depths: Ranges = [],
  is_complete: Bool = false,
  keeps_first: Bool = false,
  repeats_options: Bool = false,  // in place of joining their ranges with commas
}

fn Range.fitted(self, extent: u32) -> (u32, u32) {
  (one, other) = (@ends.0 % extent, @ends.1 % extent)
  (min(one, other), max(one, other))
}

fn Range.written(self, extent: u32) -> Text {
  (first, last) = @fitted(extent)
  if @stride > 1 { return "{first}-{last}/{@stride}" }
  if first < last { "{first}-{last}" } else { "{first}" }
}

fn Wish.option(self, name: Str, ranges: [Range], extent: u32) -> Text {
  @option_of(name, ranges.map(range => range.written(extent)))
}

fn Wish.option_of(self, name: Str, parts: [Text]) -> Text {
  if parts.is_empty() { return "" }
  separator = if @repeats_options { " --{name} " } else { "," }
  " --{name} {parts.join(separator)}"
}

pub fn Wish.options(self, model: Model) -> Text {
  setup = model.machine.setup
  @option("position", @positions, setup.positions)
    + @option("time", @rounds, setup.rounds)
    + @colors.map(pick => " --color {setup.colors[pick % setup.colors.size].0}").join("")
    + @option("depth", @depths, setup.depths)
    + (if @is_complete { " --complete" } else { "" })
    + (if @keeps_first { " --keep first" } else { "" })
    + @option_of("reject", model.rejected.map(number => "{number}"))
}

fn indexes(ranges: [Range], extent: u32) -> List<u32> {
  all = List.filled_by(extent, index => u32(index))
  if ranges.is_empty() { return all }
  ranges.flat_map(range => {
    (first, last) = range.fitted(extent)
    all.filter(index => first <= index <= last and (index - first) % range.stride == 0)
  })
}

// The indexes that are picked of position, round, color and depth.
fn Wish.axes(self, model: Model) -> [List<u32>; 4] {
  setup = model.machine.setup
  colors = @colors.map(pick => Range { ends: (pick, pick), stride: 1 })
  [
    indexes(@positions, setup.positions),
    indexes(@rounds, setup.rounds),
    indexes(colors, u32(setup.colors.size)),
    indexes(@depths, setup.depths),
  ]
}

fn grid(axes: [List<u32>; 4]) -> List<Place> {
  axes[0].flat_map(position => axes[1].flat_map(round => axes[2].flat_map(color => {
    axes[3].map(depth => [position, round, color, depth])
  })))
}

// What the command ends with, and the two files that it leaves.
pub data Outcome { command: CommandResult, map: Text? = none, array: List<u8>? = none }

pub fn Wish.outcome(self, model: Model) -> Outcome {
  filled = model.machine.places.filter(place => model.cell(place, false).plane is not none)
  var axes = @axes(model)
  if @rounds.is_empty() {
    last_round = filled.map(place => place[1]).max() else {
      if model.machine.places.any(place => model.cell(place, false).status == "rejected") {
        return refusal("every usable plane is rejected")
      }

      return refusal("this file has no plane that's both intact and placed")
    }

    axes[1].retain(round => round <= last_round)
  }

  if @is_complete {
    axes[1] = axes[1].filter(round => @has_complete_round(model, axes, round))
    if axes[1].is_empty() {
      return refusal(
        "every round of this subset lacks a due plane, has a mixed stack or has nothing due"
      )
    }
  }

  var map = "position,time,color,depth,status,plane,pass\n", array = array_header(model, axes)
  var cells = List<Cell>()
  for place in grid(axes) {
    cell = model.cell(place, @keeps_first)
    map.add("{map_row(model, place, cell)}\n")
    array.extend(cell.pixels)
    cells.push(cell)
  }

  stdout = summary(model, axes.map(axis => axis.size), cells)
  command = CommandResult { exit_code: model.exit_code(), stdout, stderr: model.warnings() }
  Outcome { command, map, array }
}

fn map_row(model: Model, place: Place, cell: Cell) -> Text {
  number = cell.plane.map(plane => "{plane}") else ""
  pass = cell.pass.map(pass => "{pass}") else ""
  "{model.machine.cells_of(place)},{cell.status},{number},{pass}"
}

fn Wish.has_complete_round(self, model: Model, axes: [List<u32>; 4], round: u32) -> Bool {
  cells =
    grid(axes).filter(place => place[1] == round).map(place => model.cell(place, @keeps_first))
  due = cells.filter(cell => cell.status != "not_due")
  not due.is_empty()
    and due.all(cell => cell.status == "filled")
    and not cells.chunks(axes[3].size).any(is_mixed)
}

fn refusal(message: Str) -> Outcome {
  Outcome { command: CommandResult { exit_code: 2, stderr: "plane-sorter: {message}\n" } }
}

// NumPy's header, which takes 128 bytes for an array this small.
fn array_header(model: Model, axes: [List<u32>; 4]) -> List<u8> {
  setup = model.machine.setup
  kind = ["", "|u1", "<u2", "", "<f4"][setup.pixel_size]
  shape = "{axes.map(axis => "{axis.size}").join(", ")}, {setup.height}, {setup.width}"
  fields = "\{'descr': '{kind}', 'fortran_order': False, 'shape': ({shape}), }"
  concat([[0x93], "NUMPY", [1, 0, 118, 0], fields.pad_end(117), "\n"])
}

const reasons = "not_due rejected uncertain contradicted damaged lost skipped paused unrecorded"

// The cells of each stack are together.
fn summary(model: Model, counts: [Int], cells: [Cell]) -> Text {
  whole = Wish {}.axes(model)
  names = ["position", "time", "color", "depth"]
  sizes = List.filled_by(4, at => "{names[at]} ({counts[at]} of {whole[at].size})")
  holes = reasons.words().filter_map(reason => {
    count = cells.count(cell => cell.status == reason)
    if count > 0 { "{count} {reason}" } else { none }
  })

  mixed: Text = match cells.chunks(counts[3]).filter(is_mixed).size {
    0 => ""
    1 => "mixed:  1 stack\n"
    count => "mixed:  {count} stacks\n"
  }

  """
    subset: {sizes.join(", ")}
    filled: {cells.count(cell => cell.status == "filled")}
    holes:  {if holes.is_empty() { "none" } else { holes.join(", ") }}
    {mixed}
    """
}

fn is_mixed(stack: [Cell]) -> Bool { Set.of(stack.filter_map(cell => cell.pass)).size > 1 }

// ## A TIFF for each position

// What the command ends with, its map, and its other files by name.
pub data TiffOutcome {
  command: CommandResult,
  map: Text? = none,
  files: Map<Text, Hyperstack> = Map(),
}

pub fn Wish.tiff_outcome(self, model: Model) -> TiffOutcome {
  var map = "position,time,color,depth,status,plane,pass,file,page\n", file_lines = ""
  var files = Map<Text, Hyperstack>(), cells = List<Cell>(), longest = 0
  asked = @axes(model)
  for position in 0..model.machine.setup.positions {
    if not asked[0].has(position) { continue }
    axes = @axes_at(position, model)
    own_cells = grid(axes).map(place => model.cell(place, @keeps_first))
    if own_cells.all(cell => cell.plane is none) { continue }

    name = "p{position}.tif"  // These runs have fewer than ten positions.
    var pages = List<Page>()
    for (place, page) in @pages(model, axes) {
      map.add("{map_row(model, place, model.cell(place, @keeps_first))},{name},{pages.size}\n")
      pages.push(page)
    }

    files[name] = hyperstack(model, axes, pages)
    file_lines.add(
      "file:   {name}, {axes[1].size} round{if axes[1].size == 1 { "" } else { "s" }}\n"
    )
    longest = max(longest, axes[1].size)
    cells.extend(own_cells)
  }

  if files.is_empty() {
    return TiffOutcome { command: refusal("no position has a plane to write").command }
  }

  stdout = summary(model, [files.size, longest, asked[2].size, asked[3].size], cells) + file_lines
  command = CommandResult { exit_code: model.exit_code(), stdout, stderr: model.warnings() }
  TiffOutcome { command, map, files }
}

// The axes of one position, which has its own rounds.
fn Wish.axes_at(self, position: u32, model: Model) -> [List<u32>; 4] {
  var axes = @axes(model)
  axes[0] = [position]
  if @rounds.is_empty() {
    due = grid(axes).filter(place => model.machine.places.has(place))
    filled = due.filter(place => model.cell(place, @keeps_first).plane is not none)
    axes[1].retain(round => due.any(place => place[1] == round))
    axes[1].retain(round => filled.any(place => place[1] >= round))
  }

  if @is_complete {
    axes[1] = axes[1].filter(round => @has_complete_round(model, axes, round))
  }

  axes
}

// Each page's place is worked out from its number, as ImageJ does it.
fn Wish.pages(self, model: Model, axes: [List<u32>; 4]) -> List<(Place, Page)> {
  [positions, rounds, colors, depths] = axes
  List.filled_by(rounds.size * colors.size * depths.size, number => {
    (position, color) = (positions[0], colors[number % colors.size])
    depth = depths[number / colors.size % depths.size]
    round = rounds[number / colors.size / depths.size]
    cell = model.cell([position, round, color, depth], @keeps_first)
    stack = depths.map(other => model.cell([position, round, color, other], @keeps_first))

    var label = "p{position} t{round} {model.machine.setup.colors[color].0} z{depth}"
    if cell.plane is none {
      label.add(" ({cell.status})")
    } else if is_mixed(stack) {
      label.add(" (mixed)")
    }

    ([position, round, color, depth], Page { label, pixels: cell.pixels })
  })
}

fn hyperstack(model: Model, axes: [List<u32>; 4], pages: [Page]) -> Hyperstack {
  setup = model.machine.setup
  kind = ["", "8-bit unsigned", "16-bit unsigned", "", "32-bit float"][setup.pixel_size]
  counts = "channels={axes[2].size}\nslices={axes[3].size}\nframes={axes[1].size}"
  Hyperstack {
    picture: "{setup.width} x {setup.height}, {kind}",
    description: "ImageJ=1.11a\nimages={pages.size}\n{counts}\nhyperstack=true\nmode=grayscale\n",
    pages,
  }
}
