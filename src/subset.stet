// Turns a researcher's request into a regular grid of places.
import ./inventory { Inventory }
import ./labels { Pass }
import ./picks { Picks }
import ./plan { Axis, Color, Index, Place, Plan, Stack }
import ./rounds { Rounds }

// An axis that isn't given is taken whole, except that time stops at the last round with a plane.
pub data Request {
  positions: Picks? = none,
  rounds: Picks? = none,
  colors: List<Text> = [],
  depths: Picks? = none,
  only_complete_rounds: Bool = false,
}

pub data Subset { positions: Picks, rounds: Rounds, colors: Picks, depths: Picks }

pub type InvalidRequest =
  | out_of_range(axis: Axis, last: Index)
  | unknown_color(Text)
  | no_planes
  | all_rejected
  | no_complete_rounds
  | no_positions

pub fn InvalidRequest.message(self) -> Text {
  match self {
    :out_of_range(axis, last) => "--{axis} has to be from 0 to {last} for this file"
    :unknown_color(name) => "this file has no color named \"{name}\""
    :no_planes => "this file has no plane that's both intact and placed"
    :all_rejected => "every usable plane is rejected"
    :no_complete_rounds =>
      "every round of this subset lacks a due plane, has a mixed stack or has nothing due"
    :no_positions => "no position has a plane to write"
  }
}

pub fn select(request: Request, stock: Inventory) -> Subset {
  loops = stock.plan
  positions = checked(request.positions, :position, loops)
  times = checked(copy request.rounds else rounds_reached(stock), :time, loops)
  colors = named_colors(request.colors, loops)
  depths = checked(request.depths, :depth, loops)

  var subset = Subset { positions, rounds: :picked(times), colors, depths }
  if request.only_complete_rounds {
    complete = stock.rounds_with_planes().filter(round => subset.is_complete(round, stock))
    subset.rounds = :picked(times.only(complete))
    if subset.rounds.count() == 0 { fail InvalidRequest.no_complete_rounds }
  }

  subset
}

// A subset for each position that has a plane to write, in rising order. Each has its own rounds.
pub fn select_each_position(request: Request, stock: Inventory) -> Map<Index, Subset> {
  loops = stock.plan
  positions = checked(request.positions, :position, loops)
  times = checked(request.rounds, :time, loops)
  colors = named_colors(request.colors, loops)
  depths = checked(request.depths, :depth, loops)

  // It starts from the planes, since a header may plan billions of positions.
  filled = stock.filled_places().filter(
    place => positions.has(place.position)
      and times.has(place.time)
      and colors.has(place.color)
      and depths.has(place.depth)
  )

  var subsets = Map<Index, Subset>()
  for position, reached in rounds_by_position(filled) {
    var subset = Subset {
      positions: Picks.listed([position]),
      rounds: :picked(times),
      colors,
      depths,
    }

    if request.only_complete_rounds {
      complete = reached.filter(round => subset.is_complete(round, stock))
      if complete.is_empty() { continue }
      subset.rounds = :picked(times.only(complete))
    } else if request.rounds is none {
      subset.rounds = due_rounds(colors, reached[reached.size - 1], loops)
    }

    subsets[position] = subset
  }

  if subsets.is_empty() { fail InvalidRequest.no_positions }
  subsets
}

// The positions of these places, and the rounds at each. Both are in rising order, once each.
fn rounds_by_position(places: [Place]) -> Map<Index, List<Index>> {
  pairs = Set.of(places.map(place => (place.position, place.time)))
  var found = Map<Index, List<Index>>()
  for (position, time) in pairs.keys().sorted() { found.get_or_insert(position, []).push(time) }
  found
}

fn due_rounds(colors: Picks, last: Index, loops: Plan) -> Rounds {
  var chosen = List<Color>()
  colors.visit(color => chosen.push(loops.colors[color]))
  :due(chosen, last)
}

fn checked(wanted: Picks?, axis: Axis, loops: Plan) -> Picks {
  extent = loops.extent(axis)
  picked = wanted else return Picks.up_to(extent - 1)
  if not picked.are_below(extent) { fail InvalidRequest.out_of_range(axis, extent - 1) }
  picked
}

// A run that's meant to be stopped by hand may plan enough rounds to fill any disk with holes.
fn rounds_reached(stock: Inventory) -> Picks {
  if stock.rounds_with_planes().last() is some(last) { return Picks.up_to(last) }
  if stock.planes.any(plane => plane.usable_step() is not none) { fail InvalidRequest.all_rejected }
  fail InvalidRequest.no_planes
}

fn named_colors(names: [Text], loops: Plan) -> Picks {
  if names.is_empty() { return Picks.up_to(loops.colors.size - 1) }
  Picks.listed(names.map(name => color_index(name, loops)))
}

fn color_index(name: Str, loops: Plan) -> Index {
  loops.colors.find_where(color => color.name == name) else fail InvalidRequest.unknown_color(name)
}

// The numbers of positions, rounds, colors and depths.
pub fn Subset.shape(self) -> List<Int> {
  [@positions.count(), @rounds.count(), @colors.count(), @depths.count()]
}

// Visits the places by position, then time, then color and then depth, whatever the file's order.
pub fn Subset.visit<E>(self, visitor: fn(Place) fails E) {
  @visit_stacks(stack => @depths.visit(depth => visitor(stack.at(depth))))
}

fn Subset.visit_stacks<E>(self, visitor: fn(Stack) fails E) {
  @positions.visit(position => @rounds.visit(time => @colors.visit(color => {
    visitor(Stack { position, time, color })
  })))
}

pub fn Subset.count_mixed_stacks(self, stock: Inventory) -> Int {
  var count = 0
  @visit_stacks(stack => if @is_mixed(stack, stock) { count += 1 })
  count
}

pub fn Subset.mixed_stacks(self, stock: Inventory) -> Set<Stack> {
  var mixed = Set<Stack>()
  @visit_stacks(stack => if @is_mixed(stack, stock) { mixed.add(stack) })
  mixed
}

// Whether the stack's filled cells in this subset come from several passes.
fn Subset.is_mixed(self, stack: Stack, stock: Inventory) -> Bool {
  var previous: Pass? = none, is_mixed = false
  @depths.visit(depth => if stock.cell(stack.at(depth)) is :filled(_, _, pass) {
    if previous is some(other) and other != pass { is_mixed = true }
    previous = pass
  })

  is_mixed
}

type FoundHole {}

// Whether some cell is due in this round, every due cell is filled, and no stack is mixed.
fn Subset.is_complete(self, round: Index, stock: Inventory) -> Bool {
  var due_colors = List<Index>()
  @colors.visit(color => if stock.plan.is_due(Place { time: round, color }) {
    due_colors.push(color)
  })

  if due_colors.is_empty() { return false }

  // A round may have billions of cells, so only the due ones are visited, up to the first hole.
  due = Subset { ..self, rounds: :picked(Picks.listed([round])), colors: Picks.listed(due_colors) }
  due.visit(place => {
    if stock.cell(place) is :hole(_) { fail FoundHole {} }
  }) catch FoundHole(_) {
    return false
  }

  due.count_mixed_stacks(stock) == 0
}
