// Turns a researcher's request into the subsets to write.
import ./inventory { Inventory }
import ./picks { Picks }
import ./plan { Axis, Color, Index, Place, Plan }
import ./rounds { Rounds }
import ./subset { Subset }

// Positions, colors and depths that aren't given are taken whole. The rounds then depend on the
// format, as `select` and `select_each_position` say.
pub data Request {
  positions: Picks? = none,
  rounds: Picks? = none,
  colors: List<Text> = [],
  depths: Picks? = none,
  only_complete_rounds: Bool = false,
}

pub type InvalidRequest =
  | out_of_range(axis: Axis, last: Index)
  | unknown_color(Text)
  | no_planes
  | all_rejected
  | no_complete_rounds
  | no_positions

pub fn InvalidRequest.message(self) -> Text {
  match self {
    :out_of_range(axis, last) => "--{axis} has to be from 0 to {last} for this file"
    :unknown_color(name) => "this file has no color named \"{name}\""
    :no_planes => "this file has no plane that's both intact and placed"
    :all_rejected => "every usable plane is rejected"
    :no_complete_rounds =>
      "every round of this subset lacks a due plane, has a mixed stack or has nothing due"
    :no_positions => "no position has a plane to write"
  }
}

// The subset for an array. If no rounds are given, they run up to the last in which the file has a
// usable plane that isn't rejected, even if that plane is outside the subset.
pub fn select(request: Request, inventory: Inventory) -> Subset {
  axes = request.checked_axes(inventory.plan, default_rounds: () => rounds_reached(inventory))
  if not request.only_complete_rounds { return axes.subset() }

  axes.complete_subset(inventory.rounds_with_planes(), inventory)
    else fail InvalidRequest.no_complete_rounds
}

// The subsets for TIFFs: one for each position that has a plane to write, in rising order. If no
// rounds are given, each has those in which one of its colors is due, up to its last filled cell.
pub fn select_each_position(request: Request, inventory: Inventory) -> Map<Index, Subset> {
  loops = inventory.plan
  axes = request.checked_axes(loops, default_rounds: () => whole_axis(:time, loops))

  // It starts from the planes, since a header may plan billions of positions.
  filled = inventory.filled_places().filter(place => axes.has(place))

  var subsets = Map<Index, Subset>()
  for position, reached in rounds_by_position(filled) {
    own = Axes { ..axes, positions: Picks.listed([position]) }
    if request.only_complete_rounds {
      if own.complete_subset(reached, inventory) is some(complete) { subsets[position] = complete }
    } else if request.rounds is none {
      rounds = due_rounds(axes.colors, reached[reached.size - 1], loops)
      subsets[position] = Subset { ..own.subset(), rounds }
    } else {
      subsets[position] = own.subset()
    }
  }

  if subsets.is_empty() { fail InvalidRequest.no_positions }
  subsets
}

// The positions of these places, and the rounds at each. Both are in rising order, once each.
fn rounds_by_position(places: [Place]) -> Map<Index, List<Index>> {
  pairs = Set.of(places.map(place => (place.position, place.time)))
  var found = Map<Index, List<Index>>()
  for (position, time) in pairs.keys().sorted() { found.get_or_insert(position, []).push(time) }
  found
}

fn due_rounds(colors: Picks, last: Index, loops: Plan) -> Rounds {
  var chosen = List<Color>()
  colors.visit(color => chosen.push(loops.colors[color]))
  :due(chosen, last)
}

// A run that's meant to be stopped by hand may plan enough rounds to fill any disk with holes.
fn rounds_reached(inventory: Inventory) -> Picks {
  if inventory.rounds_with_planes().last() is some(last) { return Picks.up_to(last) }
  if inventory.planes.any(plane => plane.usable_step() is not none) {
    fail InvalidRequest.all_rejected
  }

  fail InvalidRequest.no_planes
}

// ## What both formats do

// The indexes that a request picks, all within the file's loops.
data Axes { positions: Picks, rounds: Picks, colors: Picks, depths: Picks }

// The first axis that has a fault is the one that's refused. `default_rounds` may refuse too, so
// it isn't called before its turn.
fn Request.checked_axes(
  self,
  loops: Plan,
  default_rounds: fn() -> Picks fails InvalidRequest,
) -> Axes {
  Axes {
    positions: checked(@positions, :position, loops),
    rounds: if @rounds is none { default_rounds() } else { checked(@rounds, :time, loops) },
    colors: named_colors(@colors, loops),
    depths: checked(@depths, :depth, loops),
  }
}

fn checked(given: Picks?, axis: Axis, loops: Plan) -> Picks {
  picked = given else return whole_axis(axis, loops)
  extent = loops.extent(axis)
  if not picked.are_below(extent) { fail InvalidRequest.out_of_range(axis, extent - 1) }
  picked
}

fn whole_axis(axis: Axis, loops: Plan) -> Picks { Picks.up_to(loops.extent(axis) - 1) }

fn named_colors(names: [Text], loops: Plan) -> Picks {
  if names.is_empty() { return whole_axis(:color, loops) }
  Picks.listed(names.map(name => color_index(name, loops)))
}

fn color_index(name: Str, loops: Plan) -> Index {
  loops.colors.find_where(color => color.name == name) else fail InvalidRequest.unknown_color(name)
}

fn Axes.has(self, place: Place) -> Bool {
  @positions.has(place.position)
    and @rounds.has(place.time)
    and @colors.has(place.color)
    and @depths.has(place.depth)
}

fn Axes.subset(take self) -> Subset {
  Subset { positions: @positions, rounds: :picked(@rounds), colors: @colors, depths: @depths }
}

// Keeps only the complete rounds, and is none if none is left. A round can't be complete without a
// plane, so only those in `reached` are tried, which is in rising order.
fn Axes.complete_subset(take self, reached: [Index], inventory: Inventory) -> Subset? {
  asked = copy @rounds
  subset = @subset()
  kept = asked.only(reached.filter(round => subset.is_complete(round, inventory)))
  if kept.count() == 0 { return none }
  Subset { ..subset, rounds: :picked(kept) }
}
