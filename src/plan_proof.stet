// Proves that steps follow the loops, with no gaps, and where a skip ends. A `level` stands for the
// loop at that index in the plan's order, along with the loops inside it.
part of plan

// Of two due places, the one that the loops reach first has the lower step. So no two share a step.
pub proof fn steps_follow_loops(plan: Plan, a: Place, b: Place) {
  require plan.is_due(a), plan.is_due(b)
  claim if plan.step_of(a) is some(step_a) and plan.step_of(b) is some(step_b) {
    (step_a < step_b) == plan.comes_before(0, a, b) and (step_a == step_b) == (a == b)
  }

  prove a == b or plan.comes_before(0, a, b) or plan.comes_before(0, b, a) by {
    unfold plan.comes_before(0, a, b) 5
    unfold plan.comes_before(0, b, a) 5
  }

  if plan.comes_before(0, a, b) { total_grows(plan, plan.colors.size, a, b) }
  if plan.comes_before(0, b, a) { total_grows(plan, plan.colors.size, b, a) }
}

pub spec fn Plan.comes_before(self, level: Int, a: Place, b: Place) -> Bool {
  decreases 4 - level

  axis = @order.get(level) else return false
  a.along(axis) < b.along(axis)
    or (a.along(axis) == b.along(axis) and @comes_before(level + 1, a, b))
}

spec fn Plan.grid_size(self, color: Index, level: Int) -> Int {
  require color < @colors.size
  decreases 4 - level
  claim result >= 0

  axis = @order.get(level) else return 1
  @turns_before(color, axis, @extent(axis)) * @grid_size(color, level + 1)
}

spec fn Plan.counted(self, color: Index, level: Int, place: Place) -> Int {
  require color < @colors.size
  decreases 4 - level
  claim result >= 0

  axis = @order.get(level) else return 0
  index = place.along(axis)
  within_turn = if @has_turn(color, axis, index) { @counted(color, level + 1, place) } else { 0 }
  @turns_before(color, axis, index) * @grid_size(color, level + 1) + within_turn
}

// Like `counted`, but a due place counts itself too, under its own color.
spec fn Plan.counted_through(self, color: Index, level: Int, place: Place) -> Int {
  require color < @colors.size

  @counted(color, level, place) + if color == place.color { 1 } else { 0 }
}

spec fn Plan.counted_for_colors(self, colors: Int, place: Place) -> Int {
  require colors <= @colors.size

  if colors <= 0 { return 0 }
  @counted_for_colors(colors - 1, place) + @counted(colors - 1, 0, place)
}

proof fn total_grows(plan: Plan, colors: Int, a: Place, b: Place) {
  require colors <= plan.colors.size, plan.is_due(a), plan.comes_before(0, a, b)
  claim plan.counted_for_colors(colors, a) + (if a.color < colors { 1 } else { 0 })
    <= plan.counted_for_colors(colors, b)

  if colors > 0 {
    total_grows(plan, colors - 1, a, b)
    count_grows(plan, colors - 1, 0, a, b)
  }
}

proof fn count_grows(plan: Plan, color: Index, level: Int, a: Place, b: Place) {
  require color < plan.colors.size, plan.is_due(a), plan.comes_before(level, a, b)
  decreases 4 - level
  claim plan.counted_through(color, level, a) <= plan.counted(color, level, b)

  axis = plan.order[level]
  if a.along(axis) == b.along(axis) {
    count_grows(plan, color, level + 1, a, b)
  } else {
    ends_before_turn(plan, color, level, a, b.along(axis))
  }
}

// All that's counted through a place is counted before any later turn of the same loop.
proof fn ends_before_turn(plan: Plan, color: Index, level: Int, place: Place, later: Index) {
  require color < plan.colors.size, plan.is_due(place), 0 <= level < 4
  require place.along(plan.order[level]) < later
  decreases 4 - level
  claim plan.counted_through(color, level, place)
    <= plan.turns_before(color, plan.order[level], later) * plan.grid_size(color, level + 1)

  axis = plan.order[level]
  index = place.along(axis)
  due_rounds_grow(plan.colors[color], index, later)
  if level < 3 {
    ends_before_turn(plan, color, level + 1, place, plan.extent(plan.order[level + 1]))
  }
}

proof fn due_rounds_grow(color: Color, round: Index, later: Index) {
  require round < later
  claim color.rounds_due_before(round) + (if color.is_due(round) { 1 } else { 0 })
    <= color.rounds_due_before(later)
}

// ## No count overflows

// Whether the loops from this level inward are all in their first turn.
spec fn Plan.is_start(self, level: Int, place: Place) -> Bool {
  every inner in 0..4 { inner < level or place.along(@order[inner]) == 0 }
}

spec fn Plan.is_inside(self, place: Place) -> Bool {
  place.position < @positions
    and place.time < @rounds
    and place.color < @colors.size
    and place.depth < @depths
}

// Whether the loops' counters can stand like this: each is in one of its turns, or has just ended.
spec fn Plan.is_reached(self, place: Place) -> Bool {
  every level in 0..4 {
    place.along(@order[level]) < @extent(@order[level])
      or (place.along(@order[level]) == @extent(@order[level]) and @is_start(level + 1, place))
  }
}

proof fn start_counts_nothing(plan: Plan, color: Index, level: Int, place: Place) {
  require color < plan.colors.size, level >= 0, plan.is_start(level, place)
  decreases 4 - level
  claim plan.counted(color, level, place) == 0

  if level < 4 { start_counts_nothing(plan, color, level + 1, place) }
}

proof fn count_fits_grid(plan: Plan, color: Index, level: Int, place: Place) {
  require color < plan.colors.size, level >= 0, plan.is_reached(place)
  decreases 4 - level
  claim plan.counted(color, level, place) <= plan.grid_size(color, level)

  if level < 4 {
    axis = plan.order[level]
    if place.along(axis) < plan.extent(axis) {
      count_fits_grid(plan, color, level + 1, place)
    } else {
      start_counts_nothing(plan, color, level + 1, place)
    }
  }
}

// An axis's extent if its loop is at this level or inside it, and otherwise 1.
spec fn Plan.factor(self, axis: Axis, level: Int) -> Int {
  if any inner in 0..4 { inner >= level and @order[inner] == axis } { @extent(axis) } else { 1 }
}

// The size of a color's grid if it were due in every round.
spec fn Plan.full_grid(self, level: Int) -> Int {
  @factor(:position, level) * @factor(:time, level) * @factor(:depth, level)
}

proof fn full_grid_grows(plan: Plan, level: Int) {
  require 0 <= level < 4
  claim plan.full_grid(level)
    == (if plan.order[level] == :color { 1 } else { plan.extent(plan.order[level]) })
      * plan.full_grid(level + 1)

  axis = plan.order[level]
  prove plan.factor(axis, level) == plan.extent(axis) and plan.factor(axis, level + 1) == 1
}

proof fn grid_fits(plan: Plan, color: Index, level: Int) {
  require color < plan.colors.size, level >= 0
  decreases 4 - level
  claim plan.grid_size(color, level) <= plan.full_grid(level)
  claim plan.full_grid(level) <= plan.positions * plan.rounds * plan.depths <= Size.largest()

  if level < 4 {
    grid_fits(plan, color, level + 1)
    full_grid_grows(plan, level)
    axis = plan.order[level]
    turns = plan.turns_before(color, axis, plan.extent(axis))
    most = if axis == :color { 1 } else { plan.extent(axis) }
    prove turns * plan.grid_size(color, level + 1) <= most * plan.full_grid(level + 1)
  }
}

proof fn total_fits(plan: Plan, colors: Int, place: Place) {
  require 0 <= colors <= plan.colors.size, plan.is_reached(place)
  claim plan.counted_for_colors(colors, place)
    <= plan.positions * plan.rounds * plan.depths * colors
  claim 0 <= plan.counted_for_colors(colors, place) <= Size.largest()

  if colors > 0 {
    total_fits(plan, colors - 1, place)
    count_fits_grid(plan, colors - 1, 0, place)
    grid_fits(plan, colors - 1, 0)
  }
}

// ## The numbering has no gaps

spec fn Plan.steps_to(self, place: Place) -> Int { @counted_for_colors(@colors.size, place) }

// The count once the loops from this level inward have run, if they start at this place.
spec fn Plan.counted_after(self, colors: Int, level: Int, place: Place) -> Int {
  require colors <= @colors.size

  if @order.get(level) is some(axis) {
    @counted_for_colors(colors, place.moved(axis, @extent(axis)))
  } else {
    @counted_for_colors(colors, place) + if place.color < colors and @is_due(place) { 1 } else { 0 }
  }
}

spec fn Plan.steps_through(self, level: Int, place: Place) -> Int {
  @counted_after(@colors.size, level, place)
}

proof fn nothing_before_start(plan: Plan, colors: Int) {
  require colors <= plan.colors.size
  claim plan.counted_for_colors(colors, Place {}) == 0

  if colors > 0 { nothing_before_start(plan, colors - 1) }
}

// A loop's next turn starts at the count where the loops inside it ended.
proof fn next_turn_follows(plan: Plan, colors: Int, level: Int, place: Place) {
  require colors <= plan.colors.size, 0 <= level < 4
  require plan.is_inside(place), plan.is_start(level + 1, place)
  claim plan.counted_for_colors(colors, plan.next_turn(level, place))
    == plan.counted_after(colors, level + 1, place)

  if colors > 0 {
    next_turn_follows(plan, colors - 1, level, place)
    if level < 3 {
      carry_keeps_count(plan, colors - 1, 0, level, place)
    } else {
      innermost_turn_counts_once(plan, colors - 1, 0, place)
    }
  }
}

spec fn Plan.next_turn(self, level: Int, place: Place) -> Place {
  require 0 <= level < 4, @is_inside(place)

  place.moved(@order[level], place.along(@order[level]) + 1)
}

proof fn carry_keeps_count(plan: Plan, color: Index, outer: Int, level: Int, place: Place) {
  require color < plan.colors.size, 0 <= outer <= level < 3
  require plan.is_inside(place), plan.is_start(level + 1, place)
  decreases level - outer
  claim plan.counted(color, outer, plan.next_turn(level, place)) == plan.counted(
    color,
    outer,
    place.moved(plan.order[level + 1], plan.extent(plan.order[level + 1])),
  )

  if outer < level {
    carry_keeps_count(plan, color, outer + 1, level, place)
  } else {
    inner = plan.order[level + 1]
    ended = place.moved(inner, plan.extent(inner))
    start_counts_nothing(plan, color, level + 1, plan.next_turn(level, place))
    start_counts_nothing(plan, color, level + 2, ended)
    prove plan.counted(color, level + 1, ended) == plan.grid_size(color, level + 1)
    one_more_turn(plan, color, plan.order[level], place.along(plan.order[level]))
  }
}

proof fn innermost_turn_counts_once(plan: Plan, color: Index, outer: Int, place: Place) {
  require color < plan.colors.size, 0 <= outer <= 3, plan.is_inside(place)
  decreases 3 - outer
  claim plan.counted(color, outer, plan.next_turn(3, place))
    == plan.counted(color, outer, place) + if plan.is_taken(color, outer, place) { 1 } else { 0 }

  if outer < 3 {
    innermost_turn_counts_once(plan, color, outer + 1, place)
  } else {
    one_more_turn(plan, color, plan.order[3], place.along(plan.order[3]))
  }
}

// Whether the loops from this level inward all take a color at this place.
spec fn Plan.is_taken(self, color: Index, level: Int, place: Place) -> Bool {
  require color < @colors.size

  every inner in 0..4 {
    inner < level or @has_turn(color, @order[inner], place.along(@order[inner]))
  }
}

proof fn one_more_turn(plan: Plan, color: Index, axis: Axis, index: Index) {
  require color < plan.colors.size, index < plan.extent(axis)
  claim plan.turns_before(color, axis, index + 1)
    == plan.turns_before(color, axis, index) + if plan.has_turn(color, axis, index) { 1 } else { 0 }
}

// ## Where a skip ends

// Whether a loop is the position loop, or is outside it.
pub spec fn Plan.holds_position(self, level: Int) -> Bool {
  every outer in 0..4 { outer >= level or @order[outer] != :position }
}

// Whether two places are in the same turn of the position loop.
pub spec fn Plan.share_position_turn(self, a: Place, b: Place) -> Bool {
  every level in 0..4 {
    if @holds_position(level) { a.along(@order[level]) == b.along(@order[level]) }
  }
}

// Whether `next` has the following position, the place's loops outside this level, and else zeros.
spec fn Plan.copies_outer_loops(self, level: Int, place: Place, next: Place) -> Bool {
  next.position == place.position + 1 and every each in 0..4 {
    @order[each] == :position
      or next.along(@order[each]) == if each < level { place.along(@order[each]) } else { 0 }
  }
}

// Whether the counters stand at `next` just after the place's turn of the position loop.
spec fn Plan.is_next_position(self, place: Place, next: Place) -> Bool {
  every level in 0..4 {
    next.along(@order[level])
      == if @order[level] == :position {
        place.position + 1
      } else if @holds_position(level) {
        place.along(@order[level])
      } else {
        0
      }
  }
}

proof fn skip_ends_with_turn(plan: Plan, place: Place, next: Place) {
  require plan.is_due(place), plan.is_next_position(place, next)
  claim plan.is_reached(next)
  claim plan.steps_to(place) < plan.steps_to(next) <= plan.steps_through(0, Place {})
  claim every other: Place {
    if plan.is_due(other) { plan.is_ordered_around_skip(place, next, other) }
  } by {
    // The argument is made for one other place at a time.
    order_around_skip(plan, place, next, other)
  }

  order_around_skip(plan, place, next, place)
  nothing_after_end(plan, next)
}

spec fn Plan.is_ordered_around_skip(self, place: Place, next: Place, other: Place) -> Bool {
  is_earlier = @comes_before(0, other, place)
  (@steps_to(other) < @steps_to(next)) == (is_earlier or @share_position_turn(other, place))
    and (not is_earlier or @steps_to(other) < @steps_to(place))
}

proof fn order_around_skip(plan: Plan, place: Place, next: Place, other: Place) {
  require plan.is_due(place), plan.is_due(other), plan.is_next_position(place, next)
  claim plan.is_ordered_around_skip(place, next, other)

  prove plan.comes_before(0, other, next)
    == (plan.comes_before(0, other, place) or plan.share_position_turn(other, place))

  if plan.comes_before(0, other, place) { total_grows(plan, plan.colors.size, other, place) }
  if plan.comes_before(0, other, next) {
    // `other` is due, so it counts itself before `next`, which needn't be due.
    total_grows(plan, plan.colors.size, other, next)
  } else {
    total_never_falls(plan, plan.colors.size, next, other)
  }
}

proof fn nothing_after_end(plan: Plan, place: Place) {
  require plan.is_reached(place)
  claim plan.steps_to(place) <= plan.steps_through(0, Place {})

  end = Place {}.moved(plan.order[0], plan.extent(plan.order[0]))
  total_never_falls(plan, plan.colors.size, place, end)
}

proof fn total_never_falls(plan: Plan, colors: Int, a: Place, b: Place) {
  require colors <= plan.colors.size, plan.is_reached(a), not plan.comes_before(0, b, a)
  claim plan.counted_for_colors(colors, a) <= plan.counted_for_colors(colors, b)

  if colors > 0 {
    total_never_falls(plan, colors - 1, a, b)
    count_never_falls(plan, colors - 1, 0, a, b)
  }
}

proof fn count_never_falls(plan: Plan, color: Index, level: Int, a: Place, b: Place) {
  require color < plan.colors.size, level >= 0
  require plan.is_reached(a), not plan.comes_before(level, b, a)
  decreases 4 - level
  claim plan.counted(color, level, a) <= plan.counted(color, level, b)

  if level < 4 {
    axis = plan.order[level]
    if a.along(axis) == b.along(axis) {
      count_never_falls(plan, color, level + 1, a, b)
    } else {
      count_fits_grid(plan, color, level + 1, a)
      due_rounds_grow(plan.colors[color], a.along(axis), b.along(axis))
    }
  }
}
