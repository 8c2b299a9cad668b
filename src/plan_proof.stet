// Proves that steps follow the loops. A `level` stands for the loop at that index in the plan's
// order, along with the loops inside it.
part of plan

// Of two due places, the one that the loops reach first has the lower step. So no two share a step.
pub proof fn steps_follow_loops(plan: Plan, a: Place, b: Place) {
  require plan.is_due(a), plan.is_due(b)
  claim if plan.step_of(a) is some(step_a) and plan.step_of(b) is some(step_b) {
    (step_a < step_b) == plan.comes_before(0, a, b) and (step_a == step_b) == (a == b)
  }

  prove a == b or plan.comes_before(0, a, b) or plan.comes_before(0, b, a) by {
    unfold plan.comes_before(0, a, b) 5
    unfold plan.comes_before(0, b, a) 5
  }

  if plan.comes_before(0, a, b) { total_grows(plan, plan.colors.size, a, b) }
  if plan.comes_before(0, b, a) { total_grows(plan, plan.colors.size, b, a) }
}

pub spec fn Plan.comes_before(self, level: Int, a: Place, b: Place) -> Bool {
  decreases 4 - level

  axis = @order.get(level) else return false
  a.along(axis) < b.along(axis)
    or (a.along(axis) == b.along(axis) and @comes_before(level + 1, a, b))
}

spec fn Plan.grid_size(self, color: Index, level: Int) -> Int {
  require color < @colors.size
  decreases 4 - level
  claim result >= 0

  axis = @order.get(level) else return 1
  @turns_before(color, axis, @extent(axis)) * @grid_size(color, level + 1)
}

spec fn Plan.counted(self, color: Index, level: Int, place: Place) -> Int {
  require color < @colors.size
  decreases 4 - level
  claim result >= 0

  axis = @order.get(level) else return 0
  index = place.along(axis)
  within_turn = if @has_turn(color, axis, index) { @counted(color, level + 1, place) } else { 0 }
  @turns_before(color, axis, index) * @grid_size(color, level + 1) + within_turn
}

// Like `counted`, but a due place counts itself too, under its own color.
spec fn Plan.counted_through(self, color: Index, level: Int, place: Place) -> Int {
  require color < @colors.size

  @counted(color, level, place) + if color == place.color { 1 } else { 0 }
}

spec fn Plan.counted_for_colors(self, colors: Int, place: Place) -> Int {
  require colors <= @colors.size

  if colors <= 0 { return 0 }
  @counted_for_colors(colors - 1, place) + @counted(colors - 1, 0, place)
}

proof fn total_grows(plan: Plan, colors: Int, a: Place, b: Place) {
  require colors <= plan.colors.size, plan.is_due(a), plan.comes_before(0, a, b)
  claim plan.counted_for_colors(colors, a) + (if a.color < colors { 1 } else { 0 })
    <= plan.counted_for_colors(colors, b)

  if colors > 0 {
    total_grows(plan, colors - 1, a, b)
    count_grows(plan, colors - 1, 0, a, b)
  }
}

proof fn count_grows(plan: Plan, color: Index, level: Int, a: Place, b: Place) {
  require color < plan.colors.size, plan.is_due(a), plan.comes_before(level, a, b)
  decreases 4 - level
  claim plan.counted_through(color, level, a) <= plan.counted(color, level, b)

  axis = plan.order[level]
  if a.along(axis) == b.along(axis) {
    count_grows(plan, color, level + 1, a, b)
  } else {
    ends_before_turn(plan, color, level, a, b.along(axis))
  }
}

// All that's counted through a place is counted before any later turn of the same loop.
proof fn ends_before_turn(plan: Plan, color: Index, level: Int, place: Place, later: Index) {
  require color < plan.colors.size, plan.is_due(place), 0 <= level < 4
  require place.along(plan.order[level]) < later
  decreases 4 - level
  claim plan.counted_through(color, level, place)
    <= plan.turns_before(color, plan.order[level], later) * plan.grid_size(color, level + 1)

  axis = plan.order[level]
  index = place.along(axis)
  due_rounds_grow(plan.colors[color], index, later)
  if level < 3 {
    ends_before_turn(plan, color, level + 1, place, plan.extent(plan.order[level + 1]))
  }
}

proof fn due_rounds_grow(color: Color, round: Index, later: Index) {
  require round < later
  claim color.rounds_due_before(round) + (if color.is_due(round) { 1 } else { 0 })
    <= color.rounds_due_before(later)
}
