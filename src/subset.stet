// A regular grid of places, and which of its stacks and rounds are sound.
import ./inventory { Inventory }
import ./labels { Pass }
import ./picks { Picks }
import ./plan { Axis, Index, Place, Stack }
import ./rounds { Rounds }

pub data Subset { positions: Picks, rounds: Rounds, colors: Picks, depths: Picks }

pub fn Subset.count(self, axis: Axis) -> Int {
  match axis {
    :position => @positions.count()
    :time => @rounds.count()
    :color => @colors.count()
    :depth => @depths.count()
  }
}

// Visits the places by position, then time, then color and then depth, whatever the file's order.
pub fn Subset.visit<E>(self, visitor: fn(Place) fails E) {
  @visit_stacks(stack => @depths.visit(depth => visitor(stack.at(depth))))
}

fn Subset.visit_stacks<E>(self, visitor: fn(Stack) fails E) {
  @positions.visit(position => @rounds.visit(time => @colors.visit(color => {
    visitor(Stack { position, time, color })
  })))
}

// A stack that's asked for twice is visited twice.
pub fn Subset.visit_mixed_stacks(self, inventory: Inventory, visitor: fn(Stack)) {
  @visit_stacks(stack => if @is_mixed(stack, inventory) { visitor(stack) })
}

// A stack that's asked for twice counts twice.
pub fn Subset.count_mixed_stacks(self, inventory: Inventory) -> Int {
  var count = 0
  @visit_mixed_stacks(inventory, _ => count += 1)
  count
}

// Whether the stack's filled cells in this subset come from several passes.
fn Subset.is_mixed(self, stack: Stack, inventory: Inventory) -> Bool {
  var previous: Pass? = none, is_mixed = false
  @depths.visit(depth => if inventory.cell(stack.at(depth)) is :filled(_, _, pass) {
    if previous is some(other) and other != pass { is_mixed = true }
    previous = pass
  })

  is_mixed
}

type FoundHole {}

// Whether some cell is due in this round, every due cell is filled, and no stack is mixed.
pub fn Subset.is_complete(self, round: Index, inventory: Inventory) -> Bool {
  var due_colors = List<Index>()
  @colors.visit(color => if inventory.plan.is_due(Place { time: round, color }) {
    due_colors.push(color)
  })

  if due_colors.is_empty() { return false }

  // A round may have billions of cells, so only the due ones are visited, up to the first hole.
  due = Subset { ..self, rounds: :picked(Picks.listed([round])), colors: Picks.listed(due_colors) }
  due.visit(place => {
    if inventory.cell(place) is :hole(_) { fail FoundHole {} }
  }) catch FoundHole(_) {
    return false
  }

  due.count_mixed_stacks(inventory) == 0
}
