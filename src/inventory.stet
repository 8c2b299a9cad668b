// Chooses the plane that stands for each place.
import ./events { Event, Pixels }
import ./holes { Hole, Reasons }
import ./labels { Plane }
import ./plan { Index, Place, Plan, Step }

// Which intact plane to use if a place was taken more than once.
pub type Keep = first | last

// A plane's number counts the planes before it in the file.
pub type Cell = filled(number: Size, pixels: Pixels) | hole(Hole)

pub type Inventory {
  pub readonly plan: Plan,
  pub readonly planes: List<Plane>,
  chosen: Map<Step, Size>,
  reasons: Reasons,
}

pub fn Inventory.new(loops: Plan, events: [Event], planes: [Plane], keep: Keep) -> Inventory {
  reasons = Reasons(events, loops.total_steps())
  Inventory { plan: loops, planes, chosen: choose(planes, keep), reasons }
}

fn choose(planes: [Plane], keep: Keep) -> Map<Step, Size> {
  var chosen = Map<Step, Size>()
  for number, plane in planes {
    :placed(step) = plane.label else continue
    if plane.pixels.is_intact and (keep == :last or not chosen.has(step)) { chosen[step] = number }
  }

  chosen
}

pub fn Inventory.cell(self, place: Place) -> Cell {
  step = @plan.step_of(place) else return :hole(:not_due)
  number = @chosen.get(step) else return :hole(@reasons.at(step))
  :filled(number, @planes[number].pixels)
}

// The rounds that have at least one filled cell, in order.
pub fn Inventory.rounds_with_planes(self) -> List<Index> {
  var rounds = Set<Index>()
  for step, _ in @chosen { rounds.add(@plan.place_of(step).time) }
  rounds.keys().sorted()
}
