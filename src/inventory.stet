// Chooses the plane that stands for each place.
import ./events { Event, Pixels }
import ./holes { Hole, Reasons }
import ./labels { Pass, Plane }
import ./plan { Index, Place, Plan, Stack, Step }

// Which intact plane to use if a place was taken more than once.
pub type Keep = first | last

// A plane's number counts the planes before it in the file.
pub type Cell = filled(number: Size, pixels: Pixels, pass: Pass) | hole(Hole)

pub type Inventory {
  pub readonly plan: Plan,
  pub readonly planes: List<Plane>,
  pub readonly keep: Keep,
  chosen: Map<Step, Size>,
  reasons: Reasons,
}
  claim is_sound(@chosen, @planes) and is_complete(@chosen, @planes)
  claim every step, number in @chosen { is_preferred(number, @planes, step, @keep) }

spec fn can_fill(plane: Plane, step: Step?) -> Bool {
  plane.pixels.is_intact and plane.label is :placed(at) and step == at
}

spec fn has_whole(pass: Pass, stack: Stack, loops: Plan, planes: [Plane]) -> Bool {
  every depth in 0..loops.depths {
    any plane in planes {
      plane.pass == pass and can_fill(plane, loops.step_of(stack.at(depth)))
    }
  }
}

spec fn is_sound(chosen: Map<Step, Size>, planes: [Plane]) -> Bool {
  every step, number in chosen { number < planes.size and can_fill(planes[number], step) }
}

spec fn is_complete(chosen: Map<Step, Size>, planes: [Plane]) -> Bool {
  every plane in planes {
    if plane.pixels.is_intact and plane.label is :placed(step) { chosen.has(step) }
  }
}

// Whether no other plane that could fill the step comes before this one, or after it for `last`.
spec fn is_preferred(number: Int, planes: [Plane], step: Step?, keep: Keep) -> Bool {
  every other, plane in planes {
    if can_fill(plane, step) {
      if keep == :first { number <= other } else { other <= number }
    }
  }
}

pub fn Inventory.new(loops: Plan, events: [Event], planes: [Plane], keep: Keep) -> Inventory {
  claim result.plan == loops and result.planes == planes and result.keep == keep

  reasons = Reasons(events, loops.total_steps())
  Inventory { plan: loops, planes, keep, chosen: choose(planes, keep), reasons }
}

fn choose(planes: [Plane], keep: Keep) -> Map<Step, Size> {
  claim is_sound(result, planes) and is_complete(result, planes)
  claim every step, number in result { is_preferred(number, planes, step, keep) }

  var chosen = Map<Step, Size>()
  for number, plane in planes {
    :placed(step) = plane.label else continue
    if plane.pixels.is_intact and (keep == :last or not chosen.has(step)) { chosen[step] = number }
  }

  chosen
}

pub fn Inventory.cell(self, place: Place) -> Cell {
  claim match result {
    :filled(number, pixels, pass) => can_fill(@planes[number], @plan.step_of(place))
      and pixels == @planes[number].pixels
      and pass == @planes[number].pass
    :hole(_) => every plane in @planes { not can_fill(plane, @plan.step_of(place)) }
  }

  claim if result is :filled(number, _, _) {
    is_preferred(number, @planes, @plan.step_of(place), @keep)
  }

  // A stack that was taken whole is never spliced. Each of its depths comes from the last pass that
  // has it whole, or the first.
  claim every other: Pass {
    if place.depth < @plan.depths and has_whole(other, place.stack(), @plan, @planes) {
      result is :filled(_, _, pass)
        and has_whole(pass, place.stack(), @plan, @planes)
        and if @keep == :first { pass <= other } else { other <= pass }
    }
  }

  step = @plan.step_of(place) else return :hole(:not_due)
  number = @chosen.get(step) else return :hole(@reasons.at(step))
  :filled(number, @planes[number].pixels, @planes[number].pass)
}

// The rounds that have at least one filled cell, in order.
pub fn Inventory.rounds_with_planes(self) -> List<Index> {
  var rounds = Set<Index>()
  for step, _ in @chosen { rounds.add(@plan.place_of(step).time) }
  rounds.keys().sorted()
}
