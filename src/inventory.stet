// Chooses the plane that stands for each place.
import ./events { Event, Pixels }
import ./holes { Hole, Reasons }
import ./labels { Pass, Plane }
import ./picks { Picks }
import ./plan { Index, Place, Plan, Step }
import ./stacks { Coverage, can_fill, has_whole, is_emptied, is_take }

// Which take to use if a stack, or else a place, was taken more than once.
pub type Keep = first | last

// A plane's number counts the planes before it in the file.
pub type Cell = filled(number: Size, pixels: Pixels, pass: Pass) | hole(Hole)

pub type Inventory {
  pub readonly plan: Plan,
  pub readonly planes: List<Plane>,
  pub readonly keep: Keep,
  pub readonly rejected: Picks,
  chosen: Map<Step, Size>,
  emptied: Set<Step>,
  reasons: Reasons,
}
  claim is_sound(@chosen, @planes) and is_complete(@chosen, @planes)
  claim are_preferred(@chosen, @planes.size, @plan, @planes, @keep)
  claim every number, plane in @planes { plane.is_rejected == @rejected.has(number) }
  claim every step: Step { @emptied.has(step) == is_emptied(step, @planes) }
  claim labels.are_passes_in_order(@planes)

spec fn is_sound(chosen: Map<Step, Size>, planes: [Plane]) -> Bool {
  every step, number in chosen { number < planes.size and can_fill(planes[number], step) }
}

spec fn is_complete(chosen: Map<Step, Size>, planes: [Plane]) -> Bool {
  every plane in planes {
    if plane.label is :placed(step) and can_fill(plane, step) { chosen.has(step) }
  }
}

// Whether no plane before `end` would fill the place better than this one. A plane is better if its
// pass has the stack whole and the other's doesn't. Of two that are alike in that, `keep` decides.
spec fn is_preferred(
  number: Int,
  pass: Pass,
  place: Place,
  end: Int,
  loops: Plan,
  planes: [Plane],
  keep: Keep,
) -> Bool {
  every other, plane in planes {
    if other < end and can_fill(plane, loops.step_of(place)) {
      is_whole = has_whole(pass, place.stack(), loops, planes)
      if is_whole != has_whole(plane.pass, place.stack(), loops, planes) {
        is_whole
      } else if keep == :first {
        number <= other
      } else {
        other <= number
      }
    }
  }
}

spec fn are_preferred(
  chosen: Map<Step, Size>,
  end: Int,
  loops: Plan,
  planes: [Plane],
  keep: Keep,
) -> Bool {
  every place: Place {
    if loops.step_of(place) is some(step)
        and chosen.get(step) is some(number)
        and number < planes.size {
      is_preferred(number, planes[number].pass, place, end, loops, planes, keep)
    }
  }
}

pub fn Inventory.new(
  loops: Plan,
  events: [Event],
  planes: [Plane],
  keep: Keep,
  rejected: Picks = Picks.listed([]),
) -> Inventory {
  require rejected.are_below(planes.size)
  proved require labels.are_passes_in_order(planes)
  claim result.plan == loops and result.keep == keep and result.rejected == rejected
  claim result.planes.size == planes.size
  claim every number, plane in planes {
    result.planes[number] == Plane { ..plane, is_rejected: rejected.has(number) }
  }

  flags = rejected.flags(planes.size)
  judged = List.filled_by(planes.size, at => Plane { ..planes[at], is_rejected: flags[at] })
  chosen = choose(loops, judged, keep)
  emptied = stacks.emptied_steps(judged)
  reasons = Reasons(events, loops.total_steps())
  Inventory { plan: loops, planes: judged, keep, rejected, chosen, emptied, reasons }
}

fn choose(loops: Plan, planes: [Plane], keep: Keep) -> Map<Step, Size> {
  claim is_sound(result, planes) and is_complete(result, planes)
  claim are_preferred(result, planes.size, loops, planes, keep)

  var chosen = Map<Step, Size>(), coverage = Coverage(loops, planes)
  for number, plane in planes {
    invariant is_sound(chosen, planes[..number]) and is_complete(chosen, planes[..number])
    invariant are_preferred(chosen, number, loops, planes, keep)

    step = plane.usable_step() else continue
    if plane.is_rejected { continue }

    // Finding a step's place is slow, so it's only done for one that was taken again.
    if chosen.get(step) is some(earlier) {
      stack = loops.place_of(step).stack()
      prove every place: Place {
        if loops.step_of(place) == step { place.stack() == stack }
      } by {
        plan.steps_follow_loops(loops, place, loops.place_of(step))
      }

      was_whole = coverage.is_whole(planes[earlier].pass, stack)
      if not replaces(was_whole, coverage.is_whole(plane.pass, stack), keep) { continue }
    }

    chosen[step] = number
  }

  chosen
}

// Whether a later take of a place replaces an earlier one, given whose pass has the stack whole.
table replaces(is_earlier_whole: Bool, is_later_whole: Bool, keep: Keep) -> Bool {
  true  | false | _ => false
  false | true  | _ => true
  _     | _     | _ => keep == :last
}

pub fn Inventory.cell(self, place: Place) -> Cell {
  claim match result {
    :filled(number, pixels, pass) => can_fill(@planes[number], @plan.step_of(place))
      and pixels == @planes[number].pixels
      and pass == @planes[number].pass
    :hole(_) => every plane in @planes { not can_fill(plane, @plan.step_of(place)) }
  }

  claim if result is :filled(number, _, _) { not @rejected.has(number) }
  claim if is_emptied(@plan.step_of(place), @planes) { result == :hole(:rejected) }

  claim if result is :filled(number, _, pass) {
    is_preferred(number, pass, place, @planes.size, @plan, @planes, @keep)
  }

  // A stack that some pass has whole is never spliced. Each of its depths comes from the last such
  // pass, or the first, unless all of that depth's takes are rejected.
  claim every other: Pass {
    if place.depth < @plan.depths and has_whole(other, place.stack(), @plan, @planes) {
      match result {
        :filled(_, _, pass) => has_whole(pass, place.stack(), @plan, @planes)
          and if @keep == :first { pass <= other } else { other <= pass }
        :hole(_) => is_emptied(@plan.step_of(place), @planes)
      }
    }
  }

  step = @plan.step_of(place) else return :hole(:not_due)
  if @emptied.has(step) { return :hole(:rejected) }
  number = @chosen.get(step) else return :hole(@reasons.at(step))
  :filled(number, @planes[number].pixels, @planes[number].pass)
}

spec fn are_spliced(one: Cell, other: Cell) -> Bool {
  one is :filled(_, _, pass) and other is :filled(_, _, other_pass) and pass != other_pass
}

// Rejecting planes at other places never makes two cells of a stack come from different passes.
pub proof fn rejections_elsewhere_splice_nothing(
  loops: Plan,
  events: [Event],
  planes: [Plane],
  keep: Keep,
  rejected: Picks,
  one: Place,
  other: Place,
) {
  require labels.are_passes_in_order(planes) and rejected.are_below(planes.size)
  require one.stack() == other.stack()
  require every number, plane in planes {
    if is_take(plane, loops.step_of(one)) or is_take(plane, loops.step_of(other)) {
      not rejected.has(number)
    }
  }

  spec plain = Inventory(loops, events, planes, keep)
  spec judged = Inventory(loops, events, planes, keep, rejected)
  claim if are_spliced(judged.cell(one), judged.cell(other)) {
    are_spliced(plain.cell(one), plain.cell(other))
  }
}

// The places of all the filled cells, in no particular order.
pub fn Inventory.filled_places(self) -> List<Place> {
  @chosen.map((step, _) => @plan.place_of(step))
}

// The rounds that have at least one filled cell, in order.
pub fn Inventory.rounds_with_planes(self) -> List<Index> {
  var rounds = Set<Index>()
  for step, _ in @chosen { rounds.add(@plan.place_of(step).time) }
  rounds.keys().sorted()
}
