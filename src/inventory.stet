// Tells what stands for each place: a plane, or a hole and its reason.
part inventory_proof

import ./choice { Choice, Keep, is_preferred, is_right }
import ./events { Event, Pixels }
import ./holes { Hole, Reasons }
import ./labels { Pass, Plane }
import ./plan { Index, Place, Plan, Step }
import ./rejections { Rejections }
import ./stacks { can_fill, has_whole, is_emptied, is_take }

// A plane's number counts the planes before it in the file.
pub type Cell = filled(number: Size, pixels: Pixels, pass: Pass) | hole(Hole)

pub type Inventory {
  pub readonly plan: Plan,
  pub readonly planes: List<Plane>,
  pub readonly keep: Keep,
  pub readonly rejected: Rejections,
  chosen: Choice,
  usual: ProofOnly<Choice>,  // what would be chosen if nothing were rejected
  emptied: Set<Step>,
  reasons: Reasons,
}
  claim is_right(@usual, @plan, @planes, Rejections.empty(), @keep, usual: none)
  claim is_right(@chosen, @plan, @planes, @rejected, @keep, @usual)
  claim if @rejected.is_empty() { identical(@chosen, @usual) }
  claim every step: Step { @emptied.has(step) == is_emptied(step, @planes, @rejected) }
  claim labels.are_passes_in_order(@planes)

pub fn Inventory.new(
  loops: Plan,
  events: [Event],
  take planes: List<Plane>,
  keep: Keep,
  take rejected: Rejections = Rejections.empty(),
) -> Inventory {
  proved require labels.are_passes_in_order(planes)
  claim result.plan == loops and result.planes == planes
  claim result.keep == keep and result.rejected == rejected

  emptied = stacks.emptied_steps(planes, rejected)
  var chosen = choice.usual_planes(loops, planes, keep)
  spec usual = chosen
  if rejected.is_empty() {
    proof choice.usual_planes_stand(loops, planes, rejected, keep, usual)
  } else {
    chosen = choice.choose(loops, planes, rejected, emptied, keep, usual: chosen)
  }

  reasons = Reasons(events, loops.total_steps())
  Inventory {
    plan: loops,
    planes,
    keep,
    rejected,
    chosen,
    usual: proof_only(usual),
    emptied,
    reasons,
  }
}

pub fn Inventory.cell(self, place: Place) -> Cell {
  claim match result {
    :filled(number, pixels, pass) => can_fill(number, @plan.step_of(place), @planes, @rejected)
      and pixels == @planes[number].pixels
      and pass == @planes[number].pass
    :hole(_) => every number in 0..@planes.size {
      not can_fill(number, @plan.step_of(place), @planes, @rejected)
    }
  }

  claim if result is :filled(number, _, _) { not @rejected.has(number) }
  claim if is_emptied(@plan.step_of(place), @planes, @rejected) { result == :hole(:rejected) }

  claim if result is :filled(number, _, _) {
    is_preferred(number, place, @planes.size, @plan, @planes, @rejected, @keep, @usual)
  }

  // A stack that some pass has whole is never spliced. Each of its depths comes from the last such
  // pass, or the first, unless all of that depth's takes are rejected.
  claim every other: Pass {
    if place.depth < @plan.depths and has_whole(other, place.stack(), @plan, @planes, @rejected) {
      match result {
        :filled(_, _, pass) => has_whole(pass, place.stack(), @plan, @planes, @rejected)
          and if @keep == :first { pass <= other } else { other <= pass }
        :hole(_) => is_emptied(@plan.step_of(place), @planes, @rejected)
      }
    }
  }

  step = @plan.step_of(place) else return :hole(:not_due)
  if @emptied.has(step) { return :hole(:rejected) }
  number = @chosen.get(step) else return :hole(@reasons.at(step))
  :filled(number, @planes[number].pixels, @planes[number].pass)
}

// The places of all the filled cells, in no particular order.
pub fn Inventory.filled_places(self) -> List<Place> {
  @chosen.map((step, _) => @plan.place_of(step))
}

// The rounds that have at least one filled cell, in order.
pub fn Inventory.rounds_with_planes(self) -> List<Index> {
  var rounds = Set<Index>()
  for step, _ in @chosen { rounds.add(@plan.place_of(step).time) }
  rounds.keys().sorted()
}
