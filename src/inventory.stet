// Tells what stands for each place: a plane, or a hole and its reason.
part inventory_proof

import ./choice { Choice, Keep, are_preferred, choose, is_complete, is_preferred, is_sound }
import ./events { Event, Pixels }
import ./holes { Hole, Reasons }
import ./labels { Pass, Plane }
import ./picks { Picks }
import ./plan { Index, Place, Plan, Step }
import ./stacks { can_fill, has_whole, is_emptied, is_take }

// A plane's number counts the planes before it in the file.
pub type Cell = filled(number: Size, pixels: Pixels, pass: Pass) | hole(Hole)

pub type Inventory {
  pub readonly plan: Plan,
  pub readonly planes: List<Plane>,
  pub readonly keep: Keep,
  pub readonly rejected: Picks,
  chosen: Choice,
  usual: ProofOnly<Choice>,  // what would be chosen without the rejections, if there are any
  emptied: Set<Step>,
  reasons: Reasons,
}
  claim is_sound(@chosen, @planes) and is_complete(@chosen, @planes)
  claim are_preferred(@chosen, @planes.size, @plan, @planes, @keep, @usual)
  claim every number, plane in @planes { plane.is_rejected == @rejected.has(number) }
  claim every step: Step { @emptied.has(step) == is_emptied(step, @planes) }
  claim labels.are_passes_in_order(@planes)
  claim if has_rejections(@planes) {
    is_sound(@usual, unrejected(@planes))
      and is_complete(@usual, unrejected(@planes))
      and are_preferred(@usual, @planes.size, @plan, unrejected(@planes), @keep, Map())
  } else {
    identical(@usual, Map())
  }

spec fn has_rejections(planes: [Plane]) -> Bool {
  any plane in planes { plane.is_rejected }
}

spec fn unrejected(planes: [Plane]) -> [Plane] {
  planes.map(plane => Plane { ..plane, is_rejected: false })
}

pub fn Inventory.new(
  loops: Plan,
  events: [Event],
  planes: [Plane],
  keep: Keep,
  rejected: Picks = Picks.listed([]),
) -> Inventory {
  require rejected.are_below(planes.size) and planes.all(plane => not plane.is_rejected)
  proved require labels.are_passes_in_order(planes)
  claim result.plan == loops and result.keep == keep and result.rejected == rejected
  claim result.planes.size == planes.size
  claim every number, plane in planes {
    result.planes[number] == Plane { ..plane, is_rejected: rejected.has(number) }
  }

  claim unrejected(result.planes) == planes

  flags = rejected.flags(planes.size)
  judged = List.filled_by(planes.size, at => Plane { ..planes[at], is_rejected: flags[at] })
  usual = if flags.has(true) { choose(loops, planes, keep, Map()) } else { Map() }
  chosen = choose(loops, judged, keep, usual)
  emptied = stacks.emptied_steps(judged)
  reasons = Reasons(events, loops.total_steps())
  Inventory {
    plan: loops,
    planes: judged,
    keep,
    rejected,
    chosen,
    usual: proof_only(usual),
    emptied,
    reasons,
  }
}

pub fn Inventory.cell(self, place: Place) -> Cell {
  claim match result {
    :filled(number, pixels, pass) => can_fill(@planes[number], @plan.step_of(place))
      and pixels == @planes[number].pixels
      and pass == @planes[number].pass
    :hole(_) => every plane in @planes { not can_fill(plane, @plan.step_of(place)) }
  }

  claim if result is :filled(number, _, _) { not @rejected.has(number) }
  claim if is_emptied(@plan.step_of(place), @planes) { result == :hole(:rejected) }

  claim if result is :filled(number, _, _) {
    is_preferred(number, place, @planes.size, @plan, @planes, @keep, @usual)
  }

  // A stack that some pass has whole is never spliced. Each of its depths comes from the last such
  // pass, or the first, unless all of that depth's takes are rejected.
  claim every other: Pass {
    if place.depth < @plan.depths and has_whole(other, place.stack(), @plan, @planes) {
      match result {
        :filled(_, _, pass) => has_whole(pass, place.stack(), @plan, @planes)
          and if @keep == :first { pass <= other } else { other <= pass }
        :hole(_) => is_emptied(@plan.step_of(place), @planes)
      }
    }
  }

  step = @plan.step_of(place) else return :hole(:not_due)
  if @emptied.has(step) { return :hole(:rejected) }
  number = @chosen.get(step) else return :hole(@reasons.at(step))
  :filled(number, @planes[number].pixels, @planes[number].pass)
}

// The places of all the filled cells, in no particular order.
pub fn Inventory.filled_places(self) -> List<Place> {
  @chosen.map((step, _) => @plan.place_of(step))
}

// The rounds that have at least one filled cell, in order.
pub fn Inventory.rounds_with_planes(self) -> List<Index> {
  var rounds = Set<Index>()
  for step, _ in @chosen { rounds.add(@plan.place_of(step).time) }
  rounds.keys().sorted()
}
