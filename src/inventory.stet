// Chooses the plane that stands for each place.
import ./events { Event, Pixels }
import ./holes { Hole, Reasons }
import ./labels { Pass, Plane }
import ./picks { Picks }
import ./plan { Index, Place, Plan, Step }
import ./stacks { Coverage, can_fill, has_whole, is_emptied, is_take }

// Which take to use if a stack, or else a place, was taken more than once.
pub type Keep = first | last

// A plane's number counts the planes before it in the file.
pub type Cell = filled(number: Size, pixels: Pixels, pass: Pass) | hole(Hole)

// The number of the plane that fills each step.
type Choice = Map<Step, Size>

pub type Inventory {
  pub readonly plan: Plan,
  pub readonly planes: List<Plane>,
  pub readonly keep: Keep,
  pub readonly rejected: Picks,
  chosen: Choice,
  usual: ProofOnly<Choice>,  // what would be chosen without the rejections, if there are any
  emptied: Set<Step>,
  reasons: Reasons,
}
  claim is_sound(@chosen, @planes) and is_complete(@chosen, @planes)
  claim are_preferred(@chosen, @planes.size, @plan, @planes, @keep, @usual)
  claim every number, plane in @planes { plane.is_rejected == @rejected.has(number) }
  claim every step: Step { @emptied.has(step) == is_emptied(step, @planes) }
  claim labels.are_passes_in_order(@planes)
  claim if has_rejections(@planes) {
    is_sound(@usual, unrejected(@planes))
      and is_complete(@usual, unrejected(@planes))
      and are_preferred(@usual, @planes.size, @plan, unrejected(@planes), @keep, Map())
  } else {
    identical(@usual, Map())
  }

spec fn has_rejections(planes: [Plane]) -> Bool {
  any plane in planes { plane.is_rejected }
}

spec fn unrejected(planes: [Plane]) -> [Plane] {
  planes.map(plane => Plane { ..plane, is_rejected: false })
}

spec fn is_sound(chosen: Choice, planes: [Plane]) -> Bool {
  every step, number in chosen { number < planes.size and can_fill(planes[number], step) }
}

spec fn is_complete(chosen: Choice, planes: [Plane]) -> Bool {
  every plane in planes {
    if plane.label is :placed(step) and can_fill(plane, step) { chosen.has(step) }
  }
}

spec fn rank_at(number: Size, place: Place, loops: Plan, planes: [Plane], usual: Choice) -> Int {
  if planes.get(number) is some(plane) and has_whole(plane.pass, place.stack(), loops, planes) {
    2
  } else if loops.step_of(place) is some(step) and usual.get(step) == number {
    1
  } else {
    0
  }
}

// Whether no plane before `end` would fill the place better than this one. The best takes are those
// whose pass has the stack whole, and then comes the usual one. Of two that are alike in that,
// `keep` decides.
spec fn is_preferred(
  number: Size,
  place: Place,
  end: Int,
  loops: Plan,
  planes: [Plane],
  keep: Keep,
  usual: Choice,
) -> Bool {
  every other, plane in planes {
    if other < end and can_fill(plane, loops.step_of(place)) {
      own_rank = rank_at(number, place, loops, planes, usual)
      other_rank = rank_at(other, place, loops, planes, usual)
      if own_rank != other_rank {
        own_rank > other_rank
      } else if keep == :first {
        number <= other
      } else {
        other <= number
      }
    }
  }
}

spec fn are_preferred(
  chosen: Choice,
  end: Int,
  loops: Plan,
  planes: [Plane],
  keep: Keep,
  usual: Choice,
) -> Bool {
  every place: Place {
    if loops.step_of(place) is some(step) and chosen.get(step) is some(number) {
      is_preferred(number, place, end, loops, planes, keep, usual)
    }
  }
}

pub fn Inventory.new(
  loops: Plan,
  events: [Event],
  planes: [Plane],
  keep: Keep,
  rejected: Picks = Picks.listed([]),
) -> Inventory {
  require rejected.are_below(planes.size) and planes.all(plane => not plane.is_rejected)
  proved require labels.are_passes_in_order(planes)
  claim result.plan == loops and result.keep == keep and result.rejected == rejected
  claim result.planes.size == planes.size
  claim every number, plane in planes {
    result.planes[number] == Plane { ..plane, is_rejected: rejected.has(number) }
  }

  claim unrejected(result.planes) == planes

  flags = rejected.flags(planes.size)
  judged = List.filled_by(planes.size, at => Plane { ..planes[at], is_rejected: flags[at] })
  usual = if flags.has(true) { choose(loops, planes, keep, Map()) } else { Map() }
  chosen = choose(loops, judged, keep, usual)
  emptied = stacks.emptied_steps(judged)
  reasons = Reasons(events, loops.total_steps())
  Inventory {
    plan: loops,
    planes: judged,
    keep,
    rejected,
    chosen,
    usual: proof_only(usual),
    emptied,
    reasons,
  }
}

// If no pass has a stack whole, each of its places keeps its `usual` plane, unless that's rejected.
fn choose(loops: Plan, planes: [Plane], keep: Keep, usual: Choice) -> Choice {
  claim is_sound(result, planes) and is_complete(result, planes)
  claim are_preferred(result, planes.size, loops, planes, keep, usual)

  var chosen = Map<Step, Size>(), coverage = Coverage(loops, planes)
  for number, plane in planes {
    invariant is_sound(chosen, planes[..number]) and is_complete(chosen, planes[..number])
    invariant are_preferred(chosen, number, loops, planes, keep, usual)

    step = plane.usable_step() else continue
    if plane.is_rejected { continue }

    // Finding a step's place is slow, so it's only done for one that was taken again.
    if chosen.get(step) is some(earlier) {
      stack = loops.place_of(step).stack()
      prove every place: Place {
        if loops.step_of(place) == step { place.stack() == stack }
      } by {
        plan.steps_follow_loops(loops, place, loops.place_of(step))
      }

      to_beat = rank(coverage.is_whole(planes[earlier].pass, stack), usual.get(step) == earlier)
      own_rank = rank(coverage.is_whole(plane.pass, stack), usual.get(step) == number)
      if own_rank < to_beat or (own_rank == to_beat and keep == :first) { continue }
    }

    chosen[step] = number
  }

  chosen
}

// Of a place's takes, one with the highest rank fills it.
table rank(is_from_whole_pass: Bool, is_usual: Bool) -> Int {
  true  | _     => 2
  false | true  => 1
  false | false => 0
}

pub fn Inventory.cell(self, place: Place) -> Cell {
  claim match result {
    :filled(number, pixels, pass) => can_fill(@planes[number], @plan.step_of(place))
      and pixels == @planes[number].pixels
      and pass == @planes[number].pass
    :hole(_) => every plane in @planes { not can_fill(plane, @plan.step_of(place)) }
  }

  claim if result is :filled(number, _, _) { not @rejected.has(number) }
  claim if is_emptied(@plan.step_of(place), @planes) { result == :hole(:rejected) }

  claim if result is :filled(number, _, _) {
    is_preferred(number, place, @planes.size, @plan, @planes, @keep, @usual)
  }

  // A stack that some pass has whole is never spliced. Each of its depths comes from the last such
  // pass, or the first, unless all of that depth's takes are rejected.
  claim every other: Pass {
    if place.depth < @plan.depths and has_whole(other, place.stack(), @plan, @planes) {
      match result {
        :filled(_, _, pass) => has_whole(pass, place.stack(), @plan, @planes)
          and if @keep == :first { pass <= other } else { other <= pass }
        :hole(_) => is_emptied(@plan.step_of(place), @planes)
      }
    }
  }

  step = @plan.step_of(place) else return :hole(:not_due)
  if @emptied.has(step) { return :hole(:rejected) }
  number = @chosen.get(step) else return :hole(@reasons.at(step))
  :filled(number, @planes[number].pixels, @planes[number].pass)
}

// The places of all the filled cells, in no particular order.
pub fn Inventory.filled_places(self) -> List<Place> {
  @chosen.map((step, _) => @plan.place_of(step))
}

// The rounds that have at least one filled cell, in order.
pub fn Inventory.rounds_with_planes(self) -> List<Index> {
  var rounds = Set<Index>()
  for step, _ in @chosen { rounds.add(@plan.place_of(step).time) }
  rounds.keys().sorted()
}

// ## What rejections change

// Whether this is the other's file and `keep`, with nothing rejected.
spec fn Inventory.is_plain(self, judged: Inventory) -> Bool {
  @plan == judged.plan and @keep == judged.keep and @planes == unrejected(judged.planes)
}

// If no pass has a stack whole, each of its cells keeps the plane that it has without the
// rejections. If that's rejected, or none is, it has the last that can fill it, or the first.
pub proof fn only_rejected_planes_give_way(plain: Inventory, judged: Inventory, place: Place) {
  require plain.is_plain(judged)
  require every pass: Pass {
    not has_whole(pass, place.stack(), judged.plan, judged.planes)
  }

  claim if plain.cell(place) is :filled(usual, _, _) and not judged.rejected.has(usual) {
    judged.cell(place) == plain.cell(place)
  }

  claim if plain.cell(place) is :filled(usual, _, _)
      and (judged.rejected.has(usual) or not has_rejections(judged.planes))
      and judged.cell(place) is :filled(number, _, _) {
    every other, plane in judged.planes {
      if can_fill(plane, judged.plan.step_of(place)) {
        if judged.keep == :first { number <= other } else { other <= number }
      }
    }
  }
}

spec fn are_spliced(one: Cell, other: Cell) -> Bool {
  one is :filled(_, _, pass) and other is :filled(_, _, other_pass) and pass != other_pass
}

// Rejecting planes at other places never makes two cells of a stack come from different passes.
pub proof fn rejections_elsewhere_splice_nothing(
  plain: Inventory,
  judged: Inventory,
  one: Place,
  other: Place,
) {
  require plain.is_plain(judged) and one.stack() == other.stack()
  require every plane in judged.planes {
    if is_take(plane, judged.plan.step_of(one)) or is_take(plane, judged.plan.step_of(other)) {
      not plane.is_rejected
    }
  }

  claim if are_spliced(judged.cell(one), judged.cell(other)) {
    are_spliced(plain.cell(one), plain.cell(other))
  }

  if every pass: Pass { not has_whole(pass, one.stack(), judged.plan, judged.planes) } {
    only_rejected_planes_give_way(plain, judged, one)
    only_rejected_planes_give_way(plain, judged, other)
  }
}
