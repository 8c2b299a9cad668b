// Chooses the plane that fills each place.
part choice_spec

import ./labels { Plane }
import ./plan { Place, Plan, Step }
import ./stacks { Coverage, can_fill, has_whole }

// Which take to use if a stack, or else a place, was taken more than once.
pub type Keep = first | last

// The number of the plane that fills each step.
pub type Choice = Map<Step, Size>

// If no pass has a stack whole, each of its places keeps its `usual` plane, unless that's rejected.
pub fn choose(loops: Plan, planes: [Plane], keep: Keep, usual: Choice) -> Choice {
  claim is_sound(result, planes) and is_complete(result, planes)
  claim are_preferred(result, planes.size, loops, planes, keep, usual)

  var chosen = Map<Step, Size>(), coverage = Coverage(loops, planes)
  for number, plane in planes {
    invariant is_sound(chosen, planes[..number]) and is_complete(chosen, planes[..number])
    invariant are_preferred(chosen, number, loops, planes, keep, usual)

    step = plane.usable_step() else continue
    if plane.is_rejected { continue }

    // Finding a step's place is slow, so it's only done for one that was taken again.
    if chosen.get(step) is some(earlier) {
      stack = loops.place_of(step).stack()
      prove every place: Place {
        if loops.step_of(place) == step { place.stack() == stack }
      } by {
        plan.steps_follow_loops(loops, place, loops.place_of(step))
      }

      to_beat = rank(coverage.is_whole(planes[earlier].pass, stack), usual.get(step) == earlier)
      own_rank = rank(coverage.is_whole(plane.pass, stack), usual.get(step) == number)
      if own_rank < to_beat or (own_rank == to_beat and keep == :first) { continue }
    }

    chosen[step] = number
  }

  chosen
}

// Of a place's takes, one with the highest rank fills it.
table rank(is_from_whole_pass: Bool, is_usual: Bool) -> Int {
  true  | _     => 2
  false | true  => 1
  false | false => 0
}
