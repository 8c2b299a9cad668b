// Chooses the plane that fills each place.
//
// A place's *usual* plane is the one that it gets if nothing is rejected. It's chosen first, since
// the place keeps it if the rejections leave no pass with the stack whole.
part choice_spec

import ./labels { Plane }
import ./plan { Place, Plan, Step }
import ./rejections { Rejections }
import ./stacks { Coverage, can_fill, has_whole, is_emptied }

// Which take to use if a stack, or else a place, was taken more than once.
pub type Keep = first | last

// The number of the plane that fills each step.
pub type Choice = Map<Step, Size>

pub fn usual_planes(loops: Plan, planes: [Plane], keep: Keep) -> Choice {
  claim is_right(result, loops, planes, Rejections.empty(), keep, usual: none)

  choose(loops, planes, Rejections.empty(), emptied: Set(), keep, usual: none)
}

// `usual` is none only while the usual planes are themselves being chosen.
pub fn choose(
  loops: Plan,
  planes: [Plane],
  rejected: Rejections,
  emptied: Set<Step>,
  keep: Keep,
  usual: read Choice?,
) -> Choice {
  proved require every step: Step { emptied.has(step) == is_emptied(step, planes, rejected) }
  claim is_right(result, loops, planes, rejected, keep, usual)

  var chosen = Choice(), coverage = Coverage(loops, planes, rejected, emptied)
  for number, plane in planes {
    invariant is_sound(chosen, number, planes, rejected)
      and is_complete(chosen, number, planes, rejected)
    invariant are_preferred(chosen, number, loops, planes, rejected, keep, usual)

    step = plane.usable_step() else continue
    if rejected.has(number) { continue }

    // Finding a step's place is slow, so it's only done for one that was taken again.
    if chosen.get(step) is some(earlier) {
      stack = loops.place_of(step).stack()
      proof one_stack_for_each_step(loops, step)

      usual_plane = usual?.get(step)
      to_beat = rank(coverage.is_whole(planes[earlier].pass, stack), usual_plane == earlier)
      own_rank = rank(coverage.is_whole(plane.pass, stack), usual_plane == number)
      if own_rank < to_beat or (own_rank == to_beat and keep == :first) { continue }
    }

    chosen[step] = number
  }

  chosen
}

// Of a place's takes, one with the highest rank fills it.
table rank(is_from_whole_pass: Bool, is_usual: Bool) -> Int {
  true  | _     => 2
  false | true  => 1
  false | false => 0
}
