// What a right choice is. It repeats the code on purpose, so that one slip can't change both.
//
// An `end` limits a rule to the planes before it, which is how far a loop has got.
part of choice

pub spec fn is_right(
  chosen: Choice,
  loops: Plan,
  planes: [Plane],
  rejected: Rejections,
  keep: Keep,
  usual: Choice?,
) -> Bool {
  is_sound(chosen, planes.size, planes, rejected)
    and is_complete(chosen, planes.size, planes, rejected)
    and are_preferred(chosen, planes.size, loops, planes, rejected, keep, usual)
}

// Whether each chosen plane can fill its step.
spec fn is_sound(chosen: Choice, end: Int, planes: [Plane], rejected: Rejections) -> Bool {
  every step, number in chosen { number < end and can_fill(number, step, planes, rejected) }
}

// Whether each step that can be filled is.
spec fn is_complete(chosen: Choice, end: Int, planes: [Plane], rejected: Rejections) -> Bool {
  every number, plane in planes {
    if number < end and plane.label is :placed(step) and can_fill(number, step, planes, rejected) {
      chosen.has(step)
    }
  }
}

spec fn are_preferred(
  chosen: Choice,
  end: Int,
  loops: Plan,
  planes: [Plane],
  rejected: Rejections,
  keep: Keep,
  usual: Choice?,
) -> Bool {
  every place: Place {
    if loops.step_of(place) is some(step) and chosen.get(step) is some(number) {
      is_preferred(number, place, end, loops, planes, rejected, keep, usual)
    }
  }
}

// Whether no other plane would fill the place better than this one. The best takes are those whose
// pass has the stack whole, and then comes the usual one. Of two that are alike in that, `keep`
// decides.
pub spec fn is_preferred(
  number: Size,
  place: Place,
  end: Int,
  loops: Plan,
  planes: [Plane],
  rejected: Rejections,
  keep: Keep,
  usual: Choice?,
) -> Bool {
  every other in 0..planes.size {
    if other < end and can_fill(other, loops.step_of(place), planes, rejected) {
      own_rank = rank_at(number, place, loops, planes, rejected, usual)
      other_rank = rank_at(other, place, loops, planes, rejected, usual)
      if own_rank != other_rank {
        own_rank > other_rank
      } else if keep == :first {
        number <= other
      } else {
        other <= number
      }
    }
  }
}

spec fn rank_at(
  number: Size,
  place: Place,
  loops: Plan,
  planes: [Plane],
  rejected: Rejections,
  usual: Choice?,
) -> Int {
  if planes.get(number) is some(plane)
      and has_whole(plane.pass, place.stack(), loops, planes, rejected) {
    2
  } else if loops.step_of(place) is some(step) and usual?.get(step) == number {
    1
  } else {
    0
  }
}

proof fn one_stack_for_each_step(loops: Plan, step: Step) {
  require step < loops.total_steps()
  claim every place: Place {
    if loops.step_of(place) == step { place.stack() == loops.place_of(step).stack() }
  } by {
    plan.steps_follow_loops(loops, place, loops.place_of(step))
  }
}

// With nothing rejected there's no need to choose again, since the usual planes are already right.
pub proof fn usual_planes_stand(
  loops: Plan,
  planes: [Plane],
  rejected: Rejections,
  keep: Keep,
  usual: Choice,
) {
  require rejected.is_empty()
    and is_right(usual, loops, planes, Rejections.empty(), keep, usual: none)
  claim is_right(usual, loops, planes, rejected, keep, usual)

  prove is_right(usual, loops, planes, rejected, keep, usual: none)
}
