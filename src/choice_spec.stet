// What a right choice is. It repeats the code on purpose, so that one slip can't change both.
part of choice

pub spec fn is_sound(chosen: Choice, planes: [Plane]) -> Bool {
  every step, number in chosen { number < planes.size and can_fill(planes[number], step) }
}

pub spec fn is_complete(chosen: Choice, planes: [Plane]) -> Bool {
  every plane in planes {
    if plane.label is :placed(step) and can_fill(plane, step) { chosen.has(step) }
  }
}

spec fn rank_at(number: Size, place: Place, loops: Plan, planes: [Plane], usual: Choice) -> Int {
  if planes.get(number) is some(plane) and has_whole(plane.pass, place.stack(), loops, planes) {
    2
  } else if loops.step_of(place) is some(step) and usual.get(step) == number {
    1
  } else {
    0
  }
}

// Whether no plane before `end` would fill the place better than this one. The best takes are those
// whose pass has the stack whole, and then comes the usual one. Of two that are alike in that,
// `keep` decides.
pub spec fn is_preferred(
  number: Size,
  place: Place,
  end: Int,
  loops: Plan,
  planes: [Plane],
  keep: Keep,
  usual: Choice,
) -> Bool {
  every other, plane in planes {
    if other < end and can_fill(plane, loops.step_of(place)) {
      own_rank = rank_at(number, place, loops, planes, usual)
      other_rank = rank_at(other, place, loops, planes, usual)
      if own_rank != other_rank {
        own_rank > other_rank
      } else if keep == :first {
        number <= other
      } else {
        other <= number
      }
    }
  }
}

pub spec fn are_preferred(
  chosen: Choice,
  end: Int,
  loops: Plan,
  planes: [Plane],
  keep: Keep,
  usual: Choice,
) -> Bool {
  every place: Place {
    if loops.step_of(place) is some(step) and chosen.get(step) is some(number) {
      is_preferred(number, place, end, loops, planes, keep, usual)
    }
  }
}
