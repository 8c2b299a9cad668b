// Tells which passes have a stack whole.
import ./labels { Pass, Plane }
import ./plan { Plan, Stack, Step }
import ./rejections { Rejections }

pub spec fn is_take(plane: Plane, step: Step?) -> Bool {
  plane.pixels.is_intact and plane.label is :placed(at) and step == at
}

pub spec fn can_fill(number: Size, step: Step?, planes: [Plane], rejected: Rejections) -> Bool {
  number < planes.size and is_take(planes[number], step) and not rejected.has(number)
}

// Whether the step has takes, and all of them are rejected.
pub spec fn is_emptied(step: Step?, planes: [Plane], rejected: Rejections) -> Bool {
  (any plane in planes { is_take(plane, step) })
    and every number in 0..planes.size { not can_fill(number, step, planes, rejected) }
}

// A rejected plane only counts as missing from its pass if another take can fill its place.
// Otherwise splicing the stack would gain nothing.
spec fn covers(pass: Pass, step: Step?, planes: [Plane], rejected: Rejections) -> Bool {
  any number, plane in planes {
    plane.pass == pass
      and is_take(plane, step)
      and (not rejected.has(number) or is_emptied(step, planes, rejected))
  }
}

// Whether a pass covers each of the header's depths.
pub spec fn has_whole(
  pass: Pass,
  stack: Stack,
  loops: Plan,
  planes: [Plane],
  rejected: Rejections,
) -> Bool {
  every depth in 0..loops.depths {
    covers(pass, loops.step_of(stack.at(depth)), planes, rejected)
  }
}

// The steps that would be filled, but for the rejections.
pub fn emptied_steps(planes: [Plane], rejected: Rejections) -> Set<Step> {
  claim every step: Step { result.has(step) == is_emptied(step, planes, rejected) }

  var steps = Set<Step>()
  for number, plane in planes {
    invariant every step: Step {
      steps.has(step)
        == any seen in 0..number { is_take(planes[seen], step) and rejected.has(seen) }
    }

    if rejected.has(number) and plane.usable_step() is some(step) { steps.add(step) }
  }

  for number, plane in planes {
    invariant every step: Step {
      steps.has(step)
        == ((any other in 0..planes.size { is_take(planes[other], step) and rejected.has(other) })
          and every seen in 0..number { not can_fill(seen, step, planes, rejected) })
    }

    if not rejected.has(number) and plane.usable_step() is some(step) { steps.swap_remove(step) }
  }

  steps
}

// The steps that each pass covers.
pub type Coverage {
  pub readonly plan: Plan,
  pub readonly planes: [Plane],
  pub readonly rejected: read Rejections,
  taken: Set<(Pass, Step)>,
  // Each retaken depth asks about its stack, and a deep one shouldn't be gone through each time.
  answers: Map<(Pass, Stack), Bool> = Map(),
}
  claim every pass: Pass, step: Step {
    @taken.has((pass, step)) == covers(pass, step, @planes, @rejected)
  }

  claim every key, answer in @answers {
    answer == has_whole(key.0, key.1, @plan, @planes, @rejected)
  }

pub fn Coverage.new(
  loops: Plan,
  planes: [Plane],
  rejected: Rejections,
  emptied: Set<Step>,
) -> Coverage {
  proved require every step: Step { emptied.has(step) == is_emptied(step, planes, rejected) }
  claim result.plan == loops and result.planes == planes and result.rejected == rejected

  var taken = Set<(Pass, Step)>()
  for number, plane in planes {
    invariant every pass: Pass, step: Step {
      taken.has((pass, step)) == any seen in 0..number {
        planes[seen].pass == pass
          and is_take(planes[seen], step)
          and (not rejected.has(seen) or emptied.has(step))
      }
    }

    step = plane.usable_step() else continue
    if not rejected.has(number) or emptied.has(step) { taken.add((plane.pass, step)) }
  }

  Coverage { plan: loops, planes, rejected, taken }
}

pub fn Coverage.is_whole(edit self, pass: Pass, stack: Stack) -> Bool {
  claim result == has_whole(pass, stack, @plan, @planes, @rejected)
  claim @plan == old @plan and @planes == old @planes and @rejected == old @rejected

  if @answers.get((pass, stack)) is some(known) { return known }
  answer = @has_every_depth(pass, stack)
  @answers[(pass, stack)] = answer
  answer
}

fn Coverage.has_every_depth(self, pass: Pass, stack: Stack) -> Bool {
  claim result == has_whole(pass, stack, @plan, @planes, @rejected)

  for depth in 0..@plan.depths {
    step = @plan.step_of(stack.at(depth)) else return false
    if not @taken.has((pass, step)) { return false }
  }

  true
}
