// Tells which passes have a stack whole.
import ./labels { Pass, Plane }
import ./plan { Plan, Stack, Step }

pub spec fn is_take(plane: Plane, step: Step?) -> Bool {
  plane.pixels.is_intact and plane.label is :placed(at) and step == at
}

pub spec fn can_fill(plane: Plane, step: Step?) -> Bool {
  is_take(plane, step) and not plane.is_rejected
}

// Whether the step has takes, and all of them are rejected.
pub spec fn is_emptied(step: Step?, planes: [Plane]) -> Bool {
  (any plane in planes { is_take(plane, step) })
    and every plane in planes { not can_fill(plane, step) }
}

// A rejected plane only counts as missing from its pass if another take can fill its place.
// Otherwise splicing the stack would gain nothing.
spec fn covers(pass: Pass, step: Step?, planes: [Plane]) -> Bool {
  any plane in planes {
    plane.pass == pass
      and is_take(plane, step)
      and (not plane.is_rejected or is_emptied(step, planes))
  }
}

// Whether a pass covers each of the header's depths.
pub spec fn has_whole(pass: Pass, stack: Stack, loops: Plan, planes: [Plane]) -> Bool {
  every depth in 0..loops.depths { covers(pass, loops.step_of(stack.at(depth)), planes) }
}

// The steps that would be filled, but for the rejections.
pub fn emptied_steps(planes: [Plane]) -> Set<Step> {
  claim every step: Step { result.has(step) == is_emptied(step, planes) }

  var steps = Set<Step>()
  for at, plane in planes {
    invariant every step: Step {
      steps.has(step) == any seen in planes[..at] { is_take(seen, step) and seen.is_rejected }
    }

    if plane.is_rejected and plane.usable_step() is some(step) { steps.add(step) }
  }

  for at, plane in planes {
    invariant every step: Step {
      steps.has(step)
        == ((any other in planes { is_take(other, step) and other.is_rejected })
          and every seen in planes[..at] { not can_fill(seen, step) })
    }

    if not plane.is_rejected and plane.usable_step() is some(step) { steps.swap_remove(step) }
  }

  steps
}

// The steps that each pass covers.
pub type Coverage {
  pub readonly plan: Plan,
  pub readonly planes: [Plane],
  taken: Set<(Pass, Step)>,
  // Each retaken depth asks about its stack, and a deep one shouldn't be gone through each time.
  answers: Map<(Pass, Stack), Bool> = Map(),
}
  claim every pass: Pass, step: Step { @taken.has((pass, step)) == covers(pass, step, @planes) }
  claim every key, answer in @answers { answer == has_whole(key.0, key.1, @plan, @planes) }

pub fn Coverage.new(loops: Plan, planes: [Plane]) -> Coverage {
  claim result.plan == loops and result.planes == planes

  emptied = emptied_steps(planes)
  var taken = Set<(Pass, Step)>()
  for at, plane in planes {
    invariant every pass: Pass, step: Step {
      taken.has((pass, step)) == any seen in planes[..at] {
        seen.pass == pass and is_take(seen, step) and (not seen.is_rejected or emptied.has(step))
      }
    }

    step = plane.usable_step() else continue
    if not plane.is_rejected or emptied.has(step) { taken.add((plane.pass, step)) }
  }

  Coverage { plan: loops, planes, taken }
}

pub fn Coverage.is_whole(edit self, pass: Pass, stack: Stack) -> Bool {
  claim result == has_whole(pass, stack, @plan, @planes)
  claim @plan == old @plan and @planes == old @planes

  if @answers.get((pass, stack)) is some(known) { return known }
  answer = @has_every_depth(pass, stack)
  @answers[(pass, stack)] = answer
  answer
}

fn Coverage.has_every_depth(self, pass: Pass, stack: Stack) -> Bool {
  claim result == has_whole(pass, stack, @plan, @planes)

  for depth in 0..@plan.depths {
    step = @plan.step_of(stack.at(depth)) else return false
    if not @taken.has((pass, step)) { return false }
  }

  true
}
