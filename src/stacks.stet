// Tells which passes have a stack whole.
import ./labels { Pass, Plane }
import ./plan { Plan, Stack, Step }

pub spec fn can_fill(plane: Plane, step: Step?) -> Bool {
  plane.pixels.is_intact and plane.label is :placed(at) and step == at
}

// Whether a pass has an intact plane for each of the header's depths.
pub spec fn has_whole(pass: Pass, stack: Stack, loops: Plan, planes: [Plane]) -> Bool {
  every depth in 0..loops.depths {
    any plane in planes {
      plane.pass == pass and can_fill(plane, loops.step_of(stack.at(depth)))
    }
  }
}

// The steps at which each pass has an intact plane.
pub type Coverage {
  pub readonly plan: Plan,
  pub readonly planes: [Plane],
  taken: Set<(Pass, Step)>,
  // Each retaken depth asks about its stack, and a deep one shouldn't be gone through each time.
  answers: Map<(Pass, Stack), Bool> = Map(),
}
  claim every pass: Pass, step: Step {
    @taken.has((pass, step))
      == any plane in @planes { plane.pass == pass and can_fill(plane, step) }
  }
  claim every key, answer in @answers { answer == has_whole(key.0, key.1, @plan, @planes) }

pub fn Coverage.new(loops: Plan, planes: [Plane]) -> Coverage {
  claim result.plan == loops and result.planes == planes

  var taken = Set<(Pass, Step)>()
  for plane in planes {
    if plane.pixels.is_intact and plane.label is :placed(step) { taken.add((plane.pass, step)) }
  }

  Coverage { plan: loops, planes, taken }
}

pub fn Coverage.is_whole(edit self, pass: Pass, stack: Stack) -> Bool {
  claim result == has_whole(pass, stack, @plan, @planes)
  claim @plan == old @plan and @planes == old @planes

  if @answers.get((pass, stack)) is some(known) { return known }
  answer = @has_every_depth(pass, stack)
  @answers[(pass, stack)] = answer
  answer
}

fn Coverage.has_every_depth(self, pass: Pass, stack: Stack) -> Bool {
  claim result == has_whole(pass, stack, @plan, @planes)

  for depth in 0..@plan.depths {
    step = @plan.step_of(stack.at(depth)) else return false
    if not @taken.has((pass, step)) { return false }
  }

  true
}
