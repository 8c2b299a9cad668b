// Decides where each plane belongs.
import ./events { Event, Pixels }
import ./plan { Step }
import ./replay { Span, Stretch, explains }

pub type Label =
  | placed(Step)
  | uncertain(Span)  // it could have been taken at any of these steps
  | contradicted     // the records around it don't add up, so it's uncertain too

// Placed planes fall into passes, numbered from 0. Within one, the loops never went back.
pub type Pass = Size

// `event` is the index of the plane's own event. If it isn't placed, `pass` is the one that it
// would have been in.
pub data Plane { event: Size, pixels: Pixels, label: Label, pass: Pass }

pub fn Plane.is_placed(self) -> Bool { @label is :placed(_) }

// Its step, if it's usable: both intact and placed.
pub fn Plane.usable_step(self) -> Step? {
  if @pixels.is_intact and @label is :placed(step) { step } else { none }
}

// Whether a label is right for a plane that was really taken at this step.
spec fn is_true_of(label: Label, step: Int) -> Bool {
  match label {
    :placed(at) => at == step
    :uncertain(span) => span.first <= step <= span.last
    :contradicted => false
  }
}

// Whether these are the first and the last step that a label allows.
spec fn runs_between(label: Label, first: Int, last: Int) -> Bool {
  match label {
    :placed(at) => first == at and last == at
    :uncertain(span) => first == span.first and last == span.last and first < last
    :contradicted => false
  }
}

pub spec fn are_passes_in_order(planes: [Plane]) -> Bool {
  every later in 0..planes.size {
    every earlier in 0..later { planes[earlier].pass <= planes[later].pass }
  }
}

// The planes of a run that has `total` steps, in the file's order.
pub fn label_planes(events: [Event], total: Step) -> List<Plane> {
  // Every plane is listed, once.
  claim result.size == events.count(event => event is :plane(_))
  claim every plane in result { events.get(plane.event) == :plane(plane.pixels) }
  claim every i in 1..result.size { result[i - 1].event < result[i].event }
  claim are_passes_in_order(result)

  // However the run really went, no label is wrong.
  claim every history: List<Step> {
    if explains(history, events, total) {
      every plane in result { is_true_of(plane.label, history[plane.event]) }
    }
  }

  // If the records add up, a plane is only left unplaced if it could have been taken at two steps.
  claim every history: List<Step> {
    if explains(history, events, total) {
      any early: List<Step>, late: List<Step> {
        explains(early, events, total)
          and explains(late, events, total)
          and every plane in result { plane.is_placed() or early[plane.event] < late[plane.event] }
      }
    }
  }

  // No label is wrong in a stretch whose own records are true, whatever the other stretches say.
  claim every stretch: Stretch, history: List<Step> {
    if stretch.is_explained_by(history, events, total) {
      every plane in result {
        if stretch.has(plane.event) { is_true_of(plane.label, history[plane.event]) }
      }
    }
  }

  // If a stretch doesn't add up, all its planes are contradicted. Otherwise the ends of each label
  // could really have happened, so a plane that can belong in only one place is placed.
  claim every stretch: Stretch {
    if stretch.is_in(events) {
      any early: List<Step>, late: List<Step> {
        every plane in result {
          if stretch.has(plane.event) and plane.label != :contradicted {
            stretch.is_explained_by(early, events, total)
              and stretch.is_explained_by(late, events, total)
              and runs_between(plane.label, early[plane.event], late[plane.event])
          }
        }
      }
    }
  }

  possible = replay.possible_steps(events, total)
  var planes = List<Plane>(), pass: Pass = 0, passes_begun: Size = 0
  for at, event in events {
    invariant planes.size == events[..at].count(each => each is :plane(_))
    invariant every i in 1..planes.size { planes[i - 1].event < planes[i].event }
    invariant are_passes_in_order(planes) and pass <= passes_begun
    invariant every plane in planes { plane.pass <= pass }
    invariant every plane in planes {
      plane.event < at
        and events[plane.event] == :plane(plane.pixels)
        and plane.label == label_of(possible[plane.event])
    }

    if ends_pass(event, possible[at]) { pass = passes_begun }
    if event is :plane(pixels) {
      plane = Plane { event: at, pixels, label: label_of(possible[at]), pass }
      if plane.is_placed() { passes_begun = pass + 1 }
      planes.push(plane)
    }
  }

  planes
}

// Whether the loops may have gone back here, given where they could have stood before the event.
table ends_pass(event: Event, possible: Span?) -> Bool {
  _                          | none => true  // The records don't add up.
  :restart(_) or :unreadable | _    => true
  :pause(at, resumed)        | _    => resumed < at
  _                          | _    => false
}

fn label_of(possible: Span?) -> Label {
  span = possible else return :contradicted
  if span.first == span.last { :placed(span.first) } else { :uncertain(span) }
}
