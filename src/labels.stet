// Decides where each plane belongs.
import ./events { Event, Pixels }
import ./plan { Step }
import ./replay { Span, explains }

pub type Label =
  | placed(Step)
  | uncertain(Span)  // it could have been taken at any of these steps
  | contradicted     // the records around it don't add up, so it's uncertain too

// `event` is the index of the plane's own event.
pub data Plane { event: Size, pixels: Pixels, label: Label }

pub fn Plane.is_placed(self) -> Bool { @label is :placed(_) }

// Whether a label is right for a plane that was really taken at this step.
spec fn is_true_of(label: Label, step: Int) -> Bool {
  match label {
    :placed(at) => at == step
    :uncertain(span) => span.first <= step <= span.last
    :contradicted => false
  }
}

// The planes of a run that has `total` steps, in the file's order.
pub fn label_planes(events: [Event], total: Step) -> List<Plane> {
  // Every plane is listed, once.
  claim result.size == events.count(event => event is :plane(_))
  claim every plane in result { events.get(plane.event) == :plane(plane.pixels) }
  claim every i in 1..result.size { result[i - 1].event < result[i].event }

  // However the run really went, no label is wrong.
  claim every history: List<Step> {
    if explains(history, events, total) {
      every plane in result { is_true_of(plane.label, history[plane.event]) }
    }
  }

  // If the records add up, a plane is only left unplaced if it could have been taken at two steps.
  claim every history: List<Step> {
    if explains(history, events, total) {
      any early: List<Step>, late: List<Step> {
        explains(early, events, total)
          and explains(late, events, total)
          and every plane in result { plane.is_placed() or early[plane.event] < late[plane.event] }
      }
    }
  }

  possible = replay.possible_steps(events, total)
  var planes = List<Plane>()
  for at, event in events {
    invariant planes.size == events[..at].count(each => each is :plane(_))
    invariant every i in 1..planes.size { planes[i - 1].event < planes[i].event }
    invariant every plane in planes {
      plane.event < at
        and events[plane.event] == :plane(plane.pixels)
        and plane.label == label_of(possible[plane.event])
    }

    if event is :plane(pixels) {
      planes.push(Plane { event: at, pixels, label: label_of(possible[at]) })
    }
  }

  planes
}

fn label_of(possible: Span?) -> Label {
  span = possible else return :contradicted
  if span.first == span.last { :placed(span.first) } else { :uncertain(span) }
}
