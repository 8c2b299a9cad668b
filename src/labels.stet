// Decides where each plane belongs.
import ./events { Event, Pixels }
import ./plan { Step }
import ./replay { Span }

pub type Label =
  | placed(Step)
  | uncertain(Span)  // it could have been taken at any of these steps
  | contradicted     // the records around it don't add up, so it's uncertain too

// `event` is the index of the plane's own event.
pub data Plane { event: Size, pixels: Pixels, label: Label }

pub fn Plane.is_placed(self) -> Bool { @label is :placed(_) }

// The planes of a run that has `total` steps, in the file's order.
pub fn label_planes(events: [Event], total: Step) -> List<Plane> {
  possible = replay.possible_steps(events, total)
  var planes = List<Plane>()
  for at, event in events {
    if event is :plane(pixels) {
      planes.push(Plane { event: at, pixels, label: label_of(possible[at]) })
    }
  }

  planes
}

fn label_of(possible: Span?) -> Label {
  span = possible else return :contradicted
  if span.first == span.last { :placed(span.first) } else { :uncertain(span) }
}
