// Explains why a place has no plane to extract.
import ./contradictions { Contradiction }
import ./events { Event }
import ./plan { Step }
import ./replay { Span }

// The loops may pass a place more than once. If several reasons apply, the first of these is given.
pub type Hole =
  | not_due       // the color isn't taken in this round
  | rejected      // the researcher rejected every plane that could fill it
  | uncertain     // an unplaced plane could belong here
  | contradicted  // the records around here don't add up
  | damaged       // the plane is in the file, but its pixels aren't intact
  | lost
  | skipped
  | paused
  | unrecorded  // nothing in the file shows that the loops got here

// The steps to which each reason applies.
pub type Reasons { steps: Map<Hole, StepSet> }

pub fn Reasons.new(events: [Event], total: Step) -> Reasons {
  var reasons = Reasons { steps: Map() }
  reasons.add_events(events, replay.possible_steps(events, total))
  for stretch in contradictions.find(events, total) { reasons.add_contradiction(stretch, total) }
  for _, edit steps in reasons.steps { steps.merge() }
  reasons
}

// Why there's a hole at this step, given that there is one.
pub fn Reasons.at(self, step: Step) -> Hole {
  Hole.all.first_where(hole => @steps.get(hole) is some(steps) and steps.has(step)) else :unrecorded
}

fn Reasons.add_events(edit self, events: [Event], possible: [Span?]) {
  // Losses in a row count as one, since a step may be surely lost and yet not surely in either.
  var first_loss = 0
  for at, event in events {
    match event {
      :plane(pixels) => if possible[at] is some(span) {
        if span.first < span.last {
          @add(:uncertain, span.first, span.last + 1)
        } else if not pixels.is_intact {
          @add(:damaged, span.first, span.last + 1)
        }
      }
      :lost(_, _) => if possible[first_loss] is some(before) and possible[at + 1] is some(after) {
        @add(:lost, before.last, after.first)
      }
      :skip(from, to) => @add(:skipped, from, to)
      :pause(from, to) => @add(:paused, from, to)
      :mark(_) | :restart(_) | :finish | :unreadable => {}
    }

    if event is not :lost(_, _) { first_loss = at + 1 }
  }
}

// A contradiction covers the steps between its two ends, whichever comes first. Its planes may not
// fit there, so it also covers those that they reach when they're counted from either end.
fn Reasons.add_contradiction(edit self, stretch: Contradiction, total: Step) {
  (from, to) = (stretch.start else 0, stretch.end else total)
  @add(:contradicted, min(from, to), max(from, to))
  if stretch.start is some(start) {
    @add(:contradicted, start, min(start + stretch.reach, total))
  }

  if stretch.end is some(end) { @add(:contradicted, max(end - stretch.reach, 0), end) }
}

// Adds the steps from `start` up to `end`, but not `end` itself. There may be none.
fn Reasons.add(edit self, hole: Hole, start: Step, end: Int) {
  if start < end {
    @steps.get_or_insert(hole, StepSet {}).spans.push(Span { first: start, last: end - 1 })
  }
}

type StepSet { spans: List<Span> = [] }

// Sorts the spans and joins those that overlap, which `has` relies on.
fn StepSet.merge(edit self) {
  var merged = List<Span>()
  for span in @spans.sorted_by(each => each.first) {
    if merged.last() is some(previous) and span.first <= previous.last {
      merged[merged.size - 1] = Span { ..previous, last: max(previous.last, span.last) }
    } else {
      merged.push(span)
    }
  }

  @spans = merged
}

fn StepSet.has(self, step: Step) -> Bool {
  @spans.get(@spans.partition_point(span => span.last < step)) is some(next) and next.has(step)
}
