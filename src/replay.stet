// Replays a run's events to find where the loops stood between each two of them.
//
// One pass goes forward and finds the steps that the past allows. Another goes backward and finds
// those that the future allows. The loops stood at a step that both allow. An event that says where
// the loops stood starts each pass afresh, so doubt and contradictions don't spread beyond it.
import ./events { Event }
import ./plan { Step }

// The steps from `first` to `last`, including both.
pub data Span { first: Step, last: Step } where first <= last

pub fn Span.has(self, step: Int) -> Bool { @first <= step <= @last }

// ## What the events mean

// Whether an event could take the loops from one step to another. At `total` they're finished.
pub spec fn allows(event: Event, total: Int, from: Int, to: Int) -> Bool {
  match event {
    :plane(_) => to == from + 1
    :lost(fewest, most) => fewest <= to - from <= most
    :mark(at) => from == at and to == at
    :pause(at, resumed) | :skip(at, resumed) => from == at and to == resumed
    :restart(resumed) => to == resumed
    :finish => from == total and to == total
    :unreadable => true
  }
}

// Whether the run could have gone like this. A history has the step at which the loops stood before
// each event, and then the one where they ended.
pub spec fn explains(history: [Step], events: [Event], total: Int) -> Bool {
  history.size == events.size + 1
    and history[0] == 0
    and (every step in history { step <= total })
    and every i in 0..events.size { allows(events[i], total, history[i], history[i + 1]) }
}

pub spec fn is_within(step: Int, steps: Span?) -> Bool {
  steps is some(span) and span.first <= step <= span.last
}

pub spec fn is_consistent(possible: [Span?]) -> Bool {
  every steps in possible { steps is not none }
}

pub spec fn earliest(possible: [Span?]) -> [Step] { possible.map(steps => steps?.first else 0) }

pub spec fn latest(possible: [Span?]) -> [Step] { possible.map(steps => steps?.last else 0) }

// ## The replay

// The steps at which the loops may have stood before each event, and after the last. An entry is
// none if the events around it contradict each other.
pub fn possible_steps(events: [Event], total: Step) -> List<Span?> {
  claim result.size == events.size + 1

  // Nothing that could have happened is ruled out.
  claim every history: List<Step> {
    if explains(history, events, total) {
      every i in 0..result.size { is_within(history[i], result[i]) }
    }
  }

  // No doubt is made up: the run could have gone by the first steps, and also by the last.
  claim if is_consistent(result) {
    explains(earliest(result), events, total) and explains(latest(result), events, total)
  }

  past = replay_forward(events, total)
  future = replay_backward(events, total)
  List.filled_by(events.size + 1, i => overlap(past[i], future[i]))
}

fn replay_forward(events: [Event], total: Step) -> List<Span?> {
  claim result.size == events.size + 1 and result[0] == Span { first: 0, last: 0 }
  claim every i in 0..events.size { result[i + 1] == steps_after(events[i], result[i], total) }
  claim every history: List<Step> {
    if explains(history, events, total) {
      every i in 0..result.size { is_within(history[i], result[i]) }
    }
  }

  var steps: List<Span?> = [between(0, 0, total)]
  for at, event in events { steps.push(steps_after(event, steps[at], total)) }

  steps
}

fn replay_backward(events: [Event], total: Step) -> List<Span?> {
  claim result.size == events.size + 1 and result[events.size] == Span { first: 0, last: total }
  claim every i in 0..events.size { result[i] == steps_before(events[i], result[i + 1], total) }
  claim every history: List<Step> {
    if explains(history, events, total) {
      every i in 0..result.size { is_within(history[i], result[i]) }
    }
  }

  var steps = List.filled(events.size + 1, between(0, total, total))
  for at in reverse 0..events.size { steps[at] = steps_before(events[at], steps[at + 1], total) }

  steps
}

fn steps_after(event: Event, before: Span?, total: Step) -> Span? {
  match event {
    :plane(_) => shifted(before, 1, 1, total)
    :lost(fewest, most) => shifted(before, fewest, most, total)
    :mark(next) | :pause(_, next) | :skip(_, next) | :restart(next) => between(next, next, total)
    :finish => between(total, total, total)
    :unreadable => between(0, total, total)
  }
}

fn steps_before(event: Event, after: Span?, total: Step) -> Span? {
  match event {
    :plane(_) => shifted(after, -1, -1, total)
    :lost(fewest, most) => shifted(after, -most, -fewest, total)
    :mark(at) | :pause(at, _) | :skip(at, _) => between(at, at, total)
    :finish => between(total, total, total)
    :restart(_) | :unreadable => between(0, total, total)
  }
}

// Where the loops can get to by moving at least `least` steps and at most `most`.
fn shifted(steps: Span?, least: Int, most: Int, total: Step) -> Span? {
  if least > most { return none }
  span = try steps
  between(span.first + least, span.last + most, total)
}

// The steps from `first` to `last` at which the loops can stand, if there are any.
fn between(first: Int, last: Int, total: Step) -> Span? {
  (low, high) = (max(first, 0), min(last, total))
  if low <= high { Span { first: low, last: high } } else { none }
}

fn overlap(one: Span?, other: Span?) -> Span? {
  (a, b) = (try one, try other)
  (first, last) = (max(a.first, b.first), min(a.last, b.last))
  if first <= last { Span { first, last } } else { none }
}
