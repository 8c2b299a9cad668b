// Replays a run's events to find where the loops stood between each two of them.
//
// One pass goes forward and finds the steps that the past allows. Another goes backward and finds
// those that the future allows. The loops stood at a step that both allow. An event that says where
// the loops stood starts each pass afresh, so doubt and contradictions don't spread beyond it.
part replay_proof

import ./events { Event }
import ./plan { Step }

// The steps from `first` to `last`, including both.
pub data Span { first: Step, last: Step } where first <= last

pub fn Span.has(self, step: Int) -> Bool { @first <= step <= @last }

// ## What the events mean

// Whether an event could take the loops from one step to another. At `total` they're finished.
pub spec fn allows(event: Event, total: Int, from: Int, to: Int) -> Bool {
  match event {
    :plane(_) => to == from + 1
    :lost(fewest, most) => fewest <= to - from <= most
    :mark(at) => from == at and to == at
    :pause(at, resumed) | :skip(at, resumed) => from == at and to == resumed
    :restart(resumed) => to == resumed
    :finish => from == total and to == total
    :unreadable => true
  }
}

// Whether the run could have gone like this. A history has the step at which the loops stood before
// each event, and then the one where they ended.
pub spec fn explains(history: [Step], events: [Event], total: Int) -> Bool {
  history.size == events.size + 1
    and history[0] == 0
    and (every step in history { step <= total })
    and every i in 0..events.size { allows(events[i], total, history[i], history[i + 1]) }
}

// Planes and losses only say how far the loops moved. Any other event ends a stretch.
pub spec fn only_counts(event: Event) -> Bool { event is :plane(_) | :lost(_, _) }

// A run of planes and losses, from the event at `start` up to the one at `end`.
pub spec data Stretch { start: Int, end: Int }

pub spec fn Stretch.has(self, event: Int) -> Bool { @start <= event < @end }

pub spec fn Stretch.is_in(self, events: [Event]) -> Bool {
  0 <= @start <= @end <= events.size
    and (@start == 0 or not only_counts(events[@start - 1]))
    and (@end == events.size or not only_counts(events[@end]))
    and every i in @start..@end { only_counts(events[i]) }
}

// Whether one stretch could have gone like this, whatever the rest of the file says. Of the two
// events around it, only the side that faces it has to be true.
pub spec fn Stretch.is_explained_by(self, history: [Step], events: [Event], total: Int) -> Bool {
  @is_in(events)
    and history.size == events.size + 1
    and (every i in @start..=@end { history[i] <= total })
    and (if @start == 0 {
      history[0] == 0
    } else {
      can_follow(events[@start - 1], total, history[@start])
    })
    and (every i in @start..@end { allows(events[i], total, history[i], history[i + 1]) })
    and (@end == events.size or can_precede(events[@end], total, history[@end]))
}

// Whether the loops can stand at this step just after an event that ends a stretch.
pub spec fn can_follow(event: Event, total: Int, step: Int) -> Bool {
  match event {
    :mark(next) | :pause(_, next) | :skip(_, next) | :restart(next) => step == next
    :finish => step == total
    :plane(_) | :lost(_, _) | :unreadable => true
  }
}

// The same, just before it.
pub spec fn can_precede(event: Event, total: Int, step: Int) -> Bool {
  match event {
    :mark(at) | :pause(at, _) | :skip(at, _) => step == at
    :finish => step == total
    :plane(_) | :lost(_, _) | :restart(_) | :unreadable => true
  }
}

pub spec fn is_within(step: Int, steps: Span?) -> Bool {
  steps is some(span) and span.first <= step <= span.last
}

pub spec fn is_consistent(possible: [Span?]) -> Bool {
  every steps in possible { steps is not none }
}

pub spec fn earliest(possible: [Span?]) -> [Step] { possible.map(steps => steps?.first else 0) }

pub spec fn latest(possible: [Span?]) -> [Step] { possible.map(steps => steps?.last else 0) }

// ## The replay

// The steps at which the loops may have stood before each event, and after the last. An entry is
// none if the events around it contradict each other.
pub fn possible_steps(events: [Event], total: Step) -> List<Span?> {
  claim result.size == events.size + 1

  // Nothing that could have happened is ruled out.
  claim every history: List<Step> {
    if explains(history, events, total) {
      every i in 0..result.size { is_within(history[i], result[i]) }
    }
  }

  // No doubt is made up: the run could have gone by the first steps, and also by the last.
  claim if is_consistent(result) {
    explains(earliest(result), events, total) and explains(latest(result), events, total)
  }

  // Both hold for each stretch alone, so a contradiction reaches no further than its own.
  claim every stretch: Stretch, history: List<Step> {
    if stretch.is_explained_by(history, events, total) {
      every i in stretch.start..=stretch.end { is_within(history[i], result[i]) }
    }
  }

  claim every stretch: Stretch {
    if stretch.is_in(events) and any i in stretch.start..=stretch.end { result[i] is not none } {
      stretch.is_explained_by(earliest(result), events, total)
        and stretch.is_explained_by(latest(result), events, total)
    }
  }

  past = replay_forward(events, total)
  future = replay_backward(events, total)
  possible = List.filled_by(events.size + 1, i => overlap(past[i], future[i]))
  proof stretches_stand_alone(events, total, past, future, possible)
  possible
}

fn replay_forward(events: [Event], total: Step) -> List<Span?> {
  claim result.size == events.size + 1 and result[0] == Span { first: 0, last: 0 }
  claim every i in 0..events.size { result[i + 1] == steps_after(events[i], result[i], total) }
  claim every history: List<Step> {
    if explains(history, events, total) {
      every i in 0..result.size { is_within(history[i], result[i]) }
    }
  }

  var steps: List<Span?> = [between(0, 0, total)]
  for at, event in events { steps.push(steps_after(event, steps[at], total)) }

  steps
}

fn replay_backward(events: [Event], total: Step) -> List<Span?> {
  claim result.size == events.size + 1 and result[events.size] == Span { first: 0, last: total }
  claim every i in 0..events.size { result[i] == steps_before(events[i], result[i + 1], total) }
  claim every history: List<Step> {
    if explains(history, events, total) {
      every i in 0..result.size { is_within(history[i], result[i]) }
    }
  }

  var steps = List.filled(events.size + 1, between(0, total, total))
  for at in reverse 0..events.size { steps[at] = steps_before(events[at], steps[at + 1], total) }

  steps
}

fn steps_after(event: Event, before: Span?, total: Step) -> Span? {
  match event {
    :plane(_) => shifted(before, 1, 1, total)
    :lost(fewest, most) => shifted(before, fewest, most, total)
    :mark(next) | :pause(_, next) | :skip(_, next) | :restart(next) => between(next, next, total)
    :finish => between(total, total, total)
    :unreadable => between(0, total, total)
  }
}

fn steps_before(event: Event, after: Span?, total: Step) -> Span? {
  match event {
    :plane(_) => shifted(after, -1, -1, total)
    :lost(fewest, most) => shifted(after, -most, -fewest, total)
    :mark(at) | :pause(at, _) | :skip(at, _) => between(at, at, total)
    :finish => between(total, total, total)
    :restart(_) | :unreadable => between(0, total, total)
  }
}

// Where the loops can get to by moving at least `least` steps and at most `most`.
fn shifted(steps: Span?, least: Int, most: Int, total: Step) -> Span? {
  if least > most { return none }
  span = try steps
  between(span.first + least, span.last + most, total)
}

// The steps from `first` to `last` at which the loops can stand, if there are any.
fn between(first: Int, last: Int, total: Step) -> Span? {
  (low, high) = (max(first, 0), min(last, total))
  if low <= high { Span { first: low, last: high } } else { none }
}

fn overlap(one: Span?, other: Span?) -> Span? {
  (a, b) = (try one, try other)
  (first, last) = (max(a.first, b.first), min(a.last, b.last))
  if first <= last { Span { first, last } } else { none }
}
