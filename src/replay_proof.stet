// Proves that the replay treats each stretch by itself.
part of replay

// The claims about stretches leave no plane out.
pub proof fn every_plane_has_a_stretch(events: [Event], at: Int) {
  require 0 <= at < events.size, only_counts(events[at])
  claim any stretch: Stretch { stretch.is_in(events) and stretch.has(at) }

  stretch = Stretch { start: stretch_start(events, at), end: stretch_end(events, at) }
  prove stretch.is_in(events) and stretch.has(at)
}

spec fn stretch_start(events: [Event], at: Int) -> Int {
  require 0 <= at <= events.size
  claim 0 <= result <= at and (result == 0 or not only_counts(events[result - 1]))
  claim every i in result..at { only_counts(events[i]) }

  if at > 0 and only_counts(events[at - 1]) { stretch_start(events, at - 1) } else { at }
}

spec fn stretch_end(events: [Event], at: Int) -> Int {
  require 0 <= at <= events.size
  decreases events.size - at
  claim at <= result <= events.size and (result == events.size or not only_counts(events[result]))
  claim every i in at..result { only_counts(events[i]) }

  if at < events.size and only_counts(events[at]) { stretch_end(events, at + 1) } else { at }
}

// Nor do they ask more of a stretch than `explains` does of the whole file.
pub proof fn ends_are_independent(event: Event, total: Int, from: Int, to: Int) {
  require not only_counts(event)
  claim allows(event, total, from, to)
    == (can_precede(event, total, from) and can_follow(event, total, to))
}

spec fn is_replay(
  events: [Event],
  total: Step,
  past: [Span?],
  future: [Span?],
  possible: [Span?],
) -> Bool {
  past.size == events.size + 1
    and future.size == events.size + 1
    and possible.size == events.size + 1
    and past[0] == Span { first: 0, last: 0 }
    and future[events.size] == Span { first: 0, last: total }
    and (every i in 0..events.size { past[i + 1] == steps_after(events[i], past[i], total) })
    and (every i in 0..events.size { future[i] == steps_before(events[i], future[i + 1], total) })
    and every i in 0..=events.size { possible[i] == overlap(past[i], future[i]) }
}

proof fn stretches_stand_alone(
  events: [Event],
  total: Step,
  past: [Span?],
  future: [Span?],
  possible: [Span?],
) {
  require is_replay(events, total, past, future, possible)
  claim every stretch: Stretch, history: List<Step> {
    if stretch.is_explained_by(history, events, total) {
      every i in stretch.start..=stretch.end { is_within(history[i], possible[i]) }
    }
  } by {
    prove every i in stretch.start..=stretch.end { is_within(history[i], past[i]) }
    prove every i in stretch.start..=stretch.end { is_within(history[i], future[i]) }
  }

  claim every stretch: Stretch {
    if stretch.is_in(events) and any i in stretch.start..=stretch.end { possible[i] is not none } {
      stretch.is_explained_by(earliest(possible), events, total)
        and stretch.is_explained_by(latest(possible), events, total)
    }
  } by {
    prove every i in stretch.start..stretch.end {
      (possible[i] is none) == (possible[i + 1] is none)
    }

    prove every i in stretch.start..=stretch.end {
      (possible[i] is none) == (possible[stretch.start] is none)
    }
  }
}
