import ./events { plane }

// Shows the possible steps of a plan that has ten.
fn replayed(events: [Event]) -> Text {
  possible_steps(events, 10)
    .map(steps => match steps {
      none => "?"
      some(span) if span.first == span.last => "{span.first}"
      some(span) => "{span.first}-{span.last}"
    })
    .join(" ")
}

test replayed {
  []                                        => "0"
  [plane, :lost(2, 2), plane]               => "0 1 3 4"
  [plane, :skip(1, 5), plane]               => "0 1 5 6"
  [plane, :pause(1, 0), plane]              => "0 1 0 1"
  [:lost(1, 2), plane]                      => "0 1-2 2-3"
  [:lost(1, 2), plane, :mark(3)]            => "0 2 3 3"
  [:lost(1, 2), plane, :restart(0), plane]  => "0 1-2 2-3 0 1"
  [:lost(0, 1), plane, :lost(0, 1), :mark(2)] => "0 0-1 1-2 2 2"
  [:lost(9, 99), plane]                     => "0 9 10"
  [plane, :unreadable, plane, :finish]      => "0 1 9 10 10"
  [plane, :mark(1), plane, :mark(3), plane] => "0 1 ? ? 3 4"
  [:restart(9), plane, plane]               => "0 ? ? ?"
}

// The plane was taken at step 0, and then another was lost with no record. The file is the same as
// if the vague loss had been of one plane.
test "a vague loss can hide an unrecorded one" {
  expect replayed([:lost(0, 1), plane, :mark(2)]) == "0 1 2 2"
}

// ## Every short run of a tiny plan, against a search of all its histories

const tiny_total = 3

// The model of an event: the steps to which it can take the loops.
fn next_steps(event: Event, from: Int) -> List<Int> {
  everywhere = List.filled_by(tiny_total + 1, step => Int(step))
  match event {
    :plane(_) => everywhere.filter(to => to - from == 1)
    :lost(fewest, most) => everywhere.filter(to => from + fewest <= to <= from + most)
    :mark(at) => if from == at { [from] } else { [] }
    :pause(at, resumed) | :skip(at, resumed) => if from == at { [resumed] } else { [] }
    :restart(resumed) => [resumed]
    :finish => if from == tiny_total { [from] } else { [] }
    :unreadable => everywhere
  }
}

fn all_histories(events: [Event]) -> List<List<Int>> {
  var histories: List<List<Int>> = [[0]]
  for i, event in events {
    histories = histories.flat_map(past => next_steps(event, past[i]).map(next => past + [next]))
  }

  histories
}

const tiny_events: List<Event> = [
  plane,
  :lost(1, 1),
  :lost(0, 1),
  :lost(1, 9),
  :mark(1),
  :mark(2),
  :pause(2, 1),
  :skip(1, 2),
  :restart(0),
  :restart(2),
  :finish,
  :unreadable,
]

test "a step is possible exactly if some history has it" {
  kinds = tiny_events.size
  for code in 0..kinds.pow(5) {
    events = List.filled_by(5, digit => tiny_events[code / kinds.pow(digit) % kinds])
    histories = all_histories(events)
    found = possible_steps(events, tiny_total)
    expect histories.is_empty() == found.has(none)
    if histories.is_empty() { continue }

    for i, steps in found {
      for step in 0..=tiny_total {
        expect (steps is some(span) and span.has(step)) == histories.any(each => each[i] == step)
      }
    }
  }
}
