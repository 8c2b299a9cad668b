// Finds the stretches whose records don't add up.
import ./events { Event }
import ./plan { Step }
import ./replay { explains }

pub data Contradiction {
  planes_before: Size,
  // Where the loops stood at the stretch's two ends, if the file says.
  start: Step?,
  end: Step? = none,
  reach: Size = 0,  // the most steps of the plan that its planes and losses could take up
}

pub fn find(events: [Event], total: Step) -> List<Contradiction> {
  // One is found exactly when no run could have left these records.
  claim result.is_empty() == any history: List<Step> { explains(history, events, total) }

  possible = replay.possible_steps(events, total)
  var found = List<Contradiction>(), planes: Size = 0
  var stretch = Contradiction { planes_before: 0, start: 0 }, is_stuck = false
  for at, event in events {
    invariant (found.is_empty() and not is_stuck) == replay.is_consistent(possible[..at])

    if possible[at] is none { is_stuck = true }
    if event is :plane(_) { planes += 1 }
    stretch.reach = min(stretch.reach + most_steps(event), total)

    (end, next_start): (Step?, Step?) = match event {
      :plane(_) | :lost(_, _) => continue
      :mark(step) => (step, step)
      :pause(from, to) | :skip(from, to) => (from, to)
      :restart(to) => (none, to)
      :finish => (total, total)
      :unreadable => (none, none)
    }

    if is_stuck { found.push(Contradiction { ..stretch, end }) }
    stretch = Contradiction { planes_before: planes, start: next_start }
    is_stuck = false
  }

  if is_stuck or possible[events.size] is none { found.push(stretch) }
  found
}

table most_steps(event: Event) -> Size {
  :plane(_)      => 1
  :lost(_, most) => most
  else           => 0
}
