import ./events { broken, plane }

// The first letter of the reason at each step of a plan that has six, or a dot if there's none.
fn explained(events: [Event]) -> Text {
  reasons = Reasons(events, 6)
  holes = List.filled_by(6, step => reasons.at(step))
  holes.map(hole => if hole == :unrecorded { "." } else { hole.name[..1] }).join("")
}

test explained {
  []                                    => "......"
  [plane, broken, :lost(1, 1), :skip(3, 4), :pause(4, 5)] => ".dlsp."
  [:lost(2, 2), :pause(2, 0)]           => "ll...."
  [:lost(1, 3), plane]                  => "luuu.."
  [:lost(2, 99)]                        => "ll...."
  [:lost(0, 3), :lost(0, 3), :mark(3)]  => "lll..."
  [plane, :mark(1), plane, :skip(3, 5)] => ".ccss."
  [:restart(4), plane, plane, plane]    => "....cc"
  [:restart(4), plane, :mark(2)]        => ".cccc."
  [:restart(2), plane, :skip(2, 4)]     => ".ccs.."
  [plane, :finish]                      => "cccccc"
  [:unreadable, plane, :restart(0)]     => "uuuuuu"
  [:skip(0, 5), :restart(1), :skip(1, 2), :lost(1, 1)] => "sslss."
}

test "whichever end of a contradiction comes first, it covers the steps between them" {
  (start, end, count) = (each(0..6), each(0..=6), each(0..4))
  if start + count == end { return }  // That adds up.

  opening = each<Event>(:restart(start), :pause(0, start), :skip(0, start))
  inside = List.filled(count, each<Event>(plane, broken, :lost(1, 1)))
  closing = if end == 6 {
    Event.finish
  } else {
    each<Event>(:mark(end), :pause(end, 5), :skip(end, 6))
  }

  reasons = Reasons([opening] + inside + [closing], 6)
  for step in 0..6 {
    is_between = (step < start) != (step < end)
    is_reached = start <= step < start + count or end - count <= step < end
    expect (reasons.at(step) == :contradicted) == (is_between or is_reached)
  }
}
