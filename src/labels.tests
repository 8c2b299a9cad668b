import ./events { broken, plane }

// The pass of each plane of a plan that has ten steps, or a dot if the plane isn't placed.
fn passes(events: [Event]) -> Text {
  label_planes(events, 10).map(each => if each.is_placed() { "{each.pass}" } else { "." }).join("")
}

test passes {
  [plane, :restart(0), plane, plane]                        => "011"
  [plane, :restart(5), plane]                               => "01"
  [plane, :pause(1, 0), plane]                              => "01"
  [plane, :pause(1, 1), plane, :pause(2, 5), plane]         => "000"
  [plane, :lost(1, 1), plane, :skip(3, 9), plane, :finish]  => "000"
  [plane, :unreadable, plane, :mark(2)]                     => "01"
  [plane, :mark(1), :mark(2), plane]                        => "01"
  [plane, :mark(1), plane, :mark(1), plane]                 => "0.1"
  [plane, :lost(0, 1), plane, :lost(0, 1), :mark(3), plane] => "0.0"
  [:restart(3), :unreadable, :restart(0), plane]            => "0"
  [plane, :restart(4), :pause(4, 2), :restart(0), plane]    => "01"
  [plane, :unreadable, plane, :restart(0), plane]           => "0.1"
  [plane, :restart(0), broken, :restart(0), plane]          => "012"
}
