// What `info` prints.
import ./events { Event }
import ./labels { Plane }
import ./plan { Color, Plan }
import ./recording { Recording }
import ./wording { planes_text, step_text }

// The header in words, the counts of planes, and a line for each interruption.
pub fn describe(recorded: Recording, planes: [Plane]) -> List<Text> {
  (shape, loops) = (recorded.header.shape, recorded.header.plan)
  placed = planes.count(plane => plane.is_placed())
  var lines: List<Text> = [
    "pixels:  {shape.width} x {shape.height}, {shape.pixel.name}",
    "loops:   {loops.order.map(axis => "{axis.name} ({loops.extent(axis)})").join(" > ")}",
    "colors:  {loops.colors.map(color_text).join(", ")}",
    "planned: {planes_text(loops.total_steps())}",
    "found:   {planes_text(planes.size)}, {placed} placed and {planes.size - placed} uncertain",
  ]

  var taken = 0
  for event in recorded.events {
    if event is :plane(_) { taken += 1 }
    if interruption_text(loops, event) is some(text) {
      lines.push("after {planes_text(taken)}: {text}")
    }
  }

  lines
}

fn color_text(color: Color) -> Text {
  if color.period == 1 and color.first_round == 0 { return color.name }
  rounds = if color.period == 1 { "round" } else { "{color.period} rounds" }
  "{color.name} (every {rounds} from round {color.first_round})"
}

fn interruption_text(loops: Plan, event: Event) -> Text? {
  match event {
    :plane(_) | :mark(_) => none
    :lost(fewest, most) if fewest == most => "lost {planes_text(most)}"
    :lost(fewest, most) if most >= loops.total_steps() => "lost {fewest} or more planes"
    :lost(fewest, most) => "lost {fewest} to {most} planes"
    :pause(at, resumed) =>
      "paused at {step_text(loops, at)}, resumed at {step_text(loops, resumed)}"
    :skip(at, resumed) => "skipped {planes_text(resumed - at)} from {step_text(loops, at)}"
    :restart(resumed) => "restarted at {step_text(loops, resumed)}"
    :finish => "finished"
    :unreadable => "some records can't be read"
  }
}
