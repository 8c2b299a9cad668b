// The warnings that every command prints about the file.
import ./contradictions
import ./labels { Plane }
import ./recording { Recording }
import ./wording { counted, planes_text }

// What makes a file less than fully understood, a line for each thing.
pub fn about_file(recorded: Recording, planes: [Plane]) -> List<Text> {
  var lines = recorded.damage.map(each => "at byte {each.offset}, {each.kind.message}")
  for stretch in contradictions.find(recorded.events, recorded.header.plan.total_steps()) {
    lines.push("after {planes_text(stretch.planes_before)}, the records don't add up")
  }

  uncertain = planes.count(plane => not plane.is_placed())
  if uncertain > 0 {
    lines.push("{counted(uncertain, "plane is", "planes are")} uncertain and left unplaced")
  }

  lines
}
