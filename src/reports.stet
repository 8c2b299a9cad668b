// Words what the commands print.
import csv
import ./labels { Plane }
import ./plan { Place, Plan, Step }
import ./recording { Damage }

pub const label_columns = "plane,offset,pixels,status,position,time,color,depth,note\n"

pub fn label_row(loops: Plan, number: Size, plane: Plane) -> Text {
  condition = if plane.pixels.is_intact { "intact" } else { "damaged" }
  label = match plane.label {
    :placed(step) => ["placed"] + place_cells(loops, loops.place_of(step)) + [""]
    :uncertain(span) => {
      range = "from {step_text(loops, span.first)} to {step_text(loops, span.last)}"
      uncertain_cells("one of {span.last - span.first + 1} places {range}")
    }
    :contradicted => uncertain_cells("the records around it don't add up")
  }

  csv_row(["{number}", "{plane.pixels.offset}", condition] + label)
}

// What makes a file less than fully understood, a line for each thing.
pub fn warnings(damage: [Damage], planes: [Plane]) -> List<Text> {
  var lines = damage.map(each => "at byte {each.offset}, {each.kind.message}")
  uncertain = planes.count(plane => not plane.is_placed())
  if uncertain > 0 {
    lines.push("{uncertain.with_noun("plane is", "planes are")} uncertain and left unplaced")
  }

  lines
}

fn uncertain_cells(note: Str) -> List<Text> { ["uncertain", "", "", "", "", note] }

fn place_cells(loops: Plan, place: Place) -> List<Text> {
  ["{place.position}", "{place.time}", loops.colors[place.color].name, "{place.depth}"]
}

fn step_text(loops: Plan, step: Step) -> Text {
  place = loops.place_of(step)
  "p{place.position} t{place.time} {loops.colors[place.color].name} z{place.depth}"
}

fn csv_row(cells: [Text]) -> Text {
  var row = ""
  csv.add_exact_row(edit row, cells, ',', :lf)
  row
}
