// The CSV tables: what `label` prints, and the maps of both formats.
import csv
import ./inventory { Cell }
import ./labels { Plane }
import ./plan { Place, Plan }
import ./wording { step_text }

pub const label_columns = "plane,offset,pixels,status,position,time,color,depth,note\n"

pub fn label_row(loops: Plan, number: Size, plane: Plane) -> Text {
  condition = if plane.pixels.is_intact { "intact" } else { "damaged" }
  label = match plane.label {
    :placed(step) => ["placed"] + place_cells(loops, loops.place_of(step)) + [""]
    :uncertain(span) => {
      range = "from {step_text(loops, span.first)} to {step_text(loops, span.last)}"
      uncertain_cells("one of {span.last - span.first + 1} places {range}")
    }
    :contradicted => uncertain_cells("the records around it don't add up")
  }

  csv_row(["{number}", "{plane.pixels.offset}", condition] + label)
}

fn uncertain_cells(note: Str) -> List<Text> { ["uncertain", "", "", "", "", note] }

pub const map_columns = "position,time,color,depth,status,plane,pass\n"

pub fn map_row(loops: Plan, place: Place, cell: Cell) -> Text {
  csv_row(map_cells(loops, place, cell))
}

pub const page_columns = "position,time,color,depth,status,plane,pass,file,page\n"

pub fn page_row(loops: Plan, place: Place, cell: Cell, file: Str, page: Int) -> Text {
  csv_row(map_cells(loops, place, cell) + [file, "{page}"])
}

fn map_cells(loops: Plan, place: Place, cell: Cell) -> List<Text> {
  contents: List<Text> = match cell {
    :filled(number, _, pass) => ["filled", "{number}", "{pass}"]
    :hole(reason) => [reason.name, "", ""]
  }

  place_cells(loops, place) + contents
}

fn place_cells(loops: Plan, place: Place) -> List<Text> {
  ["{place.position}", "{place.time}", loops.colors[place.color].name, "{place.depth}"]
}

fn csv_row(cells: [Text]) -> Text {
  var row = ""
  csv.add_exact_row(edit row, cells, ',', :lf)
  row
}
