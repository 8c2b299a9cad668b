// Generated runs, against what a simulated microscope really did.
import server/scenarios { run_command }
import ../main { with_file }
import ../model { Model }
import ../simulator { Action, Design, OneToFive }
import ./generated_runs { simulated_run }
import ./results { label_rows, read_labels, read_map, read_pixels }

with scenarios

// Whether the file is left with a whole and exact record of an action.
fn is_exact(action: Action) -> Bool {
  action is :take_planes(_) | :lose(_) | :mark | :pause(_) | :skip | :restart(_)
}

fn is_recorded(action: Action) -> Bool { is_exact(action) or action is :lose_vaguely(_, _) }

test "skips, pauses, restarts and counted losses leave every label right" (
  design: Design,
  actions: List<Action>,
) {
  machine = simulated_run(design, actions.filter(is_exact))
  with_file(machine.file.bytes, () => {
    outcome = run_command("label run")
    expect outcome.exit_code == 0
    expect label_rows(outcome.stdout).map(row => copy row.place) == machine.truth.values()
  })
}

test "an unrecorded loss unplaces its own stretch, and no other" (
  design: Design,
  actions: List<Action>,
) {
  machine =
    simulated_run(design, actions.filter(each => is_exact(each) or each is :lose_silently(_)))
  with_file(machine.file.bytes, () => {
    outcome = run_command("label run")
    expect outcome.exit_code == if machine.has_revealed_move() { 1 } else { 0 }

    rows = label_rows(outcome.stdout)
    expect rows.map(row => copy row.offset) == machine.truth.keys()
    for row in rows {
      match machine.counting_at(row.offset) {
        :right => expect row.status == "placed" and row.place == machine.truth[row.offset]
        :revealed_wrong => expect row.status == "uncertain" and row.place == ",,,"
        :secretly_wrong => expect row.status == "placed"  // The file looks like one with no loss.
      }
    }
  })
}

test "after an unrecorded move, the map shows doubt wherever an unplaced plane was really taken" (
  design: Design,
  before: List<Action>,
  move: (OneToFive, Bool),
  after: List<Action>,
) {
  (steps, is_back) = move
  silent: Action = if is_back { :go_back_silently(steps) } else { :lose_silently(steps) }
  actions = before.filter(is_recorded) + [:take_planes(1), silent, :take_planes(1)]
  machine = simulated_run(design, actions + after.filter(is_recorded) + [Action.mark])
  with_file(machine.file.bytes, () => {
    _ = run_command("extract run out --time 0-{machine.setup.rounds - 1}")
    statuses = Map.of(read_map(), cell => (copy cell.place, copy cell.status))
    for row in read_labels() {
      if row.note.ends_with("don't add up") and machine.counting_at(row.offset) == :revealed_wrong {
        expect statuses[machine.truth[row.offset]] is "contradicted" | "uncertain" | "filled"
      }
    }
  })
}

// Expects that these places, and no others, are filled, each with the one of these planes of the
// file that the model chooses.
fn expect_extraction(model: Model, usable: Map<Text, List<Size>>) {
  (setup, file) = (model.machine.setup, model.machine.file.bytes)
  places = Map.of(model.machine.places, place => (model.machine.cells_of(place), place))
  planes = read_labels()
  outcome = run_command("extract run out --time 0-{setup.rounds - 1}")
  expect outcome.stdout.contains("filled: {usable.size}\n")
  var pixels = List<u8>()
  for cell in read_map() {
    place = cell.place
    if usable.get(place) is some(numbers) {
      number = model.cell(places[place], false).plane else panic("the model has a hole here")
      expect numbers.has(number) and cell.is_filled() and cell.plane == "{number}"
      offset = planes[number].offset.to_int() else panic("an offset is a number")
      pixels.extend(file[offset..offset + setup.plane_size()])
    } else {
      expect not cell.is_filled() and cell.plane == "" and cell.pass == ""
      pixels.grow_by(setup.plane_size(), 0)
    }
  }

  expect read_pixels() == pixels
}

test "whatever happens, no plane is mislabeled or extracted to the wrong cell" (
  design: Design,
  actions: List<Action>,
  spoiled_bytes: List<u16>,
) {
  var machine = simulated_run(design, [Action.take_planes(2)] + actions)
  for at in spoiled_bytes.first_items(3) { machine.spoil(at) }

  with_file(machine.file.bytes, () => {
    var usable = Map<Text, List<Size>>()
    for number, row in read_labels() {
      if row.status == "uncertain" { continue }
      place = row.place
      if machine.counting_at(row.offset) == :right { expect place == machine.truth[row.offset] }
      if row.pixels == "intact" { usable.get_or_insert(place, []).push(number) }
    }

    expect_extraction(Model(machine), usable)
  })
}
