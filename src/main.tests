// These tests run the real main on a simulated machine.
import server/scenarios { CommandResult, read_file, read_file_bytes, run_command, write_file }
import ./microscope { AnyHeader, Writer }
import ./model { Model }
import ./researcher { TiffOutcome, Wish }
import ./scenes/expectations { refusal }
import ./scenes/results {
  extract_to, label_rows, names_on_disk, read_labels, read_map, read_pixels,
}
import ./simulator { Action, Design, OneToFive, Simulator }
import ./viewer

// Runs a scene on a machine where these bytes are the file "run".
pub fn with_file(bytes: [u8], scene: fn()) {
  scenarios.run(main, autostart: false, () => {
    write_file("run", bytes)
    scene()
  })
}

test "a file that can't be read is refused" with scenarios {
  with_file("some notes", () => {
    expect run_command("label run") == refusal("this isn't a microscope file")
    expect run_command("label other") == refusal("other: no such file or folder")

    write_file("runs/monday", "")
    expect run_command("label runs") == refusal("runs: it's a folder")
  })
}

// ## Generated runs, against what a simulated microscope really did

fn simulated_run(design: Design, actions: [Action]) -> Simulator {
  var machine = Simulator(design.setup())
  for action in actions { machine.act(action) }
  machine
}

// Whether the file is left with a whole and exact record of an action.
fn is_exact(action: Action) -> Bool {
  action is :take_planes(_) | :lose(_) | :mark | :pause(_) | :skip | :restart(_)
}

fn is_recorded(action: Action) -> Bool { is_exact(action) or action is :lose_vaguely(_, _) }

test "skips, pauses, restarts and counted losses leave every label right" (
  design: Design,
  actions: List<Action>,
) with scenarios {
  machine = simulated_run(design, actions.filter(is_exact))
  with_file(machine.file.bytes, () => {
    outcome = run_command("label run")
    expect outcome.exit_code == 0
    expect label_rows(outcome.stdout).map(row => copy row.place) == machine.truth.values()
  })
}

test "an unrecorded loss unplaces its own stretch, and no other" (
  design: Design,
  actions: List<Action>,
) with scenarios {
  machine =
    simulated_run(design, actions.filter(each => is_exact(each) or each is :lose_silently(_)))
  with_file(machine.file.bytes, () => {
    outcome = run_command("label run")
    expect outcome.exit_code == if machine.has_revealed_move() { 1 } else { 0 }

    rows = label_rows(outcome.stdout)
    expect rows.map(row => copy row.offset) == machine.truth.keys()
    for row in rows {
      match machine.counting_at(row.offset) {
        :right => expect row.status == "placed" and row.place == machine.truth[row.offset]
        :revealed_wrong => expect row.status == "uncertain" and row.place == ",,,"
        :secretly_wrong => expect row.status == "placed"  // The file looks like one with no loss.
      }
    }
  })
}

test "after an unrecorded move, the map shows doubt wherever an unplaced plane was really taken" (
  design: Design,
  before: List<Action>,
  move: (OneToFive, Bool),
  after: List<Action>,
) with scenarios {
  (steps, is_back) = move
  silent: Action = if is_back { :go_back_silently(steps) } else { :lose_silently(steps) }
  actions = before.filter(is_recorded) + [:take_planes(1), silent, :take_planes(1)]
  machine = simulated_run(design, actions + after.filter(is_recorded) + [Action.mark])
  with_file(machine.file.bytes, () => {
    _ = run_command("extract run out --time 0-{machine.setup.rounds - 1}")
    statuses = Map.of(read_map(), cell => (copy cell.place, copy cell.status))
    for row in read_labels() {
      if row.note.ends_with("don't add up") and machine.counting_at(row.offset) == :revealed_wrong {
        expect statuses[machine.truth[row.offset]] is "contradicted" | "uncertain" | "filled"
      }
    }
  })
}

test "whatever happens, no plane is mislabeled or extracted to the wrong cell" (
  design: Design,
  actions: List<Action>,
  spoiled_bytes: List<u16>,
) with scenarios {
  var machine = simulated_run(design, [Action.take_planes(2)] + actions)
  for at in spoiled_bytes.first_items(3) { machine.spoil(at) }

  with_file(machine.file.bytes, () => {
    var usable = Map<Text, List<Size>>()
    for number, row in read_labels() {
      if row.status == "uncertain" { continue }
      place = row.place
      if machine.counting_at(row.offset) == :right { expect place == machine.truth[row.offset] }
      if row.pixels == "intact" { usable.get_or_insert(place, []).push(number) }
    }

    expect_extraction(Model(machine), usable)
  })
}

// Expects that these places, and no others, are filled, each with the one of these planes of the
// file that the model chooses.
fn expect_extraction(model: Model, usable: Map<Text, List<Size>>) {
  (setup, file) = (model.machine.setup, model.machine.file.bytes)
  places = Map.of(model.machine.places, place => (model.machine.cells_of(place), place))
  planes = read_labels()
  outcome = run_command("extract run out --time 0-{setup.rounds - 1}")
  expect outcome.stdout.contains("filled: {usable.size}\n")
  var pixels = List<u8>()
  for cell in read_map() {
    place = cell.place
    if usable.get(place) is some(numbers) {
      number = model.cell(places[place], false).plane else panic("the model has a hole here")
      expect numbers.has(number) and cell.is_filled() and cell.plane == "{number}"
      offset = planes[number].offset.to_int() else panic("an offset is a number")
      pixels.extend(file[offset..offset + setup.plane_size()])
    } else {
      expect not cell.is_filled() and cell.plane == "" and cell.pass == ""
      pixels.grow_by(setup.plane_size(), 0)
    }
  }

  expect read_pixels() == pixels
}

// ## Generated runs, against all that a model says of them

data Run { design: Design, actions: List<Action>, spoiled_bytes: List<u16>, unwritten: u8? }

fn Run.simulate(self) -> Simulator {
  var machine = simulated_run(@design, @actions)
  if @unwritten is some(count) { machine.tear(count) }
  for at in @spoiled_bytes.first_items(3) { machine.spoil(at) }
  machine
}

fn expect_labels(machine: Simulator) {
  model = Model(machine)
  with_file(machine.file.bytes, () => {
    expect run_command("label run") == CommandResult {
      exit_code: model.exit_code(),
      stdout: model.labels(),
      stderr: model.warnings(),
    }
  })
}

test "every readable plane is found, and is placed if only one place fits" (run: Run)
    with scenarios {
  expect_labels(run.simulate())
}

test "however a run ends, no plane of a run that's appended is taken for its own" (
  run: Run,
  other: Run,
) with scenarios {
  var machine = run.simulate()
  machine.append(other.simulate().file.bytes)
  expect_labels(machine)
}

test "whatever values an appended header holds, no plane after it is labeled or extracted" (
  run: Run,
  header: AnyHeader,
) with scenarios {
  var machine = run.simulate()
  var other = Writer(machine.setup)
  other.bytes = header.bytes()
  other.record("RSTR", machine.places[0])
  other.take_planes(1)
  machine.append(other.bytes)
  expect_labels(machine)
  with_file(machine.file.bytes, () => expect_outcome(Model(machine), Wish {}, "out"))
}

fn expect_outcome(model: Model, wish: Wish, folder: Str) {
  expect extract_to(folder, wish.options(model)) == wish.outcome(model)
}

test "any subset has the right planes, and the right reason for each hole" (run: Run, wish: Wish)
    with scenarios {
  model = Model(run.simulate())
  with_file(model.machine.file.bytes, () => {
    expect_outcome(model, Wish { keeps_first: not wish.keeps_first }, "whole")
    expect_outcome(model, wish, "part")
  })
}

// Those runs seldom take a stack twice. These go over a small plan again and again.
data Attempt { planes: u8, mishap: Action?, restart_at: u8? }
type Attempts = List<Attempt> where 2 <= it.size <= 4
type SmallDesign = Design where it.positions <= 2 and it.rounds <= 3 and it.depths >= 2

fn retaken_run(design: Design, attempts: Attempts) -> Simulator {
  var machine = Simulator(design.setup())
  for attempt in attempts {
    for _ in 0..=Int(attempt.planes) % machine.places.size { machine.act(:take_planes(1)) }
    if attempt.mishap is some(action) { machine.act(action) }
    machine.act(:take_planes(1))
    machine.act(:restart(attempt.restart_at else 0))
  }

  machine
}

test "however stacks were retaken, any subset has the right takes and complete rounds" (
  design: SmallDesign,
  attempts: Attempts,
  wish: Wish,
) with scenarios {
  model = Model(retaken_run(design, attempts))
  with_file(model.machine.file.bytes, () => {
    expect_outcome(model, Wish { keeps_first: true }, "first")
    expect_outcome(model, Wish {}, "last")
    expect_outcome(model, Wish { ..wish, is_complete: false }, "part")
    expect_outcome(model, Wish { ..wish, is_complete: true }, "complete")
  })
}

// The bytes of each file in a folder, apart from the map.
fn tiffs_in(folder: Str) -> Map<Text, List<u8>> {
  Map.of_pairs(names_on_disk().filter_map(path => {
    name = try path.strip_prefix("{folder}/")
    if name == "map.csv" { none } else { (copy name, try read_file_bytes(path)) }
  }))
}

fn expect_tiff_outcome(model: Model, wish: Wish, folder: Str) {
  command = run_command("extract run {folder} --format tiff{wish.options(model)}")
  files = Map.of_pairs(tiffs_in(folder).map((name, bytes) => (copy name, viewer.open(bytes))))
  expect TiffOutcome { command, map: read_file("{folder}/map.csv"), files }
    == wish.tiff_outcome(model)
}

test "any subset's TIFFs have the right rounds, pages, labels and map" (run: Run, wish: Wish)
    with scenarios {
  model = Model(Run { ..run, actions: [Action.take_planes(5)] + run.actions }.simulate())
  with_file(model.machine.file.bytes, () => {
    expect_tiff_outcome(model, Wish { colors: wish.colors, depths: wish.depths }, "whole")
    expect_tiff_outcome(model, wish, "part")
  })
}

test "however stacks were retaken, TIFFs have the right takes, labels and complete rounds" (
  design: SmallDesign,
  attempts: Attempts,
  wish: Wish,
) with scenarios {
  model = Model(retaken_run(design, attempts))
  with_file(model.machine.file.bytes, () => {
    expect_tiff_outcome(model, Wish { keeps_first: not wish.keeps_first }, "whole")
    expect_tiff_outcome(model, Wish { ..wish, is_complete: false }, "part")
    expect_tiff_outcome(model, Wish { ..wish, is_complete: true }, "complete")
  })
}

test "a position's TIFF is the same whichever others are asked for" (
  design: Design,
  attempts: Attempts,
  wish: Wish,
) with scenarios {
  model = Model(retaken_run(Design { ..design, positions: 3 }, attempts))
  options = "--format tiff{Wish { ..wish, positions: [] }.options(model)}"
  with_file(model.machine.file.bytes, () => {
    _ = run_command("extract run all {options}")
    for positions in ["0", "1", "2", "2,0"] {
      _ = run_command("extract run {positions} {options} --position {positions}")
      var expected = tiffs_in("all")
      expected.retain((name, _) => positions.has(name[1]))
      expect tiffs_in(positions) == expected
    }
  })
}

test "whichever planes are rejected, both formats have the right planes, holes and rounds" (
  run: Run,
  wish: Wish,
  rejects: List<u8>,
) with scenarios {
  machine = Run { ..run, actions: [Action.take_planes(2)] + run.actions }.simulate()
  model = Model(machine).rejecting(rejects)
  with_file(model.machine.file.bytes, () => {
    expect_outcome(model, Wish {}, "whole")
    expect_outcome(model, wish, "part")
    expect_tiff_outcome(model, wish, "tiffs")
  })
}

test "however stacks were retaken, rejecting planes leaves the right takes" (
  design: SmallDesign,
  attempts: Attempts,
  wish: Wish,
  rejects: List<u8>,
) with scenarios {
  model = Model(retaken_run(design, attempts)).rejecting(rejects)
  with_file(model.machine.file.bytes, () => {
    expect_outcome(model, Wish { keeps_first: not wish.keeps_first }, "whole")
    expect_outcome(model, wish, "part")
    expect_tiff_outcome(model, wish, "tiffs")
  })
}

// The stacks whose filled cells in a folder's map come from several passes.
fn mixed_stacks_in(folder: Str) -> List<Text> {
  stacks = read_map(folder).filter(cell => cell.is_filled()).group_by(cell => copy cell.stack)
  stacks.filter_map((stack, filled) => {
    if filled.any(cell => cell.pass != filled[0].pass) { copy stack } else { none }
  })
}

test "however stacks were retaken, rejecting planes outside the subset mixes none of them" (
  design: SmallDesign,
  attempts: Attempts,
  keeps_first: Bool,
  rejects: List<u8>,
) with scenarios {
  machine = retaken_run(Design { ..design, depths: 3 }, attempts)
  options = " --time 0-{machine.setup.rounds - 1}{if keeps_first { " --keep first" } else { "" }}"
  with_file(machine.file.bytes, () => {
    planes = read_labels()
    for (left_out, depths) in [("0", "1,2"), ("1", "0,2"), ("2", "0,1")] {
      outside = planes.filter(plane => plane.depth == left_out)
      if outside.is_empty() { continue }
      rejected = rejects.map(pick => " --reject {outside[pick % outside.size].plane}").join("")
      _ = extract_to("plain{depths}", "{options} --depth {depths}")
      _ = extract_to("out{depths}", "{options} --depth {depths}{rejected}")
      mixed_anyway = mixed_stacks_in("plain{depths}")
      expect mixed_stacks_in("out{depths}").all(stack => mixed_anyway.has(stack))
    }
  })
}
