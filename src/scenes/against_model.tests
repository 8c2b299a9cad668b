// Generated runs, against all that a model says of them.
import server/scenarios { CommandResult, read_file, read_file_bytes, run_command }
import ../main { with_file }
import ../microscope { AnyHeader, Writer }
import ../model { Model }
import ../researcher { TiffOutcome, Wish }
import ../simulator { Action, Design, Simulator }
import ../viewer
import ./generated_runs { Attempts, Run, SmallDesign, retaken_run }
import ./results { extract_to, names_on_disk, read_labels, read_map }

with scenarios

fn expect_labels(machine: Simulator) {
  model = Model(machine)
  with_file(machine.file.bytes, () => {
    expect run_command("label run") == CommandResult {
      exit_code: model.exit_code(),
      stdout: model.labels(),
      stderr: model.warnings(),
    }
  })
}

fn expect_outcome(model: Model, wish: Wish, folder: Str) {
  expect extract_to(folder, wish.options(model)) == wish.outcome(model)
}

// The bytes of each file in a folder, apart from the map.
fn tiffs_in(folder: Str) -> Map<Text, List<u8>> {
  Map.of_pairs(names_on_disk().filter_map(path => {
    name = try path.strip_prefix("{folder}/")
    if name == "map.csv" { none } else { (copy name, try read_file_bytes(path)) }
  }))
}

fn expect_tiff_outcome(model: Model, wish: Wish, folder: Str) {
  command = run_command("extract run {folder} --format tiff{wish.options(model)}")
  files = Map.of_pairs(tiffs_in(folder).map((name, bytes) => (copy name, viewer.open(bytes))))
  expect TiffOutcome { command, map: read_file("{folder}/map.csv"), files }
    == wish.tiff_outcome(model)
}

// ## Labels

test "every readable plane is found, and is placed if only one place fits" (run: Run) {
  expect_labels(run.simulate())
}

test "however a run ends, no plane of a run that's appended is taken for its own" (
  run: Run,
  other: Run,
) {
  var machine = run.simulate()
  machine.append(other.simulate().file.bytes)
  expect_labels(machine)
}

test "whatever values an appended header holds, no plane after it is labeled or extracted" (
  run: Run,
  header: AnyHeader,
) {
  var machine = run.simulate()
  var other = Writer(machine.setup)
  other.bytes = header.bytes()
  other.record("RSTR", machine.places[0])
  other.take_planes(1)
  machine.append(other.bytes)
  expect_labels(machine)
  with_file(machine.file.bytes, () => expect_outcome(Model(machine), Wish {}, "out"))
}

// ## Arrays

test "any subset has the right planes, and the right reason for each hole" (run: Run, wish: Wish) {
  model = Model(run.simulate())
  with_file(model.machine.file.bytes, () => {
    expect_outcome(model, Wish { keeps_first: not wish.keeps_first }, "whole")
    expect_outcome(model, wish, "part")
  })
}

test "however stacks were retaken, any subset has the right takes and complete rounds" (
  design: SmallDesign,
  attempts: Attempts,
  wish: Wish,
) {
  model = Model(retaken_run(design, attempts))
  with_file(model.machine.file.bytes, () => {
    expect_outcome(model, Wish { keeps_first: true }, "first")
    expect_outcome(model, Wish {}, "last")
    expect_outcome(model, Wish { ..wish, is_complete: false }, "part")
    expect_outcome(model, Wish { ..wish, is_complete: true }, "complete")
  })
}

// ## TIFFs

test "any subset's TIFFs have the right rounds, pages, labels and map" (run: Run, wish: Wish) {
  model = Model(Run { ..run, actions: [Action.take_planes(5)] + run.actions }.simulate())
  with_file(model.machine.file.bytes, () => {
    expect_tiff_outcome(model, Wish { colors: wish.colors, depths: wish.depths }, "whole")
    expect_tiff_outcome(model, wish, "part")
  })
}

test "however stacks were retaken, TIFFs have the right takes, labels and complete rounds" (
  design: SmallDesign,
  attempts: Attempts,
  wish: Wish,
) {
  model = Model(retaken_run(design, attempts))
  with_file(model.machine.file.bytes, () => {
    expect_tiff_outcome(model, Wish { keeps_first: not wish.keeps_first }, "whole")
    expect_tiff_outcome(model, Wish { ..wish, is_complete: false }, "part")
    expect_tiff_outcome(model, Wish { ..wish, is_complete: true }, "complete")
  })
}

test "a position's TIFF is the same whichever others are asked for" (
  design: Design,
  attempts: Attempts,
  wish: Wish,
) {
  model = Model(retaken_run(Design { ..design, positions: 3 }, attempts))
  options = "--format tiff{Wish { ..wish, positions: [] }.options(model)}"
  with_file(model.machine.file.bytes, () => {
    _ = run_command("extract run all {options}")
    for positions in ["0", "1", "2", "2,0"] {
      _ = run_command("extract run {positions} {options} --position {positions}")
      var expected = tiffs_in("all")
      expected.retain((name, _) => positions.has(name[1]))
      expect tiffs_in(positions) == expected
    }
  })
}

// ## Rejected planes

test "whichever planes are rejected, both formats have the right planes, holes and rounds" (
  run: Run,
  wish: Wish,
  rejects: List<u8>,
) {
  machine = Run { ..run, actions: [Action.take_planes(2)] + run.actions }.simulate()
  model = Model(machine).rejecting(rejects)
  with_file(model.machine.file.bytes, () => {
    expect_outcome(model, Wish {}, "whole")
    expect_outcome(model, wish, "part")
    expect_tiff_outcome(model, wish, "tiffs")
  })
}

test "however stacks were retaken, rejecting planes leaves the right takes" (
  design: SmallDesign,
  attempts: Attempts,
  wish: Wish,
  rejects: List<u8>,
) {
  model = Model(retaken_run(design, attempts)).rejecting(rejects)
  with_file(model.machine.file.bytes, () => {
    expect_outcome(model, Wish { keeps_first: not wish.keeps_first }, "whole")
    expect_outcome(model, wish, "part")
    expect_tiff_outcome(model, wish, "tiffs")
  })
}

// The stacks whose filled cells in a folder's map come from several passes.
fn mixed_stacks_in(folder: Str) -> List<Text> {
  stacks = read_map(folder).filter(cell => cell.is_filled()).group_by(cell => copy cell.stack)
  stacks.filter_map((stack, filled) => {
    if filled.any(cell => cell.pass != filled[0].pass) { copy stack } else { none }
  })
}

test "however stacks were retaken, rejecting planes outside the subset mixes none of them" (
  design: SmallDesign,
  attempts: Attempts,
  keeps_first: Bool,
  rejects: List<u8>,
) {
  machine = retaken_run(Design { ..design, depths: 3 }, attempts)
  options = " --time 0-{machine.setup.rounds - 1}{if keeps_first { " --keep first" } else { "" }}"
  with_file(machine.file.bytes, () => {
    planes = read_labels()
    for (left_out, depths) in [("0", "1,2"), ("1", "0,2"), ("2", "0,1")] {
      outside = planes.filter(plane => plane.depth == left_out)
      if outside.is_empty() { continue }
      rejected = rejects.map(pick => " --reject {outside[pick % outside.size].plane}").join("")
      _ = extract_to("plain{depths}", "{options} --depth {depths}")
      _ = extract_to("out{depths}", "{options} --depth {depths}{rejected}")
      mixed_anyway = mixed_stacks_in("plain{depths}")
      expect mixed_stacks_in("out{depths}").all(stack => mixed_anyway.has(stack))
    }
  })
}
