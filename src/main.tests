// These tests run the real main on a simulated machine.
import server/scenarios { CommandResult, read_file, read_file_bytes, run_command, write_file }
import ./microscope { AnyHeader, Setup, Writer }
import ./model { Model }
import ./researcher { TiffOutcome, Wish }
import ./scenes/expectations {
  expect_array, expect_pages, expect_summary, expect_tiffs, pixels_of, planes_in, refusal,
}
import ./scenes/results {
  extract_to, label_rows, names_on_disk, page_labels, read_labels, read_map, read_pixels,
}
import ./scenes/samples {
  doubtful_run, flawless_run, partly_retaken_run, restarted_run, stack_file, switched_off_run,
}
import ./simulator { Action, Design, OneToFive, Simulator }
import ./viewer

// Runs a scene on a machine where these bytes are the file "run".
pub fn with_file(bytes: [u8], scene: fn()) {
  scenarios.run(main, autostart: false, () => {
    write_file("run", bytes)
    scene()
  })
}

test "a file that can't be read is refused" with scenarios {
  with_file("some notes", () => {
    expect run_command("label run") == refusal("this isn't a microscope file")
    expect run_command("label other") == refusal("other: no such file or folder")

    write_file("runs/monday", "")
    expect run_command("label runs") == refusal("runs: it's a folder")
  })
}

// ## Rejected planes

test "a rejected plane leaves a hole" with scenarios {
  with_file(flawless_run(), () => {
    expect_summary("--reject 5", [
      "subset: position (2 of 2), time (2 of 2), color (2 of 2), depth (2 of 2)",
      "filled: 15",
      "holes:  1 rejected",
    ])
    expect_array("0 1 2 3 8 9 10 11 4 R 6 7 12 13 14 15")
  })
}

test "a round with a rejected hole isn't complete" with scenarios {
  with_file(flawless_run(), () => {
    expect_summary("--reject 5 --complete", [
      "subset: position (2 of 2), time (1 of 2), color (2 of 2), depth (2 of 2)",
      "filled: 8",
      "holes:  none",
    ])
    expect_array("8 9 10 11 12 13 14 15")
  })
}

test "a TIFF labels its rejected holes, and doesn't end with a rejected round" with scenarios {
  with_file(flawless_run(), () => {
    expect_tiffs("--reject 1,12-15", [
      "subset: position (2 of 2), time (2 of 2), color (2 of 2), depth (2 of 2)",
      "filled: 11",
      "holes:  1 rejected",
      "file:   p0.tif, 2 rounds",
      "file:   p1.tif, 1 round",
    ])
    expect_pages("p0.tif", "0 2 R 3 8 10 9 11")
    expect_pages("p1.tif", "4 6 5 7")
    expect page_labels("p0.tif")[2] == "p0 t0 phase z1 (rejected)"
  })
}

test "rejected planes may be repeated, out of order and outside the subset" with scenarios {
  with_file(switched_off_run(), () => {
    expect_summary("--color GFP --position 2 --reject 10-28/18 --reject 0,10", [
      "subset: position (1 of 3), time (5 of 5), color (1 of 2), depth (2 of 2)",
      "filled: 3",
      "holes:  4 not_due, 2 rejected, 1 lost",
    ])
    expect_array("R 11 - - - R - - 41 42")
  })
}

test "another take fills a rejected plane's cell" with scenarios {
  with_file(restarted_run(), () => {
    expect_summary("--reject 2,5,6", [
      "subset: position (2 of 2), time (3 of 3), color (1 of 1), depth (1 of 1)",
      "filled: 5",
      "holes:  1 rejected",
    ])
    expect_array("4 R 8 1 7 9")
  })
}

test "an array doesn't end with a rejected round" with scenarios {
  with_file(restarted_run(), () => {
    expect_summary("--keep first --reject 0,8-9", [
      "subset: position (2 of 2), time (2 of 3), color (1 of 1), depth (1 of 1)",
      "filled: 4",
      "holes:  none",
    ])
    expect_array("4 2 1 3")
  })
}

test "rejecting a plane outside the subset doesn't splice a stack" with scenarios {
  with_file(partly_retaken_run(), () => {
    expect_summary("--depth 1-3 --reject 0 --complete", [
      "subset: position (1 of 1), time (1 of 1), color (1 of 1), depth (3 of 4)",
      "filled: 3",
      "holes:  none",
    ])
    expect_array("1 2 3")
  })
}

test "if no pass is left whole, only the rejected planes' cells change" with scenarios {
  with_file(partly_retaken_run(), () => {
    expect_summary("--reject 0,3", [
      "subset: position (1 of 1), time (1 of 1), color (1 of 1), depth (4 of 4)",
      "filled: 3",
      "holes:  1 rejected",
      "mixed:  1 stack",
    ])
    expect_array("4 1 2 R")
  })
}

test "rejecting a plane outside a TIFF doesn't splice its stack" with scenarios {
  var file = stack_file(rounds: 1, depths: 3)
  file.take_planes(2)
  file.record("RSTR", [0, 0, 0, 0])
  file.take_planes(3)
  file.record("RSTR", [0, 0, 0, 2])
  file.take_planes(1)
  with_file(file.bytes, () => {
    expect_tiffs("--depth 1-2 --reject 2", [
      "subset: position (1 of 1), time (1 of 1), color (1 of 1), depth (2 of 3)",
      "filled: 2",
      "holes:  none",
      "file:   p0.tif, 1 round",
    ])
    expect_pages("p0.tif", "3 4")
  })
}

test "rejecting a damaged plane changes nothing" with scenarios {
  var file = stack_file(rounds: 3, depths: 2)
  file.take_planes(6)
  with_file(file.bytes[..file.bytes.size - 1], () => {
    outcome = extract_to("out", " --reject 5")
    expect outcome == extract_to("plain")
    expect outcome.command.exit_code == 1
    expect outcome.command.stdout == """
      subset: position (1 of 1), time (3 of 3), color (1 of 1), depth (2 of 2)
      filled: 5
      holes:  1 damaged

      """
  })
}

test "a plane that the file doesn't have can't be rejected" with scenarios {
  command = "extract run out --format {each("npy", "tiff")} --reject"
  with_file(flawless_run(), () => {
    before = names_on_disk()
    for planes in ["3,16", "0-16/3", "0-4294967295"] {
      expect run_command("{command} {planes}")
        == refusal("--reject has to be from 0 to 15 for this file")
    }

    expect names_on_disk() == before
  })

  with_file(Setup {}.header(), () => {
    expect run_command("{command} 0 --time 0")
      == refusal("--reject was given, but this file has no planes")
  })
}

test "if every usable plane is rejected, only an array of listed rounds is written" with scenarios {
  with_file(doubtful_run(), () => {
    command = "extract run out --reject 2"
    expect run_command(command) == refusal("every usable plane is rejected")
    expect run_command("{command} --complete") == refusal("every usable plane is rejected")
    expect run_command("{command} --format tiff") == refusal("no position has a plane to write")
    expect run_command("{command} -p 0 -t 1 -c phase").stdout.ends_with("1 rejected, 1 damaged\n")
  })
}

test "a file with no usable plane doesn't blame the rejections" with scenarios {
  var file = Writer()
  file.take_planes(1)
  with_file(file.bytes[..file.bytes.size - 1], () => {
    expect run_command("extract run out --reject 0")
      == refusal("this file has no plane that's both intact and placed")
  })
}

// ## Generated runs, against what a simulated microscope really did

fn simulated_run(design: Design, actions: [Action]) -> Simulator {
  var machine = Simulator(design.setup())
  for action in actions { machine.act(action) }
  machine
}

// Whether the file is left with a whole and exact record of an action.
fn is_exact(action: Action) -> Bool {
  action is :take_planes(_) | :lose(_) | :mark | :pause(_) | :skip | :restart(_)
}

fn is_recorded(action: Action) -> Bool { is_exact(action) or action is :lose_vaguely(_, _) }

test "skips, pauses, restarts and counted losses leave every label right" (
  design: Design,
  actions: List<Action>,
) with scenarios {
  machine = simulated_run(design, actions.filter(is_exact))
  with_file(machine.file.bytes, () => {
    outcome = run_command("label run")
    expect outcome.exit_code == 0
    expect label_rows(outcome.stdout).map(row => copy row.place) == machine.truth.values()
  })
}

test "an unrecorded loss unplaces its own stretch, and no other" (
  design: Design,
  actions: List<Action>,
) with scenarios {
  machine =
    simulated_run(design, actions.filter(each => is_exact(each) or each is :lose_silently(_)))
  with_file(machine.file.bytes, () => {
    outcome = run_command("label run")
    expect outcome.exit_code == if machine.has_revealed_move() { 1 } else { 0 }

    rows = label_rows(outcome.stdout)
    expect rows.map(row => copy row.offset) == machine.truth.keys()
    for row in rows {
      match machine.counting_at(row.offset) {
        :right => expect row.status == "placed" and row.place == machine.truth[row.offset]
        :revealed_wrong => expect row.status == "uncertain" and row.place == ",,,"
        :secretly_wrong => expect row.status == "placed"  // The file looks like one with no loss.
      }
    }
  })
}

test "after an unrecorded move, the map shows doubt wherever an unplaced plane was really taken" (
  design: Design,
  before: List<Action>,
  move: (OneToFive, Bool),
  after: List<Action>,
) with scenarios {
  (steps, is_back) = move
  silent: Action = if is_back { :go_back_silently(steps) } else { :lose_silently(steps) }
  actions = before.filter(is_recorded) + [:take_planes(1), silent, :take_planes(1)]
  machine = simulated_run(design, actions + after.filter(is_recorded) + [Action.mark])
  with_file(machine.file.bytes, () => {
    _ = run_command("extract run out --time 0-{machine.setup.rounds - 1}")
    statuses = Map.of(read_map(), cell => (copy cell.place, copy cell.status))
    for row in read_labels() {
      if row.note.ends_with("don't add up") and machine.counting_at(row.offset) == :revealed_wrong {
        expect statuses[machine.truth[row.offset]] is "contradicted" | "uncertain" | "filled"
      }
    }
  })
}

test "whatever happens, no plane is mislabeled or extracted to the wrong cell" (
  design: Design,
  actions: List<Action>,
  spoiled_bytes: List<u16>,
) with scenarios {
  var machine = simulated_run(design, [Action.take_planes(2)] + actions)
  for at in spoiled_bytes.first_items(3) { machine.spoil(at) }

  with_file(machine.file.bytes, () => {
    var usable = Map<Text, List<Size>>()
    for number, row in read_labels() {
      if row.status == "uncertain" { continue }
      place = row.place
      if machine.counting_at(row.offset) == :right { expect place == machine.truth[row.offset] }
      if row.pixels == "intact" { usable.get_or_insert(place, []).push(number) }
    }

    expect_extraction(Model(machine), usable)
  })
}

// Expects that these places, and no others, are filled, each with the one of these planes of the
// file that the model chooses.
fn expect_extraction(model: Model, usable: Map<Text, List<Size>>) {
  (setup, file) = (model.machine.setup, model.machine.file.bytes)
  places = Map.of(model.machine.places, place => (model.machine.cells_of(place), place))
  planes = read_labels()
  outcome = run_command("extract run out --time 0-{setup.rounds - 1}")
  expect outcome.stdout.contains("filled: {usable.size}\n")
  var pixels = List<u8>()
  for cell in read_map() {
    place = cell.place
    if usable.get(place) is some(numbers) {
      number = model.cell(places[place], false).plane else panic("the model has a hole here")
      expect numbers.has(number) and cell.is_filled() and cell.plane == "{number}"
      offset = planes[number].offset.to_int() else panic("an offset is a number")
      pixels.extend(file[offset..offset + setup.plane_size()])
    } else {
      expect not cell.is_filled() and cell.plane == "" and cell.pass == ""
      pixels.grow_by(setup.plane_size(), 0)
    }
  }

  expect read_pixels() == pixels
}

// ## Generated runs, against all that a model says of them

data Run { design: Design, actions: List<Action>, spoiled_bytes: List<u16>, unwritten: u8? }

fn Run.simulate(self) -> Simulator {
  var machine = simulated_run(@design, @actions)
  if @unwritten is some(count) { machine.tear(count) }
  for at in @spoiled_bytes.first_items(3) { machine.spoil(at) }
  machine
}

fn expect_labels(machine: Simulator) {
  model = Model(machine)
  with_file(machine.file.bytes, () => {
    expect run_command("label run") == CommandResult {
      exit_code: model.exit_code(),
      stdout: model.labels(),
      stderr: model.warnings(),
    }
  })
}

test "every readable plane is found, and is placed if only one place fits" (run: Run)
    with scenarios {
  expect_labels(run.simulate())
}

test "however a run ends, no plane of a run that's appended is taken for its own" (
  run: Run,
  other: Run,
) with scenarios {
  var machine = run.simulate()
  machine.append(other.simulate().file.bytes)
  expect_labels(machine)
}

test "whatever values an appended header holds, no plane after it is labeled or extracted" (
  run: Run,
  header: AnyHeader,
) with scenarios {
  var machine = run.simulate()
  var other = Writer(machine.setup)
  other.bytes = header.bytes()
  other.record("RSTR", machine.places[0])
  other.take_planes(1)
  machine.append(other.bytes)
  expect_labels(machine)
  with_file(machine.file.bytes, () => expect_outcome(Model(machine), Wish {}, "out"))
}

fn expect_outcome(model: Model, wish: Wish, folder: Str) {
  expect extract_to(folder, wish.options(model)) == wish.outcome(model)
}

test "any subset has the right planes, and the right reason for each hole" (run: Run, wish: Wish)
    with scenarios {
  model = Model(run.simulate())
  with_file(model.machine.file.bytes, () => {
    expect_outcome(model, Wish { keeps_first: not wish.keeps_first }, "whole")
    expect_outcome(model, wish, "part")
  })
}

// Those runs seldom take a stack twice. These go over a small plan again and again.
data Attempt { planes: u8, mishap: Action?, restart_at: u8? }
type Attempts = List<Attempt> where 2 <= it.size <= 4
type SmallDesign = Design where it.positions <= 2 and it.rounds <= 3 and it.depths >= 2

fn retaken_run(design: Design, attempts: Attempts) -> Simulator {
  var machine = Simulator(design.setup())
  for attempt in attempts {
    for _ in 0..=Int(attempt.planes) % machine.places.size { machine.act(:take_planes(1)) }
    if attempt.mishap is some(action) { machine.act(action) }
    machine.act(:take_planes(1))
    machine.act(:restart(attempt.restart_at else 0))
  }

  machine
}

test "however stacks were retaken, any subset has the right takes and complete rounds" (
  design: SmallDesign,
  attempts: Attempts,
  wish: Wish,
) with scenarios {
  model = Model(retaken_run(design, attempts))
  with_file(model.machine.file.bytes, () => {
    expect_outcome(model, Wish { keeps_first: true }, "first")
    expect_outcome(model, Wish {}, "last")
    expect_outcome(model, Wish { ..wish, is_complete: false }, "part")
    expect_outcome(model, Wish { ..wish, is_complete: true }, "complete")
  })
}

// The bytes of each file in a folder, apart from the map.
fn tiffs_in(folder: Str) -> Map<Text, List<u8>> {
  Map.of_pairs(names_on_disk().filter_map(path => {
    name = try path.strip_prefix("{folder}/")
    if name == "map.csv" { none } else { (copy name, try read_file_bytes(path)) }
  }))
}

fn expect_tiff_outcome(model: Model, wish: Wish, folder: Str) {
  command = run_command("extract run {folder} --format tiff{wish.options(model)}")
  files = Map.of_pairs(tiffs_in(folder).map((name, bytes) => (copy name, viewer.open(bytes))))
  expect TiffOutcome { command, map: read_file("{folder}/map.csv"), files }
    == wish.tiff_outcome(model)
}

test "any subset's TIFFs have the right rounds, pages, labels and map" (run: Run, wish: Wish)
    with scenarios {
  model = Model(Run { ..run, actions: [Action.take_planes(5)] + run.actions }.simulate())
  with_file(model.machine.file.bytes, () => {
    expect_tiff_outcome(model, Wish { colors: wish.colors, depths: wish.depths }, "whole")
    expect_tiff_outcome(model, wish, "part")
  })
}

test "however stacks were retaken, TIFFs have the right takes, labels and complete rounds" (
  design: SmallDesign,
  attempts: Attempts,
  wish: Wish,
) with scenarios {
  model = Model(retaken_run(design, attempts))
  with_file(model.machine.file.bytes, () => {
    expect_tiff_outcome(model, Wish { keeps_first: not wish.keeps_first }, "whole")
    expect_tiff_outcome(model, Wish { ..wish, is_complete: false }, "part")
    expect_tiff_outcome(model, Wish { ..wish, is_complete: true }, "complete")
  })
}

test "a position's TIFF is the same whichever others are asked for" (
  design: Design,
  attempts: Attempts,
  wish: Wish,
) with scenarios {
  model = Model(retaken_run(Design { ..design, positions: 3 }, attempts))
  options = "--format tiff{Wish { ..wish, positions: [] }.options(model)}"
  with_file(model.machine.file.bytes, () => {
    _ = run_command("extract run all {options}")
    for positions in ["0", "1", "2", "2,0"] {
      _ = run_command("extract run {positions} {options} --position {positions}")
      var expected = tiffs_in("all")
      expected.retain((name, _) => positions.has(name[1]))
      expect tiffs_in(positions) == expected
    }
  })
}

test "whichever planes are rejected, both formats have the right planes, holes and rounds" (
  run: Run,
  wish: Wish,
  rejects: List<u8>,
) with scenarios {
  machine = Run { ..run, actions: [Action.take_planes(2)] + run.actions }.simulate()
  model = Model(machine).rejecting(rejects)
  with_file(model.machine.file.bytes, () => {
    expect_outcome(model, Wish {}, "whole")
    expect_outcome(model, wish, "part")
    expect_tiff_outcome(model, wish, "tiffs")
  })
}

test "however stacks were retaken, rejecting planes leaves the right takes" (
  design: SmallDesign,
  attempts: Attempts,
  wish: Wish,
  rejects: List<u8>,
) with scenarios {
  model = Model(retaken_run(design, attempts)).rejecting(rejects)
  with_file(model.machine.file.bytes, () => {
    expect_outcome(model, Wish { keeps_first: not wish.keeps_first }, "whole")
    expect_outcome(model, wish, "part")
    expect_tiff_outcome(model, wish, "tiffs")
  })
}

// This looks only at the harm, and doesn't ask the model which take is right.
test "rejecting planes never extracts one, wastes another, or splices a stack needlessly"
    with scenarios {
  // Planes 0 to 2 and 4 to 6 are whole takes, and 3 and 7 are retakes of the first depth.
  var file = stack_file(rounds: 1, depths: 3)
  for count in [3, 1, 3, 1] {
    file.record("RSTR", [0, 0, 0, 0])
    file.take_planes(count)
  }

  rejected = List.filled_by(8, number => number).filter(_ => each(false, true))
  options = rejected.map(number => " --reject {number}").join("")
  with_file(file.bytes, () => {
    outcome = extract_to("out", " --time 0 --keep {each("first", "last")}{options}")
    cells = read_map()
    planes = cells.map(cell => Size.of(try cell.plane.to_int()))
    expect read_pixels() == pixels_of(planes_in(cells))

    takes: List<List<Size>> = [[0, 3, 4, 7], [1, 5], [2, 6]]
    for depth, plane in planes {
      kept = takes[depth].filter(number => not rejected.has(number))
      expect if plane is some(number) { kept.has(number) } else { kept.is_empty() }
    }

    filled = [0, 1, 2].filter(depth => planes[depth] is not none)
    if [0, 4].any(first => filled.all(depth => not rejected.has(first + depth))) {
      expect [0, 4].any(first => filled.all(depth => planes[depth] == first + depth))
    } else {
      passes = Set.of(filled.map(depth => copy cells[depth].pass))
      expect outcome.command.stdout.contains("mixed:") == (passes.size > 1)
    }
  })
}

// The stacks whose filled cells in a folder's map come from several passes.
fn mixed_stacks_in(folder: Str) -> List<Text> {
  stacks = read_map(folder).filter(cell => cell.is_filled()).group_by(cell => copy cell.stack)
  stacks.filter_map((stack, filled) => {
    if filled.any(cell => cell.pass != filled[0].pass) { copy stack } else { none }
  })
}

test "however stacks were retaken, rejecting planes outside the subset mixes none of them" (
  design: SmallDesign,
  attempts: Attempts,
  keeps_first: Bool,
  rejects: List<u8>,
) with scenarios {
  machine = retaken_run(Design { ..design, depths: 3 }, attempts)
  options = " --time 0-{machine.setup.rounds - 1}{if keeps_first { " --keep first" } else { "" }}"
  with_file(machine.file.bytes, () => {
    planes = read_labels()
    for (left_out, depths) in [("0", "1,2"), ("1", "0,2"), ("2", "0,1")] {
      outside = planes.filter(plane => plane.depth == left_out)
      if outside.is_empty() { continue }
      rejected = rejects.map(pick => " --reject {outside[pick % outside.size].plane}").join("")
      _ = extract_to("plain{depths}", "{options} --depth {depths}")
      _ = extract_to("out{depths}", "{options} --depth {depths}{rejected}")
      mixed_anyway = mixed_stacks_in("plain{depths}")
      expect mixed_stacks_in("out{depths}").all(stack => mixed_anyway.has(stack))
    }
  })
}
