// An extraction is whole or absent, and harms nothing, whatever happens while it runs.
import sim
import unix
import server/scenarios {
  check_all_or_nothing, check_concurrent, main_host, read_file_bytes, run_command, start_command,
}
import ../main { with_file }
import ../microscope { Setup }
import ../model { Model }
import ../researcher { Outcome, Wish }
import ../simulator { Simulator }
import ./expectations { expect_array, expect_pages, refusal }
import ./results { extract_to, names_on_disk }
import ./samples { interrupted_run }

with scenarios

test "an extraction replaces neither the input nor an earlier extraction" {
  with_file(interrupted_run(), () => {
    expect run_command("extract run out -p 0 -t 0 -c phase -z 0").exit_code == 0
    for name in ["run", "out"] {
      expect run_command("extract run {name}")
        == refusal("can't write the subset: \"{name}\": it already exists")
    }

    expect read_file_bytes("run") == interrupted_run()
    expect_array("0")
  })
}

test "whatever fails, an extraction appears whole or not at all" {
  with_file(interrupted_run(), () => check_all_or_nothing("extract run out"))
}

test "whatever fails, the TIFFs all appear or none does" {
  with_file(interrupted_run(), () => check_all_or_nothing("extract run out --format tiff"))
}

test "two extractions to one folder don't mix" {
  with_file(interrupted_run(), () => {
    check_concurrent("extract run out -p 0", "extract run out -p 1", busy: ["busy"])
  })
}

test "an array and TIFFs that go to one folder don't mix" {
  with_file(interrupted_run(), () => {
    check_concurrent("extract run out --format npy", "extract run out --format tiff", busy: [
      "busy",
    ])
  })
}

// ## Signals

// Sends the signal at each of an extraction's file operations in turn. Expects that it leaves
// nothing, or else just these names, and then calls `expect_whole`.
fn signal_everywhere(signal: unix.SignalKind, options: Str, names: [Text], expect_whole: fn()) {
  var operation = 1, is_past_end = false
  while not is_past_end {
    with_file(interrupted_run(), () => {
      before = names_on_disk()
      process = start_command("extract run out {options}")
      (exit_code, sent) = sim.pause_at_file_operation(
        operation,
        1m,
        () => process.wait_for_exit(2m),
        _ => process.signal(signal),
      )
      added = names_on_disk().filter(name => not before.has(name))
      if exit_code == 0 or not added.is_empty() {
        expect added == names
        expect_whole()
      }

      is_past_end = sent is none
    })

    operation += 1
  }
}

test "wherever a signal stops an extraction, it leaves the whole folder or nothing" {
  signal = each<unix.SignalKind>(:int, :term, :hup)
  names: List<Text> = ["out", "out/map.csv", "out/pixels.npy"]
  signal_everywhere(signal, "-p 0 -t 0 -c phase -z 0", names, () => { expect_array("0") })
}

test "wherever a signal stops the TIFFs, it leaves all of them or nothing" {
  names: List<Text> = ["out", "out/map.csv", "out/p0.tif", "out/p1.tif"]
  signal_everywhere(:int, "--format tiff -t 0 -c phase -z 0", names, () => {
    expect_pages("p0.tif", "0")
    expect_pages("p1.tif", "1")
  })
}

// ## A file that changes while it's in use

// Changes the file in place before each file operation of an extraction in turn. Returns what came
// of each, without repeats in a row.
fn outcomes_when_changed(before: Simulator, after: Simulator) -> List<Outcome> {
  var outcomes = List<Outcome>(), is_past_end = false
  while not is_past_end {
    with_file(before.file.bytes, () => {
      (outcome, change) = sim.pause_at_file_operation(
        outcomes.size + 1,
        1m,
        () => extract_to("out"),
        _ => main_host().edit_disk(disk => disk.files["run"] = after.file.bytes),
      )
      outcomes.push(outcome)
      is_past_end = change is none
    })
  }

  outcomes.dedup()
  outcomes
}

fn three_planes() -> Simulator {
  var machine = Simulator(Setup {})
  machine.act(:take_planes(3))
  machine
}

test "a file that's still being written is read as it was at the start" {
  var longer = three_planes()
  longer.act(:take_planes(2))
  expect outcomes_when_changed(three_planes(), longer)
    == [Wish {}.outcome(Model(longer)), Wish {}.outcome(Model(three_planes()))]
}

test "pixels that change during an extraction are never written out" {
  var spoiled = three_planes()
  spoiled.spoil(170)
  expect outcomes_when_changed(three_planes(), spoiled) == [
    Wish {}.outcome(Model(spoiled)),
    Outcome { command: refusal("run: it has changed since it was read") },
    Wish {}.outcome(Model(three_planes())),
  ]
}
