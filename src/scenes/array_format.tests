// Extracting a subset as one array.
import server/scenarios { CommandResult, read_file, run_command }
import ../main { with_file }
import ../microscope { Setup }
import ./expectations { expect_array, refusal }
import ./results { read_map }
import ./samples { doubtful_run, doubtful_warnings, interrupted_run, muddled_run, stack_file }

with scenarios

test "a subset has the original pixels, and a map of its holes" {
  with_file(interrupted_run(), () => {
    stdout = """
      subset: position (2 of 2), time (3 of 3), color (2 of 2), depth (1 of 2)
      filled: 4
      holes:  4 not_due, 1 lost, 2 paused, 1 unrecorded

      """
    expect run_command("extract run out --depth 0") == CommandResult { stdout }
    expect read_file("out/map.csv") == """
      position,time,color,depth,status,plane,pass
      0,0,phase,0,filled,0,0
      0,0,GFP,0,not_due,,
      0,1,phase,0,lost,,
      0,1,GFP,0,filled,4,0
      0,2,phase,0,filled,7,1
      0,2,GFP,0,not_due,,
      1,0,phase,0,filled,1,0
      1,0,GFP,0,not_due,,
      1,1,phase,0,paused,,
      1,1,GFP,0,paused,,
      1,2,phase,0,unrecorded,,
      1,2,GFP,0,not_due,,

      """
    expect_array("0 - - 4 7 - 1 - - - - -")
  })
}

test "complete rounds and first takes can be asked for" {
  with_file(interrupted_run(), () => {
    outcome = run_command("extract run out -p 0 -c phase --complete --keep first")
    expect outcome.stdout.ends_with("filled: 2\nholes:  none\n")
    expect_array("7 8")  // Plane 6's pass has only half of the stack.
  })
}

test "a repeated option adds to the subset" {
  with_file(interrupted_run(), () => {
    expect run_command("extract run out -p 0 -c phase -z 0 -t 2 -t 0").exit_code == 0
    expect_array("7 0")
  })
}

test "uncertain and damaged planes aren't extracted" {
  with_file(doubtful_run(), () => {
    outcome = run_command("extract run out -c phase")
    expect (outcome.exit_code, outcome.stderr) == (1, doubtful_warnings)
    expect outcome.stdout.ends_with("2 uncertain, 2 contradicted, 1 damaged, 2 unrecorded\n")
    expect_array("- - 2 - - - - -")
  })
}

test "a hole that an unplaced plane could fill is uncertain, whatever else befell it" {
  with_file(muddled_run(), () => {
    outcome = run_command("extract run out --time 0-7")
    expect outcome.stdout == """
      subset: position (1 of 1), time (8 of 8), color (1 of 1), depth (1 of 1)
      filled: 2
      holes:  3 uncertain, 3 unrecorded

      """
    expect outcome.exit_code == 1 and outcome.stderr.contains("damaged or cut short")
    expect_array("0 - - 4 - - - -")
    expect read_map().map(row => copy row.status).join(" ")
      == "filled uncertain uncertain filled uncertain unrecorded unrecorded unrecorded"
  })
}

test "the holes inside a contradiction are called so, though it ends before it starts" {
  var file = stack_file(rounds: 10, depths: 1)
  file.take_planes(2)
  file.record("RSTR", [0, 5, 0, 0])
  file.take_planes(3)
  file.record("MARK", [0, 3, 0, 0])
  with_file(file.bytes, () => {
    stdout = """
      subset: position (1 of 1), time (10 of 10), color (1 of 1), depth (1 of 1)
      filled: 2
      holes:  6 contradicted, 2 unrecorded

      """
    stderr = """
      plane-sorter: after 2 planes, the records don't add up
      plane-sorter: 3 planes are uncertain and left unplaced

      """
    expect run_command("extract run out --time 0-9")
      == CommandResult { exit_code: 1, stdout, stderr }

    expect_array("0 1 - - - - - - - -")
    expect read_map()[2..8].all(cell => cell.status == "contradicted")
  })
}

test "a request that can't be met writes nothing" {
  with_file(Setup { rounds: 1 << 27, depths: 1 << 27 }.header(), () => {
    expect run_command("extract run out")
      == refusal("this file has no plane that's both intact and placed")
    expect run_command("extract run out -p 2")
      == refusal("--position has to be from 0 to 1 for this file")
    expect run_command("extract run out -t 0-99999999")
      == refusal("this subset is too large for any disk")
    expect run_command("extract run out -t 3-1").stderr.contains("must be like 3, 0-9")
    expect read_file("out/map.csv") is none
  })
}

test "of a request's faults, the first in the order of the axes is refused" {
  with_file(Setup {}.header(), () => {
    for (options, message) in [
      ("-z 9 -c RFP -t 9 -p 9", "--position has to be from 0 to 1 for this file"),
      ("-z 9 -c RFP -t 9", "--time has to be from 0 to 2 for this file"),
      ("-z 9 -c RFP -t 0", `this file has no color named "RFP"`),
      ("-z 9 -t 0", "--depth has to be from 0 to 1 for this file"),
    ] {
      expect run_command("extract run out {options}") == refusal(message)
      expect run_command("extract run out {options} --format tiff") == refusal(message)
    }

    // Only an array needs a plane to tell where its rounds end.
    expect run_command("extract run out -c RFP")
      == refusal("this file has no plane that's both intact and placed")
    expect run_command("extract run out -c RFP --format tiff")
      == refusal(`this file has no color named "RFP"`)
  })
}
