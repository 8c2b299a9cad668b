// Stacks that were taken again.
import server/scenarios { run_command }
import ../main { with_file }
import ./expectations { expect_array, expect_passes, expect_summary }
import ./samples { split_run, stack_file }

with scenarios

test "a whole stack isn't spliced with part of a later take" {
  var file = stack_file(rounds: 2, depths: 4)
  file.take_planes(4)
  file.record("RSTR", [0, 0, 0, 0])
  file.take_planes(2)
  with_file(file.bytes, () => {
    expect_summary("--complete", [
      "subset: position (1 of 1), time (1 of 2), color (1 of 1), depth (4 of 4)",
      "filled: 4",
      "holes:  none",
    ])
    expect_array("0 1 2 3")
    expect_passes("0 0 0 0")
  })
}

test "a whole stack isn't spliced with part of an earlier take" {
  var file = stack_file(rounds: 2, depths: 5)
  file.take_planes(9)
  file.record("PAUS", [0, 1, 0, 4, 0, 1, 0, 0])
  file.take_planes(5)
  with_file(file.bytes, () => {
    expect_summary("--keep first", [
      "subset: position (1 of 1), time (2 of 2), color (1 of 1), depth (5 of 5)",
      "filled: 10",
      "holes:  none",
    ])
    expect_array("0 1 2 3 4 9 10 11 12 13")
    expect_passes("0 0 0 0 0 1 1 1 1 1")
  })
}

test "a stack that no pass has whole is filled place by place, and called mixed" {
  with_file(split_run(), () => {
    expect_summary("", [
      "subset: position (1 of 1), time (2 of 2), color (1 of 1), depth (3 of 3)",
      "filled: 6",
      "holes:  none",
      "mixed:  1 stack",
    ])
    expect_array("0 2 3 4 5 6")
    expect_passes("0 1 1 1 1 1")
  })
}

test "a mixed stack counts as often as it's asked for" {
  with_file(split_run(), () => {
    expect run_command("extract run a -t 0,1,0").stdout.ends_with("mixed:  2 stacks\n")
    expect run_command("extract run b -z 0,1,0").stdout.ends_with("mixed:  1 stack\n")
    expect run_command("extract run c -z 1,2").stdout.ends_with("holes:  none\n")
  })
}

test "a mixed stack's cells come in the order that they're asked for" {
  with_file(split_run(), () => {
    expect_summary("--time 0,0 --depth 2,0", [
      "subset: position (1 of 1), time (2 of 2), color (1 of 1), depth (2 of 3)",
      "filled: 4",
      "holes:  none",
      "mixed:  2 stacks",
    ])
    expect_array("3 0 3 0")
  })
}
