// The rounds that --complete keeps.
import server/scenarios { run_command }
import ../main { with_file }
import ../microscope { Setup, Writer }
import ./expectations { expect_array, expect_passes, expect_summary, refusal }
import ./samples { alternating_run, split_run }

with scenarios

test "a round with a mixed stack isn't complete" {
  with_file(split_run(), () => {
    expect_summary("--complete", [
      "subset: position (1 of 1), time (1 of 2), color (1 of 1), depth (3 of 3)",
      "filled: 3",
      "holes:  none",
    ])
    expect_array("4 5 6")
    expect_passes("1 1 1")
  })
}

test "only the depths that are asked for can make a stack mixed" {
  with_file(split_run(), () => {
    expect_summary("--complete --depth 1-2", [
      "subset: position (1 of 1), time (2 of 2), color (1 of 1), depth (2 of 3)",
      "filled: 4",
      "holes:  none",
    ])
    expect_array("2 3 5 6")
    expect_passes("1 1 1 1")
  })
}

test "rounds of alternating colors are complete" {
  with_file(alternating_run(), () => {
    expect_summary("--complete", [
      "subset: position (1 of 1), time (5 of 5), color (2 of 2), depth (1 of 1)",
      "filled: 5",
      "holes:  5 not_due",
    ])
    expect_array("0 - - 1 2 - - 3 4 -")
    expect_passes("0 0 0 0 0")
  })
}

test "a round in which nothing of the subset is due isn't complete" {
  with_file(alternating_run(), () => {
    expect_summary("--complete --color RFP", [
      "subset: position (1 of 1), time (2 of 5), color (1 of 2), depth (1 of 1)",
      "filled: 2",
      "holes:  none",
    ])
    expect_array("1 3")
    expect_passes("0 0")
  })
}

test "a vast round is judged without going through the cells that aren't due" {
  colors: List<(Text, u32, u32)> = [("GFP", 1, 1), ("RFP", 1, 0)]
  var file = Writer(Setup { positions: 1 << 26, rounds: 2, depths: 1 << 26, colors })
  file.take_planes(1)
  with_file(file.bytes, () => {
    expect run_command("extract run out --complete{each("", " --color GFP")}") == refusal(
      "every round of this subset lacks a due plane, has a mixed stack or has nothing due"
    )
  })
}

test "a lost plane costs its own round, and a color that isn't due costs none" {
  var file = Writer(Setup { positions: 1, rounds: 4, colors: [("phase", 1, 0), ("GFP", 2, 0)] })
  file.take_planes(8)
  file.record("LOST", [1, 1])
  file.take_planes(3)
  with_file(file.bytes, () => {
    expect_summary("--complete", [
      "subset: position (1 of 1), time (3 of 4), color (2 of 2), depth (2 of 2)",
      "filled: 8",
      "holes:  4 not_due",
    ])
    expect_array("0 1 2 3 4 5 - - 9 10 - -")
    expect_passes("0 0 0 0 0 0 0 0")
  })
}
