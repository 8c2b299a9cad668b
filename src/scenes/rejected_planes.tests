// Leaving planes out with --reject.
import server/scenarios { run_command }
import ../main { with_file }
import ../microscope { Setup, Writer }
import ./expectations {
  expect_array, expect_pages, expect_summary, expect_tiffs, pixels_of, planes_in, refusal,
}
import ./results { extract_to, names_on_disk, page_labels, read_map, read_pixels }
import ./samples {
  doubtful_run, flawless_run, partly_retaken_run, restarted_run, stack_file, switched_off_run,
  twice_taken_run,
}

with scenarios

test "a rejected plane leaves a hole" {
  with_file(flawless_run(), () => {
    expect_summary("--reject 5", [
      "subset: position (2 of 2), time (2 of 2), color (2 of 2), depth (2 of 2)",
      "filled: 15",
      "holes:  1 rejected",
    ])
    expect_array("0 1 2 3 8 9 10 11 4 R 6 7 12 13 14 15")
  })
}

test "a round with a rejected hole isn't complete" {
  with_file(flawless_run(), () => {
    expect_summary("--reject 5 --complete", [
      "subset: position (2 of 2), time (1 of 2), color (2 of 2), depth (2 of 2)",
      "filled: 8",
      "holes:  none",
    ])
    expect_array("8 9 10 11 12 13 14 15")
  })
}

test "a TIFF labels its rejected holes, and doesn't end with a rejected round" {
  with_file(flawless_run(), () => {
    expect_tiffs("--reject 1,12-15", [
      "subset: position (2 of 2), time (2 of 2), color (2 of 2), depth (2 of 2)",
      "filled: 11",
      "holes:  1 rejected",
      "file:   p0.tif, 2 rounds",
      "file:   p1.tif, 1 round",
    ])
    expect_pages("p0.tif", "0 2 R 3 8 10 9 11")
    expect_pages("p1.tif", "4 6 5 7")
    expect page_labels("p0.tif")[2] == "p0 t0 phase z1 (rejected)"
  })
}

test "rejected planes may be repeated, out of order and outside the subset" {
  with_file(switched_off_run(), () => {
    expect_summary("--color GFP --position 2 --reject 10-28/18 --reject 0,10", [
      "subset: position (1 of 3), time (5 of 5), color (1 of 2), depth (2 of 2)",
      "filled: 3",
      "holes:  4 not_due, 2 rejected, 1 lost",
    ])
    expect_array("R 11 - - - R - - 41 42")
  })
}

test "another take fills a rejected plane's cell" {
  with_file(restarted_run(), () => {
    expect_summary("--reject 2,5,6", [
      "subset: position (2 of 2), time (3 of 3), color (1 of 1), depth (1 of 1)",
      "filled: 5",
      "holes:  1 rejected",
    ])
    expect_array("4 R 8 1 7 9")
  })
}

test "an array doesn't end with a rejected round" {
  with_file(restarted_run(), () => {
    expect_summary("--keep first --reject 0,8-9", [
      "subset: position (2 of 2), time (2 of 3), color (1 of 1), depth (1 of 1)",
      "filled: 4",
      "holes:  none",
    ])
    expect_array("4 2 1 3")
  })
}

test "rejecting a plane outside the subset doesn't splice a stack" {
  with_file(partly_retaken_run(), () => {
    expect_summary("--depth 1-3 --reject 0 --complete", [
      "subset: position (1 of 1), time (1 of 1), color (1 of 1), depth (3 of 4)",
      "filled: 3",
      "holes:  none",
    ])
    expect_array("1 2 3")
  })
}

test "if no pass is left whole, only the rejected planes' cells change" {
  with_file(partly_retaken_run(), () => {
    expect_summary("--reject 0,3", [
      "subset: position (1 of 1), time (1 of 1), color (1 of 1), depth (4 of 4)",
      "filled: 3",
      "holes:  1 rejected",
      "mixed:  1 stack",
    ])
    expect_array("4 1 2 R")
  })
}

test "rejecting a plane outside the subset can move its stack to another whole take" {
  with_file(twice_taken_run(), () => {
    expect_summary("--depth 1-2 --reject 3", [
      "subset: position (1 of 1), time (1 of 1), color (1 of 1), depth (2 of 3)",
      "filled: 2",
      "holes:  none",
    ])
    expect_array("1 2")
  })
}

test "rejecting a plane inside the subset and one outside it can mix a stack" {
  with_file(twice_taken_run(), () => {
    expect_summary("--depth 1-2 --reject 0,4", [
      "subset: position (1 of 1), time (1 of 1), color (1 of 1), depth (2 of 3)",
      "filled: 2",
      "holes:  none",
      "mixed:  1 stack",
    ])
    expect_array("1 5")

    expect run_command("extract run out")
      == refusal(`can't write the subset: "out": it already exists`)
    expect_array("1 5")
  })
}

test "rejecting a plane outside a TIFF doesn't splice its stack" {
  var file = stack_file(rounds: 1, depths: 3)
  file.take_planes(2)
  file.record("RSTR", [0, 0, 0, 0])
  file.take_planes(3)
  file.record("RSTR", [0, 0, 0, 2])
  file.take_planes(1)
  with_file(file.bytes, () => {
    expect_tiffs("--depth 1-2 --reject 2", [
      "subset: position (1 of 1), time (1 of 1), color (1 of 1), depth (2 of 3)",
      "filled: 2",
      "holes:  none",
      "file:   p0.tif, 1 round",
    ])
    expect_pages("p0.tif", "3 4")
  })
}

test "rejecting a damaged plane changes nothing" {
  var file = stack_file(rounds: 3, depths: 2)
  file.take_planes(6)
  with_file(file.bytes[..file.bytes.size - 1], () => {
    outcome = extract_to("out", " --reject 5")
    expect outcome == extract_to("plain")
    expect outcome.command.exit_code == 1
    expect outcome.command.stdout == """
      subset: position (1 of 1), time (3 of 3), color (1 of 1), depth (2 of 2)
      filled: 5
      holes:  1 damaged

      """
  })
}

test "a plane that the file doesn't have can't be rejected" {
  command = "extract run out --format {each("npy", "tiff")} --reject"
  with_file(flawless_run(), () => {
    before = names_on_disk()
    for planes in ["3,16", "0-16/3", "0-4294967295"] {
      expect run_command("{command} {planes}")
        == refusal("--reject has to be from 0 to 15 for this file")
    }

    expect names_on_disk() == before
  })

  with_file(Setup {}.header(), () => {
    expect run_command("{command} 0 --time 0")
      == refusal("--reject was given, but this file has no planes")
  })
}

test "the planes to reject are checked before the other options" {
  with_file(twice_taken_run(), () => {
    expect run_command("extract run out --time 9 --reject 6")
      == refusal("--reject has to be from 0 to 5 for this file")
  })
}

test "if every usable plane is rejected, only an array of listed rounds is written" {
  with_file(doubtful_run(), () => {
    command = "extract run out --reject 2"
    expect run_command(command) == refusal("every usable plane is rejected")
    expect run_command("{command} --complete") == refusal("every usable plane is rejected")
    expect run_command("{command} --format tiff") == refusal("no position has a plane to write")
    expect run_command("{command} -p 0 -t 1 -c phase").stdout.ends_with("1 rejected, 1 damaged\n")
  })
}

test "a file with no usable plane doesn't blame the rejections" {
  var file = Writer()
  file.take_planes(1)
  with_file(file.bytes[..file.bytes.size - 1], () => {
    expect run_command("extract run out --reject 0")
      == refusal("this file has no plane that's both intact and placed")
  })
}

// This looks only at the harm, and doesn't ask the model which take is right.
test "rejecting planes never extracts one, wastes another, or splices a stack needlessly" {
  // Planes 0 to 2 and 4 to 6 are whole takes, and 3 and 7 are retakes of the first depth.
  var file = stack_file(rounds: 1, depths: 3)
  for count in [3, 1, 3, 1] {
    file.record("RSTR", [0, 0, 0, 0])
    file.take_planes(count)
  }

  rejected = List.filled_by(8, number => number).filter(_ => each(false, true))
  options = rejected.map(number => " --reject {number}").join("")
  with_file(file.bytes, () => {
    outcome = extract_to("out", " --time 0 --keep {each("first", "last")}{options}")
    cells = read_map()
    planes = cells.map(cell => Size.of(try cell.plane.to_int()))
    expect read_pixels() == pixels_of(planes_in(cells))

    takes: List<List<Size>> = [[0, 3, 4, 7], [1, 5], [2, 6]]
    for depth, plane in planes {
      kept = takes[depth].filter(number => not rejected.has(number))
      expect if plane is some(number) { kept.has(number) } else { kept.is_empty() }
    }

    filled = [0, 1, 2].filter(depth => planes[depth] is not none)
    if [0, 4].any(first => filled.all(depth => not rejected.has(first + depth))) {
      expect [0, 4].any(first => filled.all(depth => planes[depth] == first + depth))
    } else {
      passes = Set.of(filled.map(depth => copy cells[depth].pass))
      expect outcome.command.stdout.contains("mixed:") == (passes.size > 1)
    }
  })
}
