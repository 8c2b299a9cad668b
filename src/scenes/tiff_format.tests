// Extracting a TIFF for each position.
import server/scenarios { read_file, run_command }
import ../main { with_file }
import ../microscope { Setup, Writer }
import ./expectations { expect_pages, expect_tiffs, refusal }
import ./results { names_on_disk, page_labels }
import ./samples { flawless_run, late_run, split_run, stack_file, switched_off_run }

with scenarios

test "in a position's TIFF, color varies fastest, then depth and then round" {
  with_file(flawless_run(), () => {
    expect_tiffs("", [
      "subset: position (2 of 2), time (2 of 2), color (2 of 2), depth (2 of 2)",
      "filled: 16",
      "holes:  none",
      "file:   p0.tif, 2 rounds",
      "file:   p1.tif, 2 rounds",
    ])
    expect_pages("p1.tif", "4 6 5 7 12 14 13 15")
    expect page_labels("p1.tif")[..3] == ["p1 t0 phase z0", "p1 t0 GFP z0", "p1 t0 phase z1"]
  })
}

test "each position's TIFF ends with its own last round" {
  with_file(switched_off_run(), () => {
    expect_tiffs("", [
      "subset: position (3 of 3), time (5 of 5), color (2 of 2), depth (2 of 2)",
      "filled: 43",
      "holes:  12 not_due, 1 lost",
      "file:   p0.tif, 4 rounds",
      "file:   p1.tif, 5 rounds",
      "file:   p2.tif, 5 rounds",
    ])
    expect_pages("p0.tif", "0 2 1 3 12 - 13 - 18 20 19 21 29 - 30 -")
  })
}

test "each position's rounds are judged complete alone" {
  with_file(switched_off_run(), () => {
    expect_tiffs("--complete", [
      "subset: position (3 of 3), time (5 of 5), color (2 of 2), depth (2 of 2)",
      "filled: 40",
      "holes:  12 not_due",
      "file:   p0.tif, 4 rounds",
      "file:   p1.tif, 5 rounds",
      "file:   p2.tif, 4 rounds",
    ])
    expect_pages("p0.tif", "0 2 1 3 12 - 13 - 18 20 19 21 29 - 30 -")
    expect_pages("p2.tif", "8 10 9 11 16 - 17 - 33 - 34 - 39 41 40 42")
  })
}

test "a color's TIFF has only the rounds in which it's due, and labels its holes" {
  with_file(switched_off_run(), () => {
    expect_tiffs("--color GFP --position 2,0,2", [
      "subset: position (2 of 3), time (3 of 5), color (1 of 2), depth (2 of 2)",
      "filled: 9",
      "holes:  1 lost",
      "file:   p0.tif, 2 rounds",
      "file:   p2.tif, 3 rounds",
    ])
    expect_pages("p2.tif", "10 11 - 28 41 42")
    expect page_labels("p2.tif")[2..4] == ["p2 t2 GFP z0 (lost)", "p2 t2 GFP z1"]
  })
}

test "rounds that are asked for are kept, and a position with no plane in them isn't" {
  with_file(switched_off_run(), () => {
    expect_tiffs("--color GFP --time 4,3", [
      "subset: position (2 of 3), time (2 of 5), color (1 of 2), depth (2 of 2)",
      "filled: 4",
      "holes:  4 not_due",
      "file:   p1.tif, 2 rounds",
      "file:   p2.tif, 2 rounds",
    ])
    expect_pages("p1.tif", "37 38 - -")
    expect read_file("out/map.csv") == """
      position,time,color,depth,status,plane,pass,file,page
      1,4,GFP,0,filled,37,0,p1.tif,0
      1,4,GFP,1,filled,38,0,p1.tif,1
      1,3,GFP,0,not_due,,,p1.tif,2
      1,3,GFP,1,not_due,,,p1.tif,3
      2,4,GFP,0,filled,41,0,p2.tif,0
      2,4,GFP,1,filled,42,0,p2.tif,1
      2,3,GFP,0,not_due,,,p2.tif,2
      2,3,GFP,1,not_due,,,p2.tif,3

      """
  })
}

test "TIFFs are refused if no position has a plane" {
  with_file(switched_off_run(), () => {
    before = names_on_disk()
    expect run_command("extract run out --format tiff --position 0 --time 4")
      == refusal("no position has a plane to write")
    expect names_on_disk() == before
  })
}

test "the pages of a mixed stack say so" {
  with_file(split_run(), () => {
    expect_tiffs("", [
      "subset: position (1 of 1), time (2 of 2), color (1 of 1), depth (3 of 3)",
      "filled: 6",
      "holes:  none",
      "mixed:  1 stack",
      "file:   p0.tif, 2 rounds",
    ])
    expect_pages("p0.tif", "0 2 3 4 5 6")
    expect page_labels("p0.tif")[..4]
      == ["p0 t0 GFP z0 (mixed)", "p0 t0 GFP z1 (mixed)", "p0 t0 GFP z2 (mixed)", "p0 t1 GFP z0"]
  })
}

test "a TIFF's name has as many digits as the last position" {
  (positions, zeros) = each<(u32, Str)>((10, ""), (11, "0"), (0xffff_ffff, "000000000"))
  var file = Writer(Setup { positions, rounds: 2, depths: 1, colors: [("GFP", 1, 0)] })
  file.take_planes(3)
  with_file(file.bytes, () => {
    expect_tiffs("", [
      "subset: position (3 of {positions}), time (1 of 2), color (1 of 1), depth (1 of 1)",
      "filled: 3",
      "holes:  none",
      "file:   p{zeros}0.tif, 1 round",
      "file:   p{zeros}1.tif, 1 round",
      "file:   p{zeros}2.tif, 1 round",
    ])
  })
}

test "a position that's too large for a TIFF is refused at once, and nothing is written" {
  (depths, options, name) = each<(u32, Str, Str)>(
    (1, "", "p1.tif"),
    (1, " --time 0-199999999", "p0.tif"),
    (1 << 22, " --time 0-4294967294,0-4294967294", "p0.tif"),
    (1 << 22, " --time 0-4294967294", "p0.tif"),
  )
  with_file(late_run(period: 1, depths), () => {
    before = names_on_disk()
    expect run_command("extract run out --format tiff{options}")
      == refusal("{name} is too large for a TIFF: its first page would end past 4 GiB")
    expect names_on_disk() == before
  })
}

test "a single round that's too large for a TIFF is refused at once" {
  var file = stack_file(rounds: 1, depths: 0xffff_ffff)
  file.take_planes(1)
  with_file(file.bytes, () => {
    expect run_command("extract run out --format tiff")
      == refusal("p0.tif is too large for a TIFF: its first page would end past 4 GiB")
  })
}

test "the billions of rounds that a TIFF leaves out aren't gone through" {
  with_file(late_run(period: 2_000_000_000, depths: 1), () => {
    expect run_command("extract run out --format tiff").exit_code == 0
    expect page_labels("p1.tif") == [
      "p1 t0 GFP z0 (unrecorded)",
      "p1 t2000000000 GFP z0 (unrecorded)",
      "p1 t4000000000 GFP z0",
    ]
  })

  with_file(late_run(period: 1, depths: 1), () => {
    expect run_command("extract run out --format tiff --complete").exit_code == 0
    expect page_labels("p1.tif") == ["p1 t4000000000 GFP z0"]
  })
}
