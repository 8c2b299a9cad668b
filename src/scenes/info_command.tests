// What `info` prints.
import server/scenarios { CommandResult, run_command }
import ../main { with_file }
import ../microscope { Setup, Writer }
import ./samples { doubtful_run, doubtful_warnings, interrupted_run, stack_file }

with scenarios

test "info tells the story of a run" {
  with_file(interrupted_run(), () => {
    stdout = """
      pixels:  8 x 4, uint16
      loops:   time (3) > position (2) > color (2) > depth (2)
      colors:  phase, GFP (every 2 rounds from round 1)
      planned: 16 planes
      found:   9 planes, 9 placed and 0 uncertain
      after 1 plane: skipped 1 plane from p0 t0 phase z1
      after 3 planes: lost 1 plane
      after 6 planes: paused at p1 t1 phase z0, resumed at p0 t2 phase z0
      after 7 planes: restarted at p0 t2 phase z0

      """
    expect run_command("info run") == CommandResult { stdout }
  })
}

test "info warns of doubt and damage" {
  with_file(doubtful_run(), () => {
    info = run_command("info run")
    expect (info.exit_code, info.stderr) == (1, doubtful_warnings)
    expect info.stdout.contains("2 placed and 2 uncertain\nafter 0 planes: lost 0 to 1 planes\n")
  })
}

test "info tells of a late color, an uncounted loss, unreadable records and the end" {
  var file = Writer(Setup { colors: [("GFP", 1, 2)] })
  file.record("LOST", [1, 0xffff_ffff])
  file.record("WHAT")
  file.take_planes(1)
  file.record("DONE")
  with_file(file.bytes, () => {
    stdout = """
      pixels:  8 x 4, uint16
      loops:   time (3) > position (2) > color (1) > depth (2)
      colors:  GFP (every round from round 2)
      planned: 4 planes
      found:   1 plane, 1 placed and 0 uncertain
      after 0 planes: lost 1 or more planes
      after 0 planes: some records can't be read
      after 1 plane: finished

      """
    stderr = "plane-sorter: at byte 94, a record makes no sense\n"
    expect run_command("info run") == CommandResult { exit_code: 1, stdout, stderr }
  })
}

test "info tells of a restart after the end, and a pause that goes back" {
  var file = Writer(Setup {
    width: 5,
    height: 2,
    pixel_size: 1,
    depths: 1,
    colors: [("phase", 1, 0), ("GFP", 3, 1)],
  })

  file.take_planes(1)
  file.record("LOST", [2, 4])
  file.record("SKIP", [1, 1, 1, 0])
  file.take_planes(2)
  file.record("DONE")
  file.record("RSTR", [1, 0, 0, 0])
  file.take_planes(1)
  file.record("PAUS", [0, 1, 0, 0, 0, 0, 0, 0])
  file.take_planes(1)
  with_file(file.bytes, () => {
    stdout = """
      pixels:  5 x 2, uint8
      loops:   time (3) > position (2) > color (2) > depth (1)
      colors:  phase, GFP (every 3 rounds from round 1)
      planned: 8 planes
      found:   5 planes, 5 placed and 0 uncertain
      after 1 plane: lost 2 to 4 planes
      after 1 plane: skipped 1 plane from p1 t1 GFP z0
      after 3 planes: finished
      after 3 planes: restarted at p1 t0 phase z0
      after 4 planes: paused at p0 t1 phase z0, resumed at p0 t0 phase z0

      """
    expect run_command("info run") == CommandResult { stdout }
  })
}

test "an unrecorded loss is reported though no plane is left unplaced by it" {
  var file = Writer()
  file.take_planes(2)
  file.record("PAUS", [1, 0, 0, 0, 1, 0, 0, 0])
  file.record("DONE")
  with_file(file.bytes, () => {
    info = run_command("info run")
    expect (info.exit_code, info.stderr)
      == (1, "plane-sorter: after 2 planes, the records don't add up\n")
  })
}

// ## Large numbers

test "info prints thousands without commas" {
  var file = stack_file(rounds: 4100, depths: 1)
  file.record("LOST", [1100, 1100])
  file.take_planes(2)
  with_file(file.bytes, () => {
    stdout = """
      pixels:  8 x 4, uint16
      loops:   time (4100) > position (1) > color (1) > depth (1)
      colors:  GFP
      planned: 4100 planes
      found:   2 planes, 2 placed and 0 uncertain
      after 0 planes: lost 1100 planes

      """
    expect run_command("info run") == CommandResult { stdout }
  })
}

test "counts of planes that were found, skipped or left unplaced have no commas" {
  var file = stack_file(rounds: 2, depths: 4000)
  file.take_planes(2600)
  file.record("SKIP", [0, 0, 0, 2600])
  file.take_planes(1100)
  file.record("DONE")
  with_file(file.bytes, () => {
    stdout = """
      pixels:  8 x 4, uint16
      loops:   time (2) > position (1) > color (1) > depth (4000)
      colors:  GFP
      planned: 8000 planes
      found:   3700 planes, 2600 placed and 1100 uncertain
      after 2600 planes: skipped 1400 planes from p0 t0 GFP z2600
      after 3700 planes: finished

      """
    stderr = """
      plane-sorter: after 2600 planes, the records don't add up
      plane-sorter: 1100 planes are uncertain and left unplaced

      """
    expect run_command("info run") == CommandResult { exit_code: 1, stdout, stderr }
  })
}

type Thousands = u32 where 1000 <= it <= 100_000
type Interruption = lost | lost_vaguely | lost_any | mark | pause | skip | restart | done | nonsense

// Each kind of interruption comes after a thousand planes, and has counts or places in the
// thousands.
test "whatever interrupts a large run, no number is printed with commas" (
  interruptions: List<(Interruption, Thousands)>,
) {
  colors: List<(Text, u32, u32)> = [("GFP", 1, 0), ("RFP", 1000, 1000)]
  var file = Writer(Setup {
    width: 1,
    height: 1,
    positions: 200_000,
    rounds: 200_000,
    depths: 200_000,
    colors,
  })

  file.take_planes(1000)
  for (kind, n) in interruptions + Interruption.all.map(kind => (kind, 1000)) {
    match kind {
      :lost => file.record("LOST", [n, n])
      :lost_vaguely => file.record("LOST", [n, n + 1])
      :lost_any => file.record("LOST", [n, 0xffff_ffff])
      :mark => file.record("MARK", [n, n, 0, n])
      :pause => file.record("PAUS", [n, n, 0, n, n, n, 0, n])
      :skip => file.record("SKIP", [n, n, 0, n])
      :restart => file.record("RSTR", [n, n, 0, n])
      :done => file.record("DONE")
      :nonsense => file.record("WHAT")
    }
  }

  file.take_planes(1000)
  with_file(file.bytes, () => {
    info = run_command("info run")
    expect info.exit_code == 1
    expect (info.stdout + info.stderr).words().all(word => not word.trim_suffix(",").has(','))
  })
}
