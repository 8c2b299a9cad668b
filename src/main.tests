// These tests run the real main on a simulated machine.
import server/scenarios { CommandResult, run_command, write_file }
import ./microscope { Setup, Writer }

// Runs a scene on a machine where these bytes are the file "run".
fn with_file(bytes: [u8], scene: fn()) {
  scenarios.run(main, autostart: false, () => {
    write_file("run", bytes)
    scene()
  })
}

// A run that's paused, skips a position, loses a plane and is restarted, all without doubt.
fn interrupted_run() -> List<u8> {
  var file = Writer()
  file.take_planes(1)
  file.record("SKIP", [0, 0, 0, 1])
  file.take_planes(2)
  file.record("LOST", [1, 1])
  file.take_planes(3)
  file.record("PAUS", [1, 1, 0, 0, 0, 2, 0, 0])
  file.take_planes(1)
  file.record("RSTR", [0, 2, 0, 0])
  file.take_planes(2)
  file.bytes
}

test "every plane of an interrupted run is labeled" with scenarios {
  with_file(interrupted_run(), () => {
    stdout = """
      plane,offset,pixels,status,position,time,color,depth,note
      0,108,intact,placed,0,0,phase,0,
      1,268,intact,placed,1,0,phase,0,
      2,380,intact,placed,1,0,phase,1,
      3,540,intact,placed,0,1,phase,1,
      4,652,intact,placed,0,1,GFP,0,
      5,764,intact,placed,0,1,GFP,1,
      6,924,intact,placed,0,2,phase,0,
      7,1084,intact,placed,0,2,phase,0,
      8,1196,intact,placed,0,2,phase,1,

      """
    expect run_command("label run") == CommandResult { stdout }
  })
}

// A run that has a vague loss, an unrecorded one, and a last plane that's cut short.
fn doubtful_run() -> List<u8> {
  var file = Writer()
  file.record("LOST", [0, 1])
  file.take_planes(1)
  file.record("LOST", [0, 1])
  file.record("MARK", [1, 0, 0, 0])
  file.take_planes(1)
  file.record("MARK", [0, 1, 0, 0])
  file.take_planes(2)
  file.bytes[..file.bytes.size - 1]
}

const doubtful_warnings = """
  plane-sorter: at byte 636, a plane's pixels are damaged or cut short
  plane-sorter: 2 planes are uncertain and left unplaced

  """

test "a plane that could belong in two places is left unplaced" with scenarios {
  with_file(doubtful_run(), () => {
    stdout = """
      plane,offset,pixels,status,position,time,color,depth,note
      0,156,intact,uncertain,,,,,one of 2 places from p0 t0 phase z0 to p0 t0 phase z1
      1,364,intact,uncertain,,,,,the records around it don't add up
      2,524,intact,placed,0,1,phase,0,
      3,636,damaged,placed,0,1,phase,1,

      """
    expect run_command("label run")
      == CommandResult { exit_code: 1, stdout, stderr: doubtful_warnings }
  })
}

test "info tells the story of a run" with scenarios {
  with_file(interrupted_run(), () => {
    stdout = """
      pixels:  8 x 4, uint16
      loops:   time (3) > position (2) > color (2) > depth (2)
      colors:  phase, GFP (every 2 rounds from round 1)
      planned: 16 planes
      found:   9 planes, 9 placed and 0 uncertain
      after 1 plane: skipped 1 plane from p0 t0 phase z1
      after 3 planes: lost 1 plane
      after 6 planes: paused at p1 t1 phase z0, resumed at p0 t2 phase z0
      after 7 planes: restarted at p0 t2 phase z0

      """
    expect run_command("info run") == CommandResult { stdout }
  })
}

test "info warns of doubt and damage" with scenarios {
  with_file(doubtful_run(), () => {
    info = run_command("info run")
    expect (info.exit_code, info.stderr) == (1, doubtful_warnings)
    expect info.stdout.contains("2 placed and 2 uncertain\nafter 0 planes: lost 0 to 1 planes\n")
  })
}

test "a color's name is quoted where CSV needs it" with scenarios {
  var file = Writer(Setup { colors: [(`α, "far" red`, 1, 0)] })
  file.take_planes(1)
  with_file(file.bytes, () => {
    expect run_command("label run").stdout.ends_with(`,placed,0,0,"α, ""far"" red",0,` + "\n")
  })
}

fn refusal(message: Str) -> CommandResult {
  CommandResult { exit_code: 2, stderr: "plane-sorter: {message}\n" }
}

test "a file that can't be read is refused" with scenarios {
  with_file("some notes", () => {
    expect run_command("label run") == refusal("this isn't a microscope file")
    expect run_command("label other") == refusal("other: no such file or folder")
  })
}
