// What `label` prints.
import server/scenarios { CommandResult, run_command }
import ../main { with_file }
import ../microscope { Setup, Writer }
import ./samples { doubtful_run, doubtful_warnings, interrupted_run, muddled_run }

with scenarios

test "every plane of an interrupted run is labeled" {
  with_file(interrupted_run(), () => {
    stdout = """
      plane,offset,pixels,status,position,time,color,depth,note
      0,108,intact,placed,0,0,phase,0,
      1,268,intact,placed,1,0,phase,0,
      2,380,intact,placed,1,0,phase,1,
      3,540,intact,placed,0,1,phase,1,
      4,652,intact,placed,0,1,GFP,0,
      5,764,intact,placed,0,1,GFP,1,
      6,924,intact,placed,0,2,phase,0,
      7,1084,intact,placed,0,2,phase,0,
      8,1196,intact,placed,0,2,phase,1,

      """
    expect run_command("label run") == CommandResult { stdout }
  })
}

test "a plane that could belong in two places is left unplaced" {
  with_file(doubtful_run(), () => {
    stdout = """
      plane,offset,pixels,status,position,time,color,depth,note
      0,156,intact,uncertain,,,,,one of 2 places from p0 t0 phase z0 to p0 t0 phase z1
      1,364,intact,uncertain,,,,,the records around it don't add up
      2,524,intact,placed,0,1,phase,0,
      3,636,damaged,placed,0,1,phase,1,

      """
    expect run_command("label run")
      == CommandResult { exit_code: 1, stdout, stderr: doubtful_warnings }
  })
}

test "a plane that's unplaced says why, and a damaged one keeps its place" {
  with_file(muddled_run(), () => {
    outcome = run_command("label run")
    expect outcome.stdout == """
      plane,offset,pixels,status,position,time,color,depth,note
      0,94,intact,placed,0,0,GFP,0,
      1,254,intact,uncertain,,,,,one of 3 places from p0 t1 GFP z0 to p0 t3 GFP z0
      2,366,intact,uncertain,,,,,one of 3 places from p0 t2 GFP z0 to p0 t4 GFP z0
      3,526,intact,uncertain,,,,,the records around it don't add up
      4,686,intact,placed,0,3,GFP,0,
      5,798,damaged,placed,0,4,GFP,0,

      """
    expect outcome.exit_code == 1
    expect outcome.stderr.ends_with("3 planes are uncertain and left unplaced\n")
  })
}

test "a plane has no place if no color is ever due" {
  var file = Writer(Setup { colors: [("GFP", 1, 3)] })
  file.take_planes(1)
  with_file(file.bytes, () => {
    expect run_command("label run").stdout.ends_with("the records around it don't add up\n")
    expect run_command("extract run out -t 0-2").stdout.ends_with("filled: 0\nholes:  12 not_due\n")
  })
}

test "a color's name is quoted where CSV needs it" {
  var file = Writer(Setup { colors: [(`α, "far" red`, 1, 0)] })
  file.take_planes(1)
  with_file(file.bytes, () => {
    expect run_command("label run").stdout.ends_with(`,placed,0,0,"α, ""far"" red",0,` + "\n")
  })
}
