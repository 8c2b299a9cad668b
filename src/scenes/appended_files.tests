// A file that has another joined on to its end.
import server/scenarios { CommandResult, read_file, run_command }
import ../main { with_file }
import ../microscope { Setup, Writer }
import ./expectations { expect_array }

with scenarios

const four_rounds = Setup { positions: 1, rounds: 4, depths: 1, colors: [("GFP", 1, 0)] }

const two_labels = """
  plane,offset,pixels,status,position,time,color,depth,note
  0,94,intact,placed,0,0,GFP,0,
  1,206,intact,placed,0,1,GFP,0,

  """

test "the planes of a second file that's appended don't replace the first's" {
  var first = Writer(Setup { rounds: 1, depths: 1, colors: [("GFP", 1, 0)] })
  first.take_planes(2)
  var second = Writer(Setup { positions: 1, rounds: 1, colors: [("DAPI", 1, 0)] })
  second.take_planes(2)
  second.record("DONE")
  with_file(first.bytes + second.bytes, () => {
    stderr = "plane-sorter: at byte 270, another file's header begins, so the rest isn't read\n"
    outcome = run_command("extract run out")
    expect read_file("out/map.csv") == """
      position,time,color,depth,status,plane,pass
      0,0,GFP,0,filled,0,0
      1,0,GFP,0,filled,1,0

      """
    expect (outcome.exit_code, outcome.stderr) == (1, stderr)
  })
}

test "an appended file isn't read even if its header would be refused" {
  var first = Writer(four_rounds)
  first.take_planes(2)
  var second = Writer(
    each(Setup { ..four_rounds, colors: [("DAPI\t", 1, 0)] }, Setup { ..four_rounds, version: 2 })
  )
  second.take_planes(4)
  with_file(first.bytes + second.bytes, () => {
    stderr = "plane-sorter: at byte 270, another file's header begins, so the rest isn't read\n"
    expect run_command("label run") == CommandResult { exit_code: 1, stdout: two_labels, stderr }

    stdout = """
      subset: position (1 of 1), time (2 of 4), color (1 of 1), depth (1 of 1)
      filled: 2
      holes:  none

      """
    expect run_command("extract run out --complete")
      == CommandResult { exit_code: 1, stdout, stderr }
    expect_array("0 1")
  })
}

test "a header that fails its checksum is passed over" {
  var header = Setup { ..four_rounds, version: 2 }.header()
  header[header.size - 1] ^= 1
  var file = Writer(four_rounds)
  file.take_planes(2)
  file.bytes.extend(header)
  file.take_planes(2)
  with_file(file.bytes, () => {
    expect run_command("label run") == CommandResult {
      exit_code: 1,
      stdout: two_labels + "2,364,intact,placed,0,2,GFP,0,\n3,476,intact,placed,0,3,GFP,0,\n",
      stderr: "plane-sorter: at byte 270, there are bytes that aren't a record\n",
    }
  })
}
