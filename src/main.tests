// A scene runs the real main on a simulated machine. Most are in scenes/, in a file for each
// subject.
import server/scenarios { run_command, write_file }
import ./scenes/expectations { refusal }

// Runs a scene on a machine where these bytes are the file "run".
pub fn with_file(bytes: [u8], scene: fn()) {
  scenarios.run(main, autostart: false, () => {
    write_file("run", bytes)
    scene()
  })
}

test "a file that can't be read is refused" with scenarios {
  with_file("some notes", () => {
    expect run_command("label run") == refusal("this isn't a microscope file")
    expect run_command("label other") == refusal("other: no such file or folder")

    write_file("runs/monday", "")
    expect run_command("label runs") == refusal("runs: it's a folder")
  })
}
