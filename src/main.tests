// Tests of the command line. The other tests of the whole program are in scenes/, by subject.
import server/scenarios { CommandResult, run_command }
import ./scenes/bay { instructions, with_truck }

// Plays a scene on a simulated machine that has these files, and whose command is the real main.
pub fn with_machine(files: [(Str, [u8])], scene: fn()) {
  scenarios.run(main, autostart: false, files: files, scene)
}

test "a mistyped folder is reported" with scenarios {
  with_truck(() => {
    expect run_command("bat")
      == CommandResult { exit_code: 1, stderr: "loadwatch: \"bat\": no such file or folder\n" }
  })
}

test "a file in place of the folder, and a wrong command line, have their exit codes"
    with scenarios {
  with_truck(() => {
    expect run_command("bay/list.txt").exit_code == 1
    expect run_command(each("", "bay --twice")).exit_code == 2
    expect instructions() is none
  })
}
