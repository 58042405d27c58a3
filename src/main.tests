// These tests run the real main on a simulated machine.
import server/scenarios {
  CommandResult, main_host, read_file, remove_file, run_command, write_file,
}

// The driver has loaded two of the three pallets.
fn with_truck(scene: fn()) {
  scenarios.run(
    main,
    autostart: false,
    files: [("bay/list.txt", "LIST 1\nA\nB\nC\nEND 1\n"), ("bay/scans.log", "LOAD A\nLOAD B\n")],
    scene,
  )
}

const second_list = "LIST 2\nA\nC\nB\nEND 2\n"
const first_moves = "1. FETCH C and load it\n"
const second_moves = "1. UNLOAD B and SET ASIDE to reload\n2. FETCH C and load it\n3. RELOAD B\n"

fn run_once() { expect run_command("bay") == CommandResult {} }

// The part of the instruction file that's below its heading.
fn orders() -> Text? {
  text = try read_file("bay/instructions.txt")
  copy (try text.cut_text("\n\n").1)
}

fn is_shown(words: Str) -> Bool { read_file("bay/instructions.txt")?.contains(words) == true }

test "a revised list gets the moves that catch up with it" with scenarios {
  with_truck(() => {
    run_once()
    expect orders() == first_moves
    write_file("bay/list.txt", second_list)
    run_once()
    expect orders() == second_moves
  })
}

test "neither file has to exist yet" with scenarios {
  with_truck(() => {
    remove_file("bay/list.txt")
    remove_file("bay/scans.log")
    run_once()
    expect orders() == "STOP: there's no valid list yet.\n"
    expect is_shown("list.txt is ignored, as it can't be read (no such file or folder)")
    write_file("bay/list.txt", "LIST 1\nA\nEND 1\n")
    run_once()
    expect orders() == "1. FETCH A and load it\n"
  })
}

test "a log that can't be read isn't taken for an empty trailer" with scenarios {
  with_truck(() => {
    main_host().edit_disk(disk => disk.denied.push("bay/scans.log"))
    run_once()
    expect orders() == "STOP: the scan log can't be read (access is denied).\n"
  })
}

test "a mistyped folder is reported" with scenarios {
  with_truck(() => {
    expect run_command("bat")
      == CommandResult { exit_code: 1, stderr: "loadwatch: \"bat\": no such file or folder\n" }
  })
}
