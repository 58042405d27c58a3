// These tests run the real main on a simulated machine.
import server/scenarios {
  CommandResult, check_concurrent, main_host, power_loss, read_file, remove_file, run_command,
  write_file,
}

// The driver has loaded two of the three pallets.
fn with_truck(scene: fn()) {
  scenarios.run(
    main,
    autostart: false,
    files: [("bay/list.txt", "LIST 1\nA\nB\nC\nEND 1\n"), ("bay/scans.log", "LOAD A\nLOAD B\n")],
    scene,
  )
}

const second_list = "LIST 2\nA\nC\nB\nEND 2\n"
const first_moves = "1. FETCH C and load it\n"
const second_moves = "1. UNLOAD B and SET ASIDE to reload\n2. FETCH C and load it\n3. RELOAD B\n"

fn run_once() { expect run_command("bay") == CommandResult {} }

// The part of the instruction file that's below its heading.
fn orders() -> Text? {
  text = try read_file("bay/instructions.txt")
  copy (try text.cut_text("\n\n").1)
}

fn is_shown(words: Str) -> Bool { read_file("bay/instructions.txt")?.contains(words) == true }

test "a revised list gets the moves that catch up with it" with scenarios {
  with_truck(() => {
    run_once()
    expect orders() == first_moves
    write_file("bay/list.txt", second_list)
    run_once()
    expect orders() == second_moves
  })
}

test "neither file has to exist yet" with scenarios {
  with_truck(() => {
    remove_file("bay/list.txt")
    remove_file("bay/scans.log")
    run_once()
    expect orders() == "STOP: there's no valid list yet.\n"
    expect is_shown("list.txt is ignored, as it can't be read (no such file or folder)")
    write_file("bay/list.txt", "LIST 1\nA\nEND 1\n")
    run_once()
    expect orders() == "1. FETCH A and load it\n"
  })
}

test "a log that can't be read isn't taken for an empty trailer" with scenarios {
  with_truck(() => {
    main_host().edit_disk(disk => disk.denied.push("bay/scans.log"))
    run_once()
    expect orders() == "STOP: the scan log can't be read (access is denied).\n"
  })
}

test "a mistyped folder is reported" with scenarios {
  with_truck(() => {
    expect run_command("bat")
      == CommandResult { exit_code: 1, stderr: "loadwatch: \"bat\": no such file or folder\n" }
  })
}

test "the last valid list stays in force while the next is half saved or missing" with scenarios {
  with_truck(() => {
    run_once()
    write_file("bay/scans.log", "LOAD A\nLOAD B\nLOAD C\n")
    for size in 0..second_list.trim().size {
      write_file("bay/list.txt", second_list[..size])
      run_once()
      expect orders() == "DONE: the trailer matches the list.\n" and is_shown("list.txt is ignored")
    }

    remove_file("bay/list.txt")
    run_once()
    expect orders() == "DONE: the trailer matches the list.\n" and is_shown("list.txt is ignored")
  })
}

test "a log that loses or changes scans stops the driver until they're back" with scenarios {
  with_truck(() => {
    run_once()
    log: Str? = each(none, "", "LOAD A\n", "LOAD A\nLOAD C\n", "LOAD B\nLOAD A\nLOAD C\n")
    if log is some(text) { write_file("bay/scans.log", text) } else { remove_file("bay/scans.log") }
    run_once()
    expect orders()
      == "STOP: scans.log has lost or changed scans. It has to begin with kept/scans.log.\n"
    expect is_shown("Loaded, front first: A B\n")

    write_file("bay/scans.log", read_file("bay/kept/scans.log") else panic("the scans were kept"))
    run_once()
    expect orders() == first_moves
  })
}

test "a damaged copy of the list is reported" with scenarios {
  with_truck(() => {
    write_file("bay/kept/list.txt", "LIST 7\n")
    run = run_command("bay")
    expect run.exit_code == 1 and run.stderr.contains("kept/list.txt is damaged")
  })
}

test "whatever fails, what the driver was told is whole, and isn't forgotten" with scenarios {
  with_truck(() => {
    run_once()
    write_file("bay/list.txt", second_list)
    write_file("bay/scans.log", "LOAD A\nLOAD B\nUNLOAD B\n")
    moves = "1. FETCH C and load it\n2. RELOAD B\n"

    run = simulate(() => run_command("bay"))
    if is_shown("list.txt is ignored, as it can't be read") {
      expect orders() == "1. RELOAD B\n2. FETCH C and load it\n"
    } else if is_shown("STOP: the scan log can't be read") {
      expect is_shown("List: revision 2\nLoaded, front first: A B\n")
    } else {
      expect orders() == moves or (run.exit_code != 0 and orders() == first_moves)
    }

    if orders() != moves { run_once() }

    power_loss()
    main_host().start()
    write_file("bay/list.txt", "LIST 3\n")
    write_file("bay/scans.log", "")
    run_once()
    expect is_shown("List: revision 2\nLoaded, front first: A\nSet aside: B\n")
  })
}

test "two runs at once act as if one ran after the other" with scenarios {
  with_truck(() => check_concurrent("bay", "bay", busy: ["busy"]))
}
