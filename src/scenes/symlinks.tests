// Symbolic links in place of a truck's files.
import file_details
import io
import system
import server/scenarios { read_file, remove_file, run_command, wait, write_file }
import ./answers { done, first_moves, left_matching, log_note, log_unreadable, second_moves }
import ./bay {
  add_scans, is_shown, is_withdrawn, lines_of, loaded_log, look_time, manifest, orders, run_once,
  second_list, with_truck, with_watcher,
}

const leaves_folder = "its link's path leaves the folder"

// A, B and C are loaded, going by today.log.
fn with_linked_log(target: Str, scene: fn()) {
  with_truck(() => {
    remove_file("bay/scans.log")
    write_file("bay/today.log", lines_of(loaded_log))
    file_details.make_symlink(system.any_path(target), "bay/scans.log")
    scene()
  })
}

test "the log may be a link to another file in the folder" with scenarios {
  with_truck(() => {
    io.rename("bay/scans.log", "bay/scanner.log")
    file_details.make_symlink("scanner.log", "bay/scans.log")
    run_once()
    expect orders() == first_moves
  })
}

test "a log's link that's mistyped or leaves the folder stops the driver, and says which"
    with scenarios {
  (target, expected): (Str, Text) = each(
    ("todya.log", log_unreadable("no such file or folder")),
    ("../bay/today.log", log_unreadable(leaves_folder)),
    ("today.log", done),
  )

  with_linked_log(target, () => {
    run_once()
    expect orders() == expected
  })
}

test "after GONE, a log's link to nothing isn't taken for a missing log" with scenarios {
  with_watcher(log: loaded_log, _ => {
    add_scans("SEAL S7/DEPART S7")
    file_details.make_symlink("todya.log", "bay/link")
    io.rename("bay/link", "bay/scans.log")
    wait(look_time)
    expect not is_shown("Note") and orders() == left_matching(1)

    io.remove("bay/scans.log")
    wait(look_time)
    expect is_shown(log_note) and orders() == left_matching(1)
  })
}

test "a list's link that leaves the folder is ignored, at the dock and in the manifest"
    with scenarios {
  with_truck(() => {
    io.rename("bay/list.txt", "outside.txt")
    file_details.make_symlink("../outside.txt", "bay/list.txt")
    run_once()
    note = "\nNote: list.txt is ignored, as it can't be read ({leaves_folder}).\n"
    expect is_shown(note) and orders() == "STOP: there's no valid list yet.\n"

    add_scans("SEAL S7/DEPART S7")
    run_once()
    expect manifest()?.contains(note) == true
  })
}

test "a list behind a symbolic link doesn't count until its writer closes it" with scenarios {
  with_truck(() => {
    run_once()
    io.remove("bay/list.txt")
    write_file("bay/linked.txt", second_list[..12])
    file_details.make_symlink("linked.txt", "bay/list.txt")
    run_once()
    expect orders() == first_moves

    file = io.open_to_write("bay/list.txt")
    file.write_at(0, "LIST 2\nX\nB\nC\nEND 2\n")
    run_once()
    expect orders() == first_moves

    file.write_at(0, second_list)
    file.close()
    run_once()
    expect orders() == second_moves
  })
}

test "a full path may name the folder as the command line does, and no other way" with scenarios {
  (target, expected): (Str, Text) = each(
    ("/here/alias/today.log", done),
    ("/here/bay/today.log", done),
    ("/here/alias/../bay/today.log", log_unreadable(leaves_folder)),
    ("/elsewhere/alias/today.log", log_unreadable(leaves_folder)),
  )

  with_linked_log(target, () => {
    file_details.make_symlink("bay", "alias")
    expect run_command("{each("alias", "./alias/", "/here/alias")} --once").exit_code == 0
    expect orders() == expected
  })
}

test "a link to a file that's really denied still says so" with scenarios {
  with_linked_log("sub/today.log", () => {
    write_file("bay/sub/today.log", "")
    file_details.chmod(if each(false, true) { "bay/sub" } else { "bay/sub/today.log" }, 0)
    run_once()
    expect orders() == log_unreadable("access is denied")
  })
}

// `inward` is a link to sub, `outward` one to the folder above, and `broken` one to nothing.
type PathStep = up | sub | inward | outward | broken

type PathSteps = List<PathStep> where it.size <= 4

// What the driver is told if the log is the today.log that these steps lead to from the folder.
fn orders_by_way_of(steps: PathSteps) -> Text {
  var is_in_sub = false
  for step in steps {
    match (is_in_sub, step) {
      (false, :up | :outward) => return log_unreadable(leaves_folder)
      (false, :sub | :inward) | (true, :up) => is_in_sub = not is_in_sub
      else => return log_unreadable("no such file or folder")
    }
  }

  if is_in_sub { log_unreadable("no such file or folder") } else { done }
}

test "any link is followed, or else refused for the true reason" (steps: PathSteps) with scenarios {
  start = each("", "/here/bay/", "/here/alias/")
  way = steps.map(step => if step is :up { "../" } else { "{step.name}/" }).join("")
  with_linked_log("{start}{way}today.log", () => {
    io.make_folders("bay/sub")
    file_details.make_symlink("bay", "alias")
    file_details.make_symlink("sub", "bay/inward")
    file_details.make_symlink("..", "bay/outward")
    file_details.make_symlink("nothing", "bay/broken")
    run_once()
    is_by_alias = start == "/here/alias/"
    expect orders()
      == if is_by_alias { log_unreadable(leaves_folder) } else { orders_by_way_of(steps) }
  })
}

test "a link in place of what loadwatch writes doesn't make it write elsewhere" with scenarios {
  with_truck(() => {
    write_file("other/list.txt", second_list)
    if each(false, true) {
      file_details.make_symlink("../other/list.txt", "bay/instructions.txt")
    } else {
      file_details.make_symlink("../other", "bay/kept")
    }

    run = run_command("bay --once")
    expect read_file("other/list.txt") == second_list and io.list_names("other") == ["list.txt"]
    expect run.exit_code == 1 and is_withdrawn()
  })
}
