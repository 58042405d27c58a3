// Damaged copies, failing disks, kills and power cuts.
import io
import system { FsError }
import server/scenarios {
  becomes_true, main_host, read_file, run_command, set_disk_fault, wait, write_file,
}
import ./answers {
  first_moves, left_without_matching, manifest_noting, notice, second_moves, unnumbered_manifest,
}
import ./bay {
  add_scans, crash_at_each_file_operation, cut_power_and_reboot, deny, instructions, is_shown,
  is_withdrawn, manifest, orders, run_once, save_list, sealed_log, second_list, with_truck,
  with_watcher,
}

test "a kept copy that can't be read isn't taken for a missing one" with scenarios {
  with_truck(() => {
    run_once()
    write_file("bay/list.txt", "LIST 2\nB\nB\nEND 2\n")
    run_once()
    write_file("bay/list.txt", "LIST 2\nB\nA\nEND 2\n")
    name = each("list.txt", "refused.txt", "scans.log")
    deny("bay/kept/{name}")
    expect run_command("bay --once").exit_code == 1
    expect instructions() == notice
  })
}

test "a damaged copy of the list is reported" with scenarios {
  with_truck(() => {
    write_file("bay/kept/list.txt", "LIST 7\n")
    run = run_command("bay --once")
    expect run.exit_code == 1 and run.stderr.contains("kept/list.txt is damaged")
    expect instructions() == notice
  })
}

test "a full disk leaves no stale moves, and the watcher recovers" with scenarios {
  with_watcher(process => {
    io.save("bay/list.txt", second_list)
    set_disk_fault(:full)
    wait(10s)
    expect instructions() is none
    expect process.stderr().count("trying again") == 1

    set_disk_fault(:ok)
    expect becomes_true(3s, () => orders() == second_moves)
    wait(10s)
    expect process.stderr().count("up to date again") == 1
  })
}

test "moves that couldn't be withdrawn at first are withdrawn once they can be" with scenarios {
  with_watcher(process => {
    main_host().edit_disk(disk => { disk.denied = ["bay/kept/scans.log", "bay/instructions.txt"] })
    wait(5s)
    expect process.stderr().count("may be out of date") == 1
    main_host().edit_disk(disk => { disk.denied = ["bay/kept/scans.log"] })
    wait(3s)
    expect instructions() == notice
  })
}

test "whatever fails, what the driver was told is whole, and isn't forgotten" with scenarios {
  with_truck(() => {
    run_once()
    write_file("bay/list.txt", second_list)
    write_file("bay/scans.log", "LOAD A\nLOAD B\nUNLOAD B\n")
    moves = "1. FETCH C and load it\n2. RELOAD B\n"

    run = simulate(() => run_command("bay --once"))
    is_list_unread = is_shown("list.txt is ignored, as it can't be read")
    if is_shown("STOP: the scan log can't be read") {
      revision = if is_list_unread { 1 } else { 2 }
      expect is_shown("List: revision {revision}\nLoaded, front first: A B\n")
    } else if is_list_unread {
      expect orders() == "1. RELOAD B\n2. FETCH C and load it\n"
    } else if run.exit_code == 0 {
      expect orders() == moves
    } else {
      expect orders() == moves or orders() == first_moves or is_withdrawn()
    }

    if orders() != moves { run_once() }

    cut_power_and_reboot()
    write_file("bay/list.txt", "LIST 3\n")
    write_file("bay/scans.log", "")
    run_once()
    expect is_shown("List: revision 2\nLoaded, front first: A\nSet aside: B\n")
  })
}

test "a kill or a power cut at any point leaves whole instructions, with all they rest on kept"
    with scenarios {
  set_time_limit(120s)
  with_truck(() => {
    run_once()
    earlier = instructions()
    io.save("bay/list.txt", second_list)
    add_scans("UNLOAD B")
    crash_at_each_file_operation(150)
    later = "List: revision 2\nLoaded, front first: A\nSet aside: B\n"
    moves = "1. FETCH C and load it\n2. RELOAD B\n"
    expect instructions() == earlier or instructions() == "{later}\n{moves}"

    // The next run tells the driver, and nothing that they were told depends on the inputs lasting.
    run_once()
    cut_power_and_reboot()
    expect instructions() == "{later}\n{moves}"
    write_file("bay/list.txt", "")
    write_file("bay/scans.log", "")
    run_once()
    expect is_shown(later)
  })
}

const unseen_list = "LIST 2/A/B/END 2"

const unseen_manifest = "List: revision 2\nLoaded, front first: A B C\nSet aside: no pallets\n"
  + "Seal: S7\nListed but not loaded: no pallets\nLoaded but not listed: C\n\n"
  + left_without_matching(2)

// The list has been saved and the truck has left, and no run has seen either.
fn with_unseen_departure(list: Str, scene: fn()) {
  with_truck(log: sealed_log, () => {
    run_once()
    save_list(list)
    add_scans("DEPART S7")
    scene()
  })
}

// Returns the manifest that went with the first GONE, which nothing that comes later may change.
fn lasting_manifest() -> Text {
  if manifest() is none and not is_shown("GONE") { run_once() }
  first = manifest() else panic("the manifest comes before GONE")

  cut_power_and_reboot()
  save_list("LIST 3/A/B/C/END 3")
  write_file("bay/scans.log", "")
  run_once()
  expect manifest() == first and orders() == first.cut_text("\n\n").1
  first
}

test "a kill or a power cut at any point of a departure can't change what was read" with scenarios {
  set_time_limit(120s)
  (list, expected) =
    each((unseen_list, unseen_manifest), ("LIST 1/A/D/C/END 1", unnumbered_manifest))
  with_unseen_departure(list, () => {
    crash_at_each_file_operation(250)
    expect lasting_manifest() == expected
  })
}

test "whatever fails during a departure, the truck is judged just once" with scenarios {
  with_unseen_departure(unseen_list, () => {
    run = simulate(() => run_command("bay --once"))
    if run.exit_code == 0 and not is_shown("STOP: the scan log can't be read") {
      expect is_shown("GONE")
    }

    // A run that can't read list.txt doesn't find the new list, so revision 1 is still in force.
    is_list_unread = read_file("bay/kept/shipment.json") is not none
      and read_file("bay/kept/list.txt") != read_file("bay/list.txt")
    lasting = lasting_manifest()
    if is_list_unread {
      expect FsError.all.any(fault => lasting == manifest_noting("it can't be read ({fault})"))
    } else {
      expect lasting == unseen_manifest
    }
  })
}
