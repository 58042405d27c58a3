// A watcher's life: finding changes, keeping to its own folder, and ending.
import file_details
import io
import tasks
import unix
import server/scenarios {
  CommandResult, becomes_true, check_concurrent, main_host, read_file, run_command, start_command,
  wait, write_file,
}
import ../scans
import ./answers { done, first_moves, held_at, notice, second_moves }
import ./bay {
  add_scans, at_each_file_operation, expect_orders, instructions, loaded_log, orders, run_once,
  second_list, with_truck, with_watcher,
}

test "a change that the system doesn't report is still found" with scenarios {
  with_watcher(_ => {
    main_host().edit_disk(disk => { disk.files["bay/list.txt"] = second_list.bytes })
    expect becomes_true(3s, () => orders() == second_moves)
  })
}

test "a watcher with nothing new to say writes nothing" with scenarios {
  with_watcher(_ => {
    write_file("bay/list.txt", each("LIST 1\nA\nB\nC\nEND 1\n", "LIST 2\nA\nA\nEND 2\n"))
    wait(5s)
    before = (io.list("bay"), io.list("bay/kept"))
    wait(1m)
    expect (io.list("bay"), io.list("bay/kept")) == before
  })
}

test "new instructions keep the old file's mode" with scenarios {
  with_watcher(log: loaded_log, _ => {
    file_details.chmod("bay/instructions.txt", 0o640)
    add_scans("UNLOAD C")
    expect orders() == "1. RELOAD C\n"
    expect file_details.metadata("bay/instructions.txt", follow: false)?.mode == 0o640
  })
}

// Reads the first move, and takes so long over it that it may be out of date when it's scanned.
fn make_next_move(time: Duration) {
  text = orders() else panic("there are always instructions")
  words = text.words().list()
  wait(time)
  if text.contains("which wasn't at the door") {
    // An UNLOAD was out of date, as another pallet had gone in behind it.
    inside = scans.replay(io.read("bay/scans.log")).trailer.line
    add_scans("TRAILER {inside.join(" ")}", pause: 0s)
  } else if text != done and not [1, 2, 3].any(revision => text == held_at(revision)) {
    expect words[0] == "1." and words[2] != "A"  // A is at the front in every revision.
    add_scans("{if words[1] == "UNLOAD" { "UNLOAD" } else { "LOAD" }} {words[2]}", pause: 0s)
  }

  wait(300ms)
}

fn save_slowly(text: Str) {
  file = io.open_to_write("bay/list.txt")
  file.resize(0)
  for piece in text.bytes.chunks(5) {
    file.add(piece)
    wait(100ms)
  }
}

test "a driver catches up while a planner keeps saving and the watcher restarts" with scenarios {
  with_watcher(process => {
    move_time = each(10ms, 250ms, 700ms)
    simulate(only: [], () => {
      _ = tasks.all(
        () => for list in [second_list, "LIST 3\nA\nEND 3\n", "LIST 4\nA\nD\nB\nC\nEND 4\n"] {
          save_slowly(list)
          wait(400ms)
        },
        () => for _ in 0..14 { make_next_move(move_time) },
        () => {
          wait(1s)
          process.signal(:kill)
          _ = process.wait_for_exit(1s)
          _ = start_command("bay")
        },
      )
    })

    // The simulator holds tasks up for seconds, so the watcher may still be held, and the last save
    // may have come after the driver's last turn. At most a look inside and six moves are left.
    wait(1m)
    for _ in 0..7 { make_next_move(move_time) }
    expect instructions()
      == "List: revision 4\nLoaded, front first: A D B C\nSet aside: no pallets\n\n{done}"
  })
}

test "a watcher that's stopped leaves no moves to go stale" with scenarios {
  with_watcher(process => {
    io.save("bay/list.txt", second_list)
    wait(5ms * each(0..25))  // The signal comes before, during and after the refresh.
    (signal, exit_code) =
      each((unix.SignalKind.term, 143), (:int, 130), (:hup, 129), (:quit, 131), (:xcpu, 152))
    process.signal(signal)
    expect process.wait_for_exit(1s) == exit_code and process.stderr() == ""
    expect instructions() == notice
    expect not (io.list_names("bay") + io.list_names("bay/kept")).any(name => name.starts_with("."))
  })
}

test "a second watcher is turned away" with scenarios {
  with_watcher(_ => {
    expect run_command("bay")
      == CommandResult { exit_code: 1, stderr: "loadwatch: another loadwatch is using bay\n" }
    expect orders() == first_moves
  })
}

test "two runs at once act as if one ran after the other" with scenarios {
  with_truck(() => check_concurrent("bay --once", "bay --once", busy: ["another loadwatch"]))
}

test "if kept/ is removed and a second watcher starts, only the second goes on" with scenarios {
  with_watcher(first => {
    io.remove_tree("bay/kept")
    second = start_command("bay")
    expect first.wait_for_exit(3s) == 1
    wait(3s)
    expect second.exit_code() is none and orders() == first_moves
  })
}

test "a watcher whose folder is removed ends" with scenarios {
  with_watcher(process => {
    io.remove_tree("bay")
    expect process.wait_for_exit(3s) == 1 and not io.exists("bay")
  })
}

test "a watcher whose folder is filed away leaves the next truck's instructions alone"
    with scenarios {
  with_watcher(process => {
    write_file("next/list.txt", "LIST 1\nX\nEND 1\n")
    expect run_command("next --once") == CommandResult {}
    expect io.swap("bay", "next")
    expect process.wait_for_exit(3s) == 1
    expect orders() == "1. FETCH X and load it\n"
  })
}

test "a watcher ends when a link to its folder is pointed at the next truck" with scenarios {
  with_truck(() => {
    write_file("next/list.txt", second_list)
    file_details.make_symlink("bay", "current")
    file_details.make_symlink("next", "upcoming")
    process = start_command("current")
    expect_orders(first_moves)
    io.rename("upcoming", "current")
    expect process.wait_for_exit(3s) == 1
    expect instructions() == notice and io.list_names("next") == ["list.txt"]
  })
}

test "two trucks that trade names at any point of a run get nothing of each other's"
    with scenarios {
  set_time_limit(120s)
  with_truck(() => {
    write_file("next/list.txt", "LIST 1\nX\nEND 1\n")
    expect run_command("next --once") == CommandResult {}
    run_once()
    io.save("bay/list.txt", second_list)
    add_scans("UNLOAD B")
    has_traded = at_each_file_operation(
      250,
      () => { _ = run_command("bay --once") },
      _ => { expect io.swap("bay", "next") },
    )

    if has_traded { expect io.swap("bay", "next") }
    expect io.list_names("next/kept") == ["list.txt"]
    expect read_file("next/kept/list.txt") == read_file("next/list.txt")
    expect read_file("next/instructions.txt")?.ends_with("\n\n1. FETCH X and load it\n") == true
    expect orders() == "1. FETCH C and load it\n2. RELOAD B\n" or orders() == first_moves
    run_once()
    expect orders() == "1. FETCH C and load it\n2. RELOAD B\n"
  })
}
