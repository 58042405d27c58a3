// These tests run the real main on a simulated machine.
import file_details
import io
import system { FsError }
import tasks
import unix
import server/scenarios {
  CommandResult, becomes_true, check_concurrent, main_host, read_file, run_command, set_disk_fault,
  start_command, wait, write_file,
}
import ./model { Model, has_repeat }
import ./scans
import ./scenes/answers {
  done, first_moves, held_at, left_without_matching, manifest_noting, notice, second_moves,
  unnumbered_manifest,
}
import ./scenes/bay {
  add_scans, at_each_file_operation, crash_at_each_file_operation, cut_power_and_reboot, deny,
  expect_orders, instructions, is_shown, is_withdrawn, look_time, manifest, orders, run_once,
  save_list, save_partly, sealed_log, second_list, with_truck, with_watcher,
}

// Plays a scene on a simulated machine that has these files, and whose command is the real main.
pub fn with_machine(files: [(Str, [u8])], scene: fn()) {
  scenarios.run(main, autostart: false, files: files, scene)
}

test "a mistyped folder is reported" with scenarios {
  with_truck(() => {
    expect run_command("bat")
      == CommandResult { exit_code: 1, stderr: "loadwatch: \"bat\": no such file or folder\n" }
  })
}

test "a file in place of the folder, and a wrong command line, have their exit codes"
    with scenarios {
  with_truck(() => {
    expect run_command("bay/list.txt").exit_code == 1
    expect run_command(each("", "bay --twice")).exit_code == 2
    expect instructions() is none
  })
}

test "a kept copy that can't be read isn't taken for a missing one" with scenarios {
  with_truck(() => {
    run_once()
    write_file("bay/list.txt", "LIST 2\nB\nB\nEND 2\n")
    run_once()
    write_file("bay/list.txt", "LIST 2\nB\nA\nEND 2\n")
    name = each("list.txt", "refused.txt", "scans.log")
    deny("bay/kept/{name}")
    expect run_command("bay --once").exit_code == 1
    expect instructions() == notice
  })
}

test "a damaged copy of the list is reported" with scenarios {
  with_truck(() => {
    write_file("bay/kept/list.txt", "LIST 7\n")
    run = run_command("bay --once")
    expect run.exit_code == 1 and run.stderr.contains("kept/list.txt is damaged")
    expect instructions() == notice
  })
}

test "whatever fails, what the driver was told is whole, and isn't forgotten" with scenarios {
  with_truck(() => {
    run_once()
    write_file("bay/list.txt", second_list)
    write_file("bay/scans.log", "LOAD A\nLOAD B\nUNLOAD B\n")
    moves = "1. FETCH C and load it\n2. RELOAD B\n"

    run = simulate(() => run_command("bay --once"))
    is_list_unread = is_shown("list.txt is ignored, as it can't be read")
    if is_shown("STOP: the scan log can't be read") {
      revision = if is_list_unread { 1 } else { 2 }
      expect is_shown("List: revision {revision}\nLoaded, front first: A B\n")
    } else if is_list_unread {
      expect orders() == "1. RELOAD B\n2. FETCH C and load it\n"
    } else if run.exit_code == 0 {
      expect orders() == moves
    } else {
      expect orders() == moves or orders() == first_moves or is_withdrawn()
    }

    if orders() != moves { run_once() }

    cut_power_and_reboot()
    write_file("bay/list.txt", "LIST 3\n")
    write_file("bay/scans.log", "")
    run_once()
    expect is_shown("List: revision 2\nLoaded, front first: A\nSet aside: B\n")
  })
}

test "two runs at once act as if one ran after the other" with scenarios {
  with_truck(() => check_concurrent("bay --once", "bay --once", busy: ["another loadwatch"]))
}

test "a change that the system doesn't report is still found" with scenarios {
  with_watcher(_ => {
    main_host().edit_disk(disk => { disk.files["bay/list.txt"] = second_list.bytes })
    expect becomes_true(3s, () => orders() == second_moves)
  })
}

test "a second watcher is turned away" with scenarios {
  with_watcher(_ => {
    expect run_command("bay")
      == CommandResult { exit_code: 1, stderr: "loadwatch: another loadwatch is using bay\n" }
    expect orders() == first_moves
  })
}

// Reads the first move, and takes so long over it that it may be out of date when it's scanned.
fn make_next_move(time: Duration) {
  text = orders() else panic("there are always instructions")
  words = text.words().list()
  wait(time)
  if text.contains("which wasn't at the door") {
    // An UNLOAD was out of date, as another pallet had gone in behind it.
    inside = scans.replay(io.read("bay/scans.log")).trailer.line
    add_scans("TRAILER {inside.join(" ")}", pause: 0s)
  } else if text != done and not [1, 2, 3].any(revision => text == held_at(revision)) {
    expect words[0] == "1." and words[2] != "A"  // A is at the front in every revision.
    add_scans("{if words[1] == "UNLOAD" { "UNLOAD" } else { "LOAD" }} {words[2]}", pause: 0s)
  }

  wait(300ms)
}

fn save_slowly(text: Str) {
  file = io.open_to_write("bay/list.txt")
  file.resize(0)
  for piece in text.bytes.chunks(5) {
    file.add(piece)
    wait(100ms)
  }
}

test "a driver catches up while a planner keeps saving and the watcher restarts" with scenarios {
  with_watcher(process => {
    move_time = each(10ms, 250ms, 700ms)
    simulate(only: [], () => {
      _ = tasks.all(
        () => for list in [second_list, "LIST 3\nA\nEND 3\n", "LIST 4\nA\nD\nB\nC\nEND 4\n"] {
          save_slowly(list)
          wait(400ms)
        },
        () => for _ in 0..14 { make_next_move(move_time) },
        () => {
          wait(1s)
          process.signal(:kill)
          _ = process.wait_for_exit(1s)
          _ = start_command("bay")
        },
      )
    })

    // The simulator holds tasks up for seconds, so the watcher may still be held, and the last save
    // may have come after the driver's last turn. At most a look inside and six moves are left.
    wait(1m)
    for _ in 0..7 { make_next_move(move_time) }
    expect instructions()
      == "List: revision 4\nLoaded, front first: A D B C\nSet aside: no pallets\n\n{done}"
  })
}

test "a watcher that's stopped leaves no moves to go stale" with scenarios {
  with_watcher(process => {
    io.save("bay/list.txt", second_list)
    wait(5ms * each(0..25))  // The signal comes before, during and after the refresh.
    (signal, exit_code) =
      each((unix.SignalKind.term, 143), (:int, 130), (:hup, 129), (:quit, 131), (:xcpu, 152))
    process.signal(signal)
    expect process.wait_for_exit(1s) == exit_code and process.stderr() == ""
    expect instructions() == notice
    expect not (io.list_names("bay") + io.list_names("bay/kept")).any(name => name.starts_with("."))
  })
}

test "a full disk leaves no stale moves, and the watcher recovers" with scenarios {
  with_watcher(process => {
    io.save("bay/list.txt", second_list)
    set_disk_fault(:full)
    wait(10s)
    expect instructions() is none
    expect process.stderr().count("trying again") == 1

    set_disk_fault(:ok)
    expect becomes_true(3s, () => orders() == second_moves)
    wait(10s)
    expect process.stderr().count("up to date again") == 1
  })
}

test "moves that couldn't be withdrawn at first are withdrawn once they can be" with scenarios {
  with_watcher(process => {
    main_host().edit_disk(disk => { disk.denied = ["bay/kept/scans.log", "bay/instructions.txt"] })
    wait(5s)
    expect process.stderr().count("may be out of date") == 1
    main_host().edit_disk(disk => { disk.denied = ["bay/kept/scans.log"] })
    wait(3s)
    expect instructions() == notice
  })
}

test "a watcher with nothing new to say writes nothing" with scenarios {
  with_watcher(_ => {
    write_file("bay/list.txt", each("LIST 1\nA\nB\nC\nEND 1\n", "LIST 2\nA\nA\nEND 2\n"))
    wait(5s)
    before = (io.list("bay"), io.list("bay/kept"))
    wait(1m)
    expect (io.list("bay"), io.list("bay/kept")) == before
  })
}

test "a watcher whose folder is removed ends" with scenarios {
  with_watcher(process => {
    io.remove_tree("bay")
    expect process.wait_for_exit(3s) == 1 and not io.exists("bay")
  })
}

test "a watcher whose folder is filed away leaves the next truck's instructions alone"
    with scenarios {
  with_watcher(process => {
    write_file("next/list.txt", "LIST 1\nX\nEND 1\n")
    expect run_command("next --once") == CommandResult {}
    expect io.swap("bay", "next")
    expect process.wait_for_exit(3s) == 1
    expect orders() == "1. FETCH X and load it\n"
  })
}

test "a watcher ends when a link to its folder is pointed at the next truck" with scenarios {
  with_truck(() => {
    write_file("next/list.txt", second_list)
    file_details.make_symlink("bay", "current")
    file_details.make_symlink("next", "upcoming")
    process = start_command("current")
    expect_orders(first_moves)
    io.rename("upcoming", "current")
    expect process.wait_for_exit(3s) == 1
    expect instructions() == notice and io.list_names("next") == ["list.txt"]
  })
}

test "two trucks that trade names at any point of a run get nothing of each other's"
    with scenarios {
  set_time_limit(120s)
  with_truck(() => {
    write_file("next/list.txt", "LIST 1\nX\nEND 1\n")
    expect run_command("next --once") == CommandResult {}
    run_once()
    io.save("bay/list.txt", second_list)
    add_scans("UNLOAD B")
    has_traded = at_each_file_operation(
      250,
      () => { _ = run_command("bay --once") },
      _ => { expect io.swap("bay", "next") },
    )

    if has_traded { expect io.swap("bay", "next") }
    expect io.list_names("next/kept") == ["list.txt"]
    expect read_file("next/kept/list.txt") == read_file("next/list.txt")
    expect read_file("next/instructions.txt")?.ends_with("\n\n1. FETCH X and load it\n") == true
    expect orders() == "1. FETCH C and load it\n2. RELOAD B\n" or orders() == first_moves
    run_once()
    expect orders() == "1. FETCH C and load it\n2. RELOAD B\n"
  })
}

test "if kept/ is removed and a second watcher starts, only the second goes on" with scenarios {
  with_watcher(first => {
    io.remove_tree("bay/kept")
    second = start_command("bay")
    expect first.wait_for_exit(3s) == 1
    wait(3s)
    expect second.exit_code() is none and orders() == first_moves
  })
}

test "a kill or a power cut at any point leaves whole instructions, with all they rest on kept"
    with scenarios {
  set_time_limit(120s)
  with_truck(() => {
    run_once()
    earlier = instructions()
    io.save("bay/list.txt", second_list)
    add_scans("UNLOAD B")
    crash_at_each_file_operation(150)
    later = "List: revision 2\nLoaded, front first: A\nSet aside: B\n"
    moves = "1. FETCH C and load it\n2. RELOAD B\n"
    expect instructions() == earlier or instructions() == "{later}\n{moves}"

    // The next run tells the driver, and nothing that they were told depends on the inputs lasting.
    run_once()
    cut_power_and_reboot()
    expect instructions() == "{later}\n{moves}"
    write_file("bay/list.txt", "")
    write_file("bay/scans.log", "")
    run_once()
    expect is_shown(later)
  })
}

// The list has been saved and the truck has left, and no run has seen either.
fn with_unseen_departure(list: Str, scene: fn()) {
  with_truck(log: sealed_log, () => {
    run_once()
    save_list(list)
    add_scans("DEPART S7")
    scene()
  })
}

const unseen_list = "LIST 2/A/B/END 2"

const unseen_manifest = "List: revision 2\nLoaded, front first: A B C\nSet aside: no pallets\n"
  + "Seal: S7\nListed but not loaded: no pallets\nLoaded but not listed: C\n\n"
  + left_without_matching(2)

// Returns the manifest that went with the first GONE, which nothing that comes later may change.
fn lasting_manifest() -> Text {
  if manifest() is none and not is_shown("GONE") { run_once() }
  first = manifest() else panic("the manifest comes before GONE")

  cut_power_and_reboot()
  save_list("LIST 3/A/B/C/END 3")
  write_file("bay/scans.log", "")
  run_once()
  expect manifest() == first and orders() == first.cut_text("\n\n").1
  first
}

test "a kill or a power cut at any point of a departure can't change what was read" with scenarios {
  set_time_limit(120s)
  (list, expected) =
    each((unseen_list, unseen_manifest), ("LIST 1/A/D/C/END 1", unnumbered_manifest))
  with_unseen_departure(list, () => {
    crash_at_each_file_operation(250)
    expect lasting_manifest() == expected
  })
}

test "whatever fails during a departure, the truck is judged just once" with scenarios {
  with_unseen_departure(unseen_list, () => {
    run = simulate(() => run_command("bay --once"))
    if run.exit_code == 0 and not is_shown("STOP: the scan log can't be read") {
      expect is_shown("GONE")
    }

    // A run that can't read list.txt doesn't find the new list, so revision 1 is still in force.
    is_list_unread = read_file("bay/kept/shipment.json") is not none
      and read_file("bay/kept/list.txt") != read_file("bay/list.txt")
    lasting = lasting_manifest()
    if is_list_unread {
      expect FsError.all.any(fault => lasting == manifest_noting("it can't be read ({fault})"))
    } else {
      expect lasting == unseen_manifest
    }
  })
}

table Pallet | id: Str {
  a          | "A"
  b          | "B"
  c          | "C"
  d          | "D"
}

type Seal = s7 | s8
type Pallets = List<Pallet> where it.size <= 4

type Step =
  | save(Pallets)
  | save_half(Pallets)
  | save_unnumbered(Pallets)
  | save_after_wrong_end(Pallets)
  | lose_list
  | load(Pallet)
  | unload(Pallet)
  | take_stock(Pallets)
  | finish_loading
  | seal(Seal)
  | unseal(Seal)
  | depart(Seal)
  | garble
  | comment
  | unload_after_unended_comment(Pallet)
  | cut_power

type Steps = List<Step> where it.size <= 12

fn ids(pallets: Pallets) -> List<Text> { pallets.map(pallet => copy pallet.id) }

fn list_text(revision: Int, pallets: Pallets) -> Text {
  "LIST {revision}\n{ids(pallets).join("\n")}\nEND {revision}"
}

// Takes the step in the model and on the machine, and gives the watcher time to look. `revision` is
// one that hasn't been used.
fn take_step(edit expected: Model, step: Step, revision: Int) {
  match step {
    :save(pallets) => {
      io.save("bay/list.txt", list_text(revision, pallets))
      wait(look_time)
      if not has_repeat(ids(pallets)) {
        (expected.revision, expected.order) = (revision, ids(pallets))
      }
    }
    :save_half(pallets) => {
      text = list_text(revision, pallets)
      save_partly(text[..text.size - "END {revision}".size])
      wait(look_time)
    }
    :save_unnumbered(pallets) => {
      io.save("bay/list.txt", list_text(expected.revision, pallets))
      wait(look_time)
    }
    :save_after_wrong_end(pallets) => {
      text = list_text(revision, pallets)
      io.save("bay/list.txt", text.replace("END {revision}", "END {revision + 1}"))
      wait(look_time)
      take_step(edit expected, :save(pallets), revision)
    }
    :lose_list => {
      io.remove("bay/list.txt")
      wait(look_time)
    }
    :load(pallet) => {
      add_scans("LOAD {pallet.id}")
      expected.load(pallet.id)
    }
    :unload(pallet) => {
      add_scans("UNLOAD {pallet.id}")
      expected.unload(pallet.id)
    }
    :take_stock(pallets) => {
      add_scans("TRAILER {ids(pallets).join(" ")}")
      expected.take_stock(ids(pallets))
    }
    :finish_loading => {
      add_scans("TRAILER {expected.order.join(" ")}")
      expected.take_stock(expected.order)
    }
    :seal(seal) => {
      add_scans("SEAL {seal.name}")
      expected.put_seal_on(seal.name)
    }
    :unseal(seal) => {
      add_scans("UNSEAL {seal.name}")
      expected.take_seal_off(seal.name)
    }
    :depart(seal) => {
      shown = instructions() else panic("there are always instructions")
      add_scans("DEPART {seal.name}")
      expected.depart(seal.name, shown)
    }
    :garble => {
      add_scans("1. UNLOAD A")
      expected.is_stopped = true
    }
    :comment => add_scans("# LOAD the rest later")
    :unload_after_unended_comment(pallet) => {
      add_scans("# tea break" + "UNLOAD {pallet.id}")
      expected.is_stopped = true
    }
    :cut_power => {
      cut_power_and_reboot()
      _ = start_command("bay")
      wait(look_time)
    }
  }
}

fn compare_with_model(steps: [Step]) {
  with_watcher(_ => {
    var expected = Model { revision: 1, order: ["A", "B", "C"], line: ["A", "B"] }
    for index, step in steps {
      var next = copy expected
      take_step(edit next, step, index + 2)
      if not expected.has_left { expected = next }
      text = instructions() else panic("there are always instructions")
      (top, some(body)) = text.cut_text("\n\n") else panic("a blank line ends the heading")
      heading = top.lines().filter(line => not line.starts_with("Note: ")).join("\n")
      expect "{heading}\n" == expected.heading()
      expect manifest() == expected.manifest()
      if expected.has_left {
        expect body == expected.gone()
      } else if expected.is_stopped {
        expect body.starts_with("STOP: line ") and body.lines().size == 1
      } else {
        expect body == expected.orders(read_file("bay/list.txt") else "")
      }
    }
  })
}

test "the watcher agrees with a plain model after every step" (steps: Steps) with scenarios {
  set_time_limit(120s)
  compare_with_model(steps)
}

test "the watcher agrees with the model through a departure" (before: Steps, after: Steps)
    with scenarios {
  set_time_limit(120s)
  leaving: List<Step> = [:seal(:s7), :depart(:s7)]
  compare_with_model(before + leaving + after)
}
