// How a truck is judged when it leaves, and what its manifest says.
import io
import server/scenarios { consistently, remove_file, run_command, start_command, wait }
import ./answers {
  done, left_matching, left_unconfirmed, left_without_matching, list_note, manifest_noting,
  matching_load, notice, scans_lost,
}
import ./bay {
  add_scans, allow_all, at_each_file_operation, deny, do_both_end, instructions, is_shown,
  is_withdrawn, lines_of, loaded_log, look_time, manifest, orders, run_once, save_list, sealed_log,
  stop, with_truck, with_watcher,
}

test "the manifest says how the load differs from the list" with scenarios {
  (loads, missing, extra) = each(
    ("LOAD Z/LOAD B/LOAD Y", "C A", "Z Y"),
    ("LOAD A/LOAD B/LOAD C", "no pallets", "no pallets"),
  )
  with_truck(list: "LIST 1/C/B/A/END 1", log: "{loads}/SEAL S7/DEPART S7", () => {
    run_once()
    differences = "\nListed but not loaded: {missing}\nLoaded but not listed: {extra}\n\n"
    expect manifest()?.contains(differences) == true and do_both_end(left_without_matching(1))
  })
}

test "a list with no pallets empties the trailer, which can then leave" with scenarios {
  with_watcher(log: loaded_log, _ => {
    save_list("LIST 2/END 2")
    expect orders() == """
      1. UNLOAD C and SET ASIDE to stay behind
      2. UNLOAD B and SET ASIDE to stay behind
      3. UNLOAD A and SET ASIDE to stay behind

      """

    add_scans("UNLOAD C/UNLOAD B/UNLOAD A")
    expect orders() == done
    add_scans("SEAL S7/DEPART S7")
    expect manifest() == """
      List: revision 2
      Loaded, front first: no pallets
      Set aside: A B C
      Seal: S7
      Listed but not loaded: no pallets
      Loaded but not listed: no pallets

      GONE: the truck left matching revision 2.

      """
  })
}

test "a departure in a log that has lost scans doesn't count until they're back" with scenarios {
  with_watcher(log: loaded_log, _ => {
    io.save("bay/scans.log", lines_of("SEAL S7/DEPART S7"))
    wait(look_time)
    expect manifest() is none and not is_shown("Seal:") and orders() == scans_lost

    io.save("bay/scans.log", lines_of("{sealed_log}/DEPART S7"))
    wait(look_time)
    expect do_both_end(left_matching(1))
    expect not is_shown("Note") and manifest()?.contains("Note") == false
  })
}

test "a manifest.txt that's already there is left alone until the truck leaves" with scenarios {
  with_watcher(log: loaded_log, _ => {
    io.save("bay/manifest.txt", "old\n")
    wait(look_time)
    add_scans("SEAL S7")
    expect orders() == done and manifest() == "old\n"
    add_scans("DEPART S7")
    expect manifest() == "{matching_load}\n{left_matching(1)}"
  })
}

test "a doubt that a truck leaves with can't be settled afterward" with scenarios {
  with_watcher(log: "LOAD A/LOAD B/LOAD C/UNLOAD Z/SEAL S7/DEPART S7", _ => {
    expect do_both_end(left_unconfirmed)
    add_scans("TRAILER A B C")
    expect do_both_end(left_unconfirmed)
  })
}

test "a truck that leaves with no list doesn't get one afterward" with scenarios {
  with_truck(log: "LOAD A/SEAL S7/DEPART S7", () => {
    remove_file("bay/list.txt")
    for _ in 0..2 {
      run_once()
      expect is_shown("List: none\n") and orders() == left_unconfirmed
      expect manifest()
        == "List: none\nLoaded, front first: A\nSet aside: no pallets\nSeal: S7\n"
          + "Listed but not loaded: no pallets\nLoaded but not listed: A\n"
          + "Note: list.txt is ignored, as it can't be read (no such file or folder).\n"
          + "\n{left_unconfirmed}"
      save_list("LIST 1/A/END 1")
    }
  })
}

test "a list that's saved before the departure comes first, at any point of a run" with scenarios {
  set_time_limit(120s)
  with_truck(log: sealed_log, () => {
    run_once()
    has_left = at_each_file_operation(
      80,
      () => run_once(),
      _ => {
        save_list("LIST 2/A/B/END 2")
        add_scans("DEPART S7")
      },
    )

    if not has_left { return }
    run_once()
    expect do_both_end(left_without_matching(2))
  })
}

test "a truck that leaves while list.txt is refused is judged by the list in force" with scenarios {
  with_watcher(log: sealed_log, _ => {
    save_list("LIST 2/A/A/END 2")
    add_scans("DEPART S7")
    expect is_shown("\nSeal: S7\n{list_note}\n") and do_both_end(left_matching(1))
  })
}

test "a list that's still open or unreadable when the truck leaves never counts" with scenarios {
  with_watcher(log: sealed_log, _ => {
    file = io.open_to_write("bay/list.txt")
    file.resize(0)
    file.add(lines_of("LIST 2/A/END 2"))
    if each(false, true) { deny("bay/list.txt") }

    add_scans("DEPART S7")
    file.close()
    allow_all()
    wait(3s)
    expect is_shown("\nSeal: S7\n{list_note}\n") and do_both_end(left_matching(1))
  })
}

test "the manifest says that a change without a new number was ignored" with scenarios {
  with_watcher(log: sealed_log, _ => {
    save_list("LIST 1/A/D/C/END 1")
    add_scans("DEPART S7")
    expect manifest() == """
      List: revision 1
      Loaded, front first: A B C
      Set aside: no pallets
      Seal: S7
      Listed but not loaded: no pallets
      Loaded but not listed: no pallets
      Note: list.txt is ignored, as a change needs a revision number above 1.

      GONE: the truck left matching revision 1.

      """

    expect is_shown("\nSeal: S7\n{list_note}\n{left_matching(1)}")
  })
}

test "the manifest's note goes with a load that doesn't match" with scenarios {
  with_watcher(log: "LOAD A/LOAD B/SEAL S7", _ => {
    save_list("LIST 2/A/D")
    add_scans("DEPART S7")
    ending = "\nListed but not loaded: C\nLoaded but not listed: no pallets\n"
      + "Note: list.txt is ignored, as it doesn't end with END 2, so it may be half saved.\n"
      + "\n{left_without_matching(1)}"
    expect manifest()?.ends_with(ending) == true
  })
}

test "the manifest's note goes with a load that's in doubt" with scenarios {
  with_watcher(log: sealed_log, _ => {
    save_list("LIST 2/A/D/A/END 2")
    add_scans("UNLOAD Z/DEPART S7")
    expect manifest()
      == "{matching_load}Note: list.txt is ignored, as it has A twice.\n\n{left_unconfirmed}"
  })
}

test "the manifest says that the list was still being written" with scenarios {
  with_watcher(log: sealed_log, _ => {
    file = io.open_to_write("bay/list.txt")
    file.resize(0)
    file.add(lines_of("LIST 2/A/D/C/END 2"))
    wait(look_time)
    add_scans("DEPART S7")
    expect manifest() == manifest_noting("a program is still writing it")

    file.close()
    expect consistently(3s, () => manifest() == manifest_noting("a program is still writing it"))
  })
}

test "a list that's mended before the truck leaves gets no note in the manifest" with scenarios {
  with_watcher(log: sealed_log, _ => {
    save_list("LIST 1/A/D/C/END 1")
    save_list("LIST 2/A/D/C/END 2")
    add_scans("DEPART S7")
    expect manifest()?.contains("Note") == false and do_both_end(left_without_matching(2))
  })
}

test "a list that only gains a comment gets no note in the manifest" with scenarios {
  with_watcher(log: sealed_log, _ => {
    save_list("LIST 1/# checked/A/B/C/END 1")
    add_scans("DEPART S7")
    expect manifest() == "{matching_load}\n{left_matching(1)}"
  })
}

test "the manifest has the note that was shown at the dock, from a watcher or --once"
    with scenarios {
  with_watcher(log: sealed_log, process => {
    match each("refused", "saved over a refused one", "missing", "denied") {
      "refused" => save_list(each("", "LIST 2/A B/END 2", `LIST 2/"A\/"A\/END 2`))
      "saved over a refused one" => {
        save_list("LIST 2/A/A/END 2")
        save_list("LIST 2/A/D/END 2")
      }
      "missing" => io.remove("bay/list.txt")
      else => deny("bay/list.txt")
    }

    wait(3s)
    shown = instructions() else panic("there are always instructions")
    note = shown.lines().first_where(line => line.starts_with("Note")) else panic("it's ignored")
    if each(false, true) {
      add_scans("DEPART S7")
    } else {
      stop(process)
      add_scans("DEPART S7")
      run_once()
    }

    expect manifest() == "{matching_load}{note}\n\n{left_matching(1)}"
  })
}

test "nobody reads GONE until the manifest can be saved" with scenarios {
  with_truck(log: sealed_log, () => {
    run_once()
    add_scans("DEPART S7")
    save_list("LIST 2/A/B/END 2")
    io.make_folders("bay/manifest.txt")
    if each(false, true) {
      expect run_command("bay --once").exit_code == 1 and is_withdrawn()
    }

    _ = start_command("bay")
    expect consistently(3s, () => not is_shown("GONE"))
    expect instructions() == notice

    if each(false, true) { save_list("LIST 3/A/B/C/END 3") }  // The departure was already found.
    io.remove("bay/manifest.txt")
    wait(3s)
    expect manifest()?.starts_with("List: revision 2\n") == true
    expect manifest()?.contains("\nLoaded but not listed: C\n") == true
    expect do_both_end(left_without_matching(2))
  })
}
