// Once a departure is recorded, the manifest stays as it is, and the instructions only gain notes.
import file_details
import io
import server/scenarios {
  HostProcess, consistently, main_host, read_file, read_file_bytes, remove_file, run_command, wait,
  write_file,
}
import ./answers {
  left_matching, left_without_matching, list_note, log_note, matching_load, notice,
  unnumbered_manifest,
}
import ./bay {
  add_scans, allow_all, deny, do_both_end, instructions, is_shown, lines_of, loaded_log, look_time,
  manifest, orders, run_once, save_list, sealed_log, stop, with_truck, with_watcher,
}

const shipped_heading = "List: revision 2\nLoaded, front first: A D C\nSet aside: B\nSeal: S8\n"

const shipped_manifest = shipped_heading
  + "Listed but not loaded: no pallets\nLoaded but not listed: no pallets\n\n"
  + left_matching(2)

// The truck was unsealed for revision 2, and left with it at line 13 of the log.
fn with_shipment(scene: fn(HostProcess)) {
  with_watcher(log: "{sealed_log}/SEAL S7", process => {
    save_list("LIST 2/A/D/C/END 2")
    add_scans("UNSEAL S7/UNSEAL S7")
    add_scans("UNLOAD C/UNLOAD B/LOAD D/LOAD C/SEAL S8/DEPART S8/DEPART S8")
    scene(process)
  })
}

test "the manifest says what left" with scenarios {
  with_shipment(_ => {
    expect instructions() == "{shipped_heading}\n{left_matching(2)}"
    expect manifest() == shipped_manifest
  })
}

test "a watcher whose truck has left writes nothing more" with scenarios {
  with_shipment(process => {
    before = (io.list("bay"), io.list("bay/kept"))
    wait(1m)
    expect (io.list("bay"), io.list("bay/kept")) == before and process.exit_code() is none
  })
}

test "a manifest that's removed, altered or linked is put back" with scenarios {
  with_shipment(_ => {
    match each("removed", "altered", "altered unreported", "linked") {
      "removed" => io.remove("bay/manifest.txt")
      "altered" => io.save("bay/manifest.txt", shipped_manifest.replace("A D C", "A B C"))
      "altered unreported" =>
        main_host().edit_disk(disk => { disk.files["bay/manifest.txt"] = [0xff] })
      else => {
        io.remove("bay/manifest.txt")
        file_details.make_symlink("list.txt", "bay/manifest.txt")
      }
    }

    expect consistently(3s, () => orders() == left_matching(2))
    expect manifest() == shipped_manifest
    expect read_file("bay/list.txt") == lines_of("LIST 2/A/D/C/END 2")
  })
}

test "a later list and scan only get notes, which outlast the watcher and the log" with scenarios {
  with_shipment(process => {
    save_list("LIST 3/A/END 3")
    add_scans("UNLOAD C")
    noted = """
      List: revision 2
      Loaded, front first: A D C
      Set aside: B
      Seal: S8
      Note: list.txt is ignored, as the truck has left.
      Note: scans after line 13 don't count, as the truck has left.

      GONE: the truck left matching revision 2.

      """

    expect instructions() == noted and manifest() == shipped_manifest

    stop(process)
    expect instructions() == notice and manifest() == shipped_manifest

    remove_file("bay/manifest.txt")
    write_file("bay/scans.log", "")
    run_once()
    expect instructions() == noted.replace("\nGONE", "{log_note}\nGONE")
    expect manifest() == shipped_manifest
  })
}

test "after a departure, there's a note just while list.txt isn't the list in force"
    with scenarios {
  with_shipment(_ => {
    list: Str? = each(none, "LIST 2/A/D", "LIST 2/A/C/D/END 2", "LIST 3/A/D/C/END 3")
    if list is some(text) { save_list(text) } else { io.remove("bay/list.txt") }
    wait(look_time)
    expect instructions() == "{shipped_heading}{list_note}\n{left_matching(2)}"

    // Nor does an unended scan get one.
    io.open_to_write("bay/scans.log").add("UNLOAD C")
    save_list("# put back/LIST 2/A/D/C/END 2")
    expect instructions() == "{shipped_heading}\n{left_matching(2)}"
  })
}

test "no later save rewords or removes the manifest's note" with scenarios {
  with_watcher(log: sealed_log, _ => {
    save_list("LIST 1/A/D/C/END 1")
    add_scans("DEPART S7")
    for list in ["LIST 2/A/D", "LIST 2/A/D/C/END 2", "LIST 1/A/B/C/END 1"] {
      io.remove("bay/manifest.txt")
      save_list(list)
      expect manifest() == unnumbered_manifest
    }

    expect not is_shown("Note")  // The instructions still go by list.txt as it is now.
  })
}

test "what left outlasts the log and the kept copies" with scenarios {
  with_watcher(log: "{sealed_log}/DEPART S7", _ => {
    is_unreadable = each(false, true)
    if is_unreadable {
      deny("bay/scans.log")
    } else {
      io.remove("bay/scans.log")
      io.remove("bay/kept/scans.log")
      io.remove("bay/kept/list.txt")
    }

    save_list("LIST 2/A/END 2")
    expect is_shown("List: revision 1\nLoaded, front first: A B C\n")
      and do_both_end(left_matching(1))
    expect is_shown(log_note) != is_unreadable
  })
}

test "a folder that's cleared for the next load says that it's the last one's" with scenarios {
  with_watcher(log: "{sealed_log}/DEPART S7", process => {
    stop(process)
    for name in io.list_names("bay") {
      if name != "kept" { io.remove("bay/{name}") }
    }

    save_list("LIST 1/A/B/C/END 1")

    logs: List<(Text?, Str)> = [
      (none, log_note),
      (lines_of("LOAD A/SEAL S9/DEPART S9"), log_note),
      (read_file("bay/kept/scans.log"), ""),
    ]

    for (log, note) in logs {
      if log is some(text) { write_file("bay/scans.log", text) }
      run_once()
      expect instructions()
        == "List: revision 1\nLoaded, front first: A B C\nSet aside: no pallets\nSeal: S7\n"
          + "{note}\n{left_matching(1)}"
      expect manifest() == "{matching_load}\n{left_matching(1)}"
    }
  })
}

type LogChange = remove | restore | cut(size: u8) | add(List<u8>) | prepend(List<u8>) | deny
type LogChanges = List<LogChange> where it.size <= 6

test "whatever becomes of the log after GONE, the manifest stays and a strange log is noted" (
  changes: LogChanges,
) with scenarios {
  with_watcher(log: "{sealed_log}/DEPART S7", _ => {
    for change in changes {
      log = io.read("bay/scans.log") catch io.Error { reason: :missing, .. } { [] }
      match change {
        :remove => io.remove("bay/scans.log")
        :restore => io.copy_file("bay/kept/scans.log", "bay/scans.log")
        :cut(size) => io.save("bay/scans.log", log.first_items(size))
        :add(more) => io.save("bay/scans.log", log + more)
        :prepend(more) => io.save("bay/scans.log", more + log)
        :deny => deny("bay/scans.log")
      }

      wait(3s)
      is_strange = not (change is :deny)
        and read_file_bytes("bay/scans.log")?.starts_with(io.read("bay/kept/scans.log")) != true
      expect is_shown("{log_note}\n{left_matching(1)}") == is_strange
        and orders() == left_matching(1)
      expect manifest() == "{matching_load}\n{left_matching(1)}"
      allow_all()
    }
  })
}

test "a departure whose record is removed is judged afresh, by the latest list" with scenarios {
  with_watcher(log: loaded_log, _ => {
    add_scans("SEAL S7/DEPART S7")
    save_list("LIST 2/A/B/END 2")
    expect do_both_end(left_matching(1))

    io.remove("bay/kept/shipment.json")
    wait(3s)
    expect manifest()?.contains("\nLoaded but not listed: C\n") == true
    expect manifest()?.contains("Note") == false and do_both_end(left_without_matching(2))
  })
}

test "a record of what left that's damaged or unreadable isn't taken for a missing one"
    with scenarios {
  with_truck(log: "{sealed_log}/DEPART S7", () => {
    run_once()
    if each(false, true) {
      write_file("bay/kept/shipment.json", "")
    } else {
      deny("bay/kept/shipment.json")
    }

    run = run_command("bay --once")
    expect run.exit_code == 1 and run.stderr.contains("kept/shipment.json")
    expect instructions() == notice
  })
}

test "a departure that an older version recorded keeps its manifest" with scenarios {
  with_truck(list: "LIST 1/A/D/C/END 1", log: "{sealed_log}/DEPART S7", () => {
    write_file(
      "bay/kept/shipment.json",
      `{"heading":{"revision":1,"loaded":["A","B","C"],"set_aside":[],"seal":"S7"},`
        + `"order":["A","B","C"],"is_in_doubt":false}`,
    )

    run_once()
    expect manifest() == "{matching_load}\n{left_matching(1)}" and is_shown(list_note)
  })
}
