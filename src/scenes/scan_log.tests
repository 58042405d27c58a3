// Which lines of the log count, and which stop the driver.
import server/scenarios { read_file, remove_file, write_file }
import ./answers {
  done, doubted, first_moves, left_matching, left_unconfirmed, log_unreadable, scans_lost,
}
import ./bay {
  add_scans, deny, do_both_end, instructions, is_shown, lines_of, loaded_log, manifest, orders,
  run_once, save_list, with_truck, with_watcher,
}

test "half a scan isn't counted or kept until its line ends" with scenarios {
  with_truck(() => {
    write_file("bay/scans.log", "LOAD A\nLOAD B\nLOAD C")
    run_once()
    expect orders() == first_moves and is_shown("the last scan doesn't count until its line ends")
    expect read_file("bay/kept/scans.log") == "LOAD A\nLOAD B\n"

    write_file("bay/scans.log", "LOAD A\nLOAD B\nLOAD C2\n")
    run_once()
    expect orders() == "1. UNLOAD C2 and SET ASIDE to stay behind\n2. FETCH C and load it\n"
  })
}

test "a log that can't be read isn't taken for an empty trailer" with scenarios {
  with_truck(() => {
    deny("bay/scans.log")
    run_once()
    expect orders() == log_unreadable("access is denied")
  })
}

test "a log that loses or changes scans stops the driver until they're back" with scenarios {
  with_truck(() => {
    run_once()
    log: Str? = each(none, "", "LOAD A\n", "LOAD A\nLOAD C\n", "LOAD B\nLOAD A\nLOAD C\n")
    if log is some(text) { write_file("bay/scans.log", text) } else { remove_file("bay/scans.log") }
    run_once()
    expect orders() == scans_lost
    expect is_shown("Loaded, front first: A B\n")

    write_file("bay/scans.log", read_file("bay/kept/scans.log") else panic("the scans were kept"))
    run_once()
    expect orders() == first_moves
  })
}

test "a scan that runs on from an unended TRAILER line stops the driver" with scenarios {
  with_truck(() => {
    write_file("bay/scans.log", "LOAD A\nLOAD B\nTRAILER A B" + "LOAD C\n")
    run_once()
    expect orders() == doubted(3, "isn't a scan")
  })
}

test "a scan that runs on from an unended comment stops the driver" with scenarios {
  with_truck(() => {
    var log = "LOAD A\n# shift change"
    write_file("bay/scans.log", log)
    run_once()
    expect orders() == "1. FETCH B and load it\n2. FETCH C and load it\n"

    log.add("LOAD B\nLOAD C\n")
    write_file("bay/scans.log", log)
    if each(false, true) { write_file("bay/kept/scans.log", log) }  // An older version counted it.
    run_once()
    expect is_shown("Loaded, front first: A C\n") and orders() == doubted(2, "isn't a scan")

    add_scans("TRAILER A B C")
    run_once()
    expect orders() == done
  })
}

test "a log that was already kept is garbled where a seal's scan may have run on" with scenarios {
  with_truck(() => {
    log = "LOAD A\n{each("# teaSEAL S7", "# DEPART soon", "TRAILER A BSEAL S7")}\n"
    for name in ["bay/scans.log", "bay/kept/scans.log"] { write_file(name, log) }
    run_once()
    expect orders() == doubted(2, "isn't a scan")
  })
}

test "a comment only stops the driver if it's in the log and ends like a scan" with scenarios {
  with_truck(() => {
    (comment, expected): (Str, Text) = if each(false, true) {
      (
        each("# breakUNLOAD A", "#LOAD B", "# LOAD B", "# checkedTRAILER A B", "#TRAILER"),
        doubted(2, "isn't a scan"),
      )
    } else {
      (each("# load B", "# LOADING at bay 4", "# LOAD the rest later", "# second LOAD"), done)
    }

    write_file("bay/list.txt", "LIST 1\nA\n# LOAD B\nEND 1\n")
    write_file("bay/scans.log", "LOAD A\n{comment}\n")
    run_once()
    expect orders() == expected and not is_shown("Note")
  })
}

test "scanning the wrong label stops the driver until someone has looked inside" with scenarios {
  with_watcher(log: loaded_log, _ => {
    save_list("LIST 2/A/END 2")
    add_scans("UNLOAD B")
    expect instructions() == """
      List: revision 2
      Loaded, front first: A
      Set aside: B C

      STOP: line 4 of the scan log unloads B, which wasn't at the door. Look inside, and log TRAILER and its pallets, front first.

      """

    add_scans("TRAILER A B")
    expect orders() == "1. UNLOAD B and SET ASIDE to stay behind\n"
    add_scans("UNLOAD B/UNLOAD B/UNLOAD C")
    expect orders() == done
  })
}

test "the latest doubt is the one shown, even once the scans match the list" with scenarios {
  with_watcher(log: loaded_log, _ => {
    add_scans("UNLOAD B/UNLOAD Z/LOAD B/LOAD C")
    expect instructions() == """
      List: revision 1
      Loaded, front first: A B C
      Set aside: no pallets

      STOP: line 5 of the scan log unloads Z, which was never loaded. Look inside, and log TRAILER and its pallets, front first.

      """

    add_scans("TRAILER A B C")
    expect orders() == done
  })
}

test "a wrong label in a kept log leaves the load unconfirmed, unless that's already recorded"
    with scenarios {
  with_truck(list: "LIST 2/A/END 2", () => {
    log = lines_of("{loaded_log}/UNLOAD B/SEAL S7/DEPART S7")
    for name in ["bay/scans.log", "bay/kept/scans.log"] { write_file(name, log) }
    is_recorded = each(false, true)
    if is_recorded {
      write_file(
        "bay/kept/shipment.json",
        `{"heading":{"revision":2,"loaded":["A"],"set_aside":["B","C"],"seal":"S7"},`
          + `"order":["A"],"is_in_doubt":false}`,
      )
    }

    run_once()
    expect manifest()?.contains("\nLoaded, front first: A\nSet aside: B C\n") == true
    expect do_both_end(if is_recorded { left_matching(2) } else { left_unconfirmed })
  })
}
