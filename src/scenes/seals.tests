// When a seal goes on and comes off, and what the driver is told meanwhile.
import server/scenarios
import ./answers { done, doubted, held_at, left_matching }
import ./bay {
  add_scans, do_both_end, instructions, is_shown, manifest, orders, save_list, sealed_log,
  with_watcher,
}

fn sealed_against(revision: Int) -> Text {
  "STOP: seal S7 is on, but the trailer doesn't match revision {revision}. "
    + "Ask the planner, or break it and log UNSEAL S7.\n"
}

test "a new list gets no moves until the seal comes off" with scenarios {
  with_watcher(log: "{sealed_log}/SEAL S7", _ => {
    expect is_shown("\nSeal: S7\n\n") and orders() == done and manifest() is none
    save_list("LIST 2/A/D/C/END 2")
    expect instructions() == """
      List: revision 2
      Loaded, front first: A B C
      Set aside: no pallets
      Seal: S7

      STOP: seal S7 is on, but the trailer doesn't match revision 2. Ask the planner, or break it and log UNSEAL S7.

      """

    add_scans("UNSEAL S7/UNSEAL S7")
    expect not is_shown("Seal:")
    expect orders() == """
      1. UNLOAD C and SET ASIDE to reload
      2. UNLOAD B and SET ASIDE to stay behind
      3. FETCH D and load it
      4. RELOAD C

      """
  })
}

test "a seal outlasts a double scan, but not a pallet that goes in" with scenarios {
  with_watcher(log: "LOAD A/LOAD B/SEAL S7/LOAD B", _ => {
    expect is_shown("\nSeal: S7\n") and orders() == sealed_against(1)
    add_scans("LOAD C")
    expect not is_shown("Seal:") and orders() == done
  })
}

test "a wrong seal or a garbled line stops the driver, and leaves the seal on" with scenarios {
  (line, reason) = if each(false, true) {
    (each("SEAL S8", "UNSEAL S8", "DEPART S8"), "names the wrong seal")
  } else {
    (
      each("SEAL", "DEPART S7 now", "# teaDEPART S7", "# teaUNSEAL S7", "TRAILER A B CSEAL S7"),
      "isn't a scan",
    )
  }

  with_watcher(log: "{sealed_log}/{line}", _ => {
    expect is_shown("\nSeal: S7\n") and orders() == doubted(5, reason)
  })
}

test "a comment leaves the seal on, and a TRAILER line takes it off" with scenarios {
  (line, is_sealed) = each(("# seal checked", true), ("TRAILER A B C", false))
  with_watcher(log: "{sealed_log}/{line}", _ => {
    expect is_shown("\nSeal: S7\n") == is_sealed and orders() == done
  })
}

test "an ignored list still holds a sealed truck, and its note follows the seal" with scenarios {
  with_watcher(log: sealed_log, _ => {
    save_list("LIST 2/A")
    expect is_shown("\nSeal: S7\nNote: list.txt is ignored") and orders() == held_at(1)
  })
}

test "a truck can't leave under a seal that has come off" with scenarios {
  with_watcher(log: "LOAD A/LOAD B/SEAL S7/LOAD B/LOAD C/DEPART S7", _ => {
    expect orders() == doubted(6, "names the wrong seal") and manifest() is none
    add_scans("TRAILER A B C/SEAL S9/DEPART S9")
    expect do_both_end(left_matching(1))
  })
}
