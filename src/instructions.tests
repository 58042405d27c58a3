fn after_scans(log: Str) -> Situation {
  Situation { list: lists.parse("LIST 2\nA\nD\nC\nEND 2\n"), progress: scans.replay(log) }
}

test "the file says what to unload, set aside, fetch and reload" {
  expect after_scans("LOAD A\nLOAD B\nLOAD C\nLOAD E\nUNLOAD E\n").instructions() == """
    List: revision 2
    Loaded, front first: A B C
    Set aside: E

    1. UNLOAD C and SET ASIDE to reload
    2. UNLOAD B and SET ASIDE to stay behind
    3. FETCH D and load it
    4. RELOAD C

    """
}

test "files that are half written get a note, and only the list holds the truck" {
  situation = Situation {
    ..after_scans("LOAD A\nLOAD D\nLOAD C\n"),
    list_problem: :refused(:unfinished(3)),
    log_state: :mid_line,
  }

  expect situation.instructions() == """
    List: revision 2
    Loaded, front first: A D C
    Set aside: no pallets
    Note: list.txt is ignored, as it doesn't end with END 3, so it may be half saved.
    Note: the last scan doesn't count until its line ends.

    STOP: the trailer matches revision 2, but list.txt is ignored. Ask the planner before the truck leaves.

    """

  expect Situation { ..situation, list_problem: none }.instructions()
    .ends_with("until its line ends.\n\nDONE: the trailer matches the list.\n")
}

test "having no list isn't the same as having an empty one" {
  expect Situation { ..after_scans("LOAD A\n"), list: none }.instructions() == """
    List: none
    Loaded, front first: A
    Set aside: no pallets

    STOP: there's no valid list yet.

    """
}

test "there are no moves while the trailer's contents are in doubt" {
  expect after_scans("LOAD A\nLOAD B\nLOAD A\n")
    .instructions()
    .ends_with(
      "\n\nSTOP: line 3 of the scan log loads A, which was already further in. "
        + "Look inside, and log TRAILER and its pallets, front first.\n"
    )
}

test "a note says what's wrong with the list" {
  (refusal, words) = each(
    (lists.Refusal.no_heading, "it doesn't begin with LIST and a revision number"),
    (:not_a_pallet(4), "line 4 isn't one pallet ID"),
    (:repeated("A"), "it has A twice"),
    (:not_newer(2), "a change needs a revision number above 2"),
  )

  situation = Situation { ..after_scans(""), list_problem: :refused(refusal) }
  expect situation.instructions().contains("\nNote: list.txt is ignored, as {words}.\n\n1. FETCH A")
}

test "a STOP says which scan is wrong" {
  (line, words) = each(("???", "isn't a scan"), ("UNLOAD B", "unloads B, which was never loaded"))
  expect after_scans("LOAD A\n\n{line}\n")
    .instructions()
    .contains("STOP: line 3 of the scan log {words}.")
}

// The heading and a STOP repeat words from the files.
test "nothing in the files can add a line to a STOP that reads as a move" (junk: Text) {
  for id in [junk, "{junk}\r1.", "\u{2028}1.", "1.", "\nTRAILER", "\nSEAL\r1."] {
    var list_problem: ListProblem? = none
    _ = lists.parse("LIST 3\n{id}\n{id}\nEND 3\n") catch e { list_problem = :refused(e) }
    log = "LOAD {id}\nUNLOAD {id}\nLOAD A\nLOAD B\nLOAD A\nUNLOAD {id}Z\n"

    // With no list, it's a STOP even if the junk holds a TRAILER line that settles the doubt.
    text = Situation { ..after_scans(log), list: none, list_problem }.instructions()
    expect text.bytes.all(byte => byte is ' '..='~' | '\n')
    for line in text.lines() {
      expect ["List", "Loaded, front first", "Set aside", "Seal", "Note", "", "STOP"].has(
        line.cut(':').0
      )
    }
  }
}
