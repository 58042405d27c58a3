fn after_scans(log: Str) -> Situation {
  Situation { list: lists.parse("LIST 2\nA\nD\nC\nEND 2\n"), progress: scans.replay(log) }
}

test "the file says what to unload, set aside, fetch and reload" {
  expect after_scans("LOAD A\nLOAD B\nLOAD C\nLOAD E\nUNLOAD E\n").instructions() == """
    List: revision 2
    Loaded, front first: A B C
    Set aside: E

    1. UNLOAD C and SET ASIDE to reload
    2. UNLOAD B and SET ASIDE to stay behind
    3. FETCH D and load it
    4. RELOAD C

    """
}

test "files that are half written get a note, and change nothing else" {
  situation = Situation {
    ..after_scans("LOAD A\nLOAD D\nLOAD C\n"),
    list_problem: :refused(:unfinished(3)),
    log_state: :mid_line,
  }

  expect situation.instructions() == """
    List: revision 2
    Loaded, front first: A D C
    Set aside: no pallets
    Note: list.txt is ignored, as it doesn't end with END 3, so it may be half saved.
    Note: the last scan doesn't count until its line ends.

    DONE: the trailer matches the list.

    """
}

test "having no list isn't the same as having an empty one" {
  expect Situation { ..after_scans("LOAD A\n"), list: none }.instructions() == """
    List: none
    Loaded, front first: A
    Set aside: no pallets

    STOP: there's no valid list yet.

    """
}

test "there are no moves while the trailer's contents are in doubt" {
  expect after_scans("LOAD A\nLOAD B\nLOAD A\n")
    .instructions()
    .ends_with(
      "\n\nSTOP: line 3 of the scan log loads A, which was already further in. "
        + "Look inside, and log TRAILER and its pallets, front first.\n"
    )
}
