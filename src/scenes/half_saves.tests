// Saves that die partway or are still going on, none of which may send the driver to unload.
import file_details
import io
import tasks
import server/scenarios { consistently, main_host, remove_file, wait, write_file }
import ./answers { done, first_moves, held_at, second_moves }
import ./bay {
  at_each_file_operation, cut_power_and_reboot, expect_orders, instructions, is_shown, lines_of,
  loaded_log, look_time, orders, run_once, save_list, save_partly, second_list, with_truck,
  with_watcher,
}

test "the last valid list stays in force while the next is half saved or missing" with scenarios {
  with_truck(() => {
    run_once()
    write_file("bay/scans.log", "LOAD A\nLOAD B\nLOAD C\n")
    for size in 0..second_list.trim().size {
      write_file("bay/list.txt", second_list[..size])
      run_once()
      expect orders() == held_at(1) and is_shown("Note: list.txt is ignored")
    }

    remove_file("bay/list.txt")
    run_once()
    expect orders() == held_at(1) and is_shown("Note: list.txt is ignored")
  })
}

test "half a save over a refused or half-saved list sends nobody to unload" with scenarios {
  with_truck(() => {
    write_file("bay/list.txt", "LIST 19\nA\nB\nC\nEND 19\n")
    run_once()

    // Either pair leaves a list that looks whole, and has D in place of B.
    (first, second, revision) = each(
      ("LIST 20\nD\nD\nC\nEND 20\n", "LIST 20\nA\n", 20),
      ("LIST 20\nB\nD\nC\nEND 2", "LIST 29\nA\n", 29),
    )

    save_partly(first)
    run_once()
    io.sync("bay/list.txt")
    cut_power_and_reboot()
    save_partly(second)
    run_once()
    expect orders() == first_moves
    expect is_shown("half saved over a refused list, and needs a revision number above {revision}.")

    write_file("bay/list.txt", "LIST 30\nA\nC\nB\nEND 30\n")
    run_once()
    expect orders() == second_moves
  })
}

test "half a save that began by setting the file's size sends nobody to unload" with scenarios {
  with_truck(() => {
    run_once()
    write_file("bay/list.txt", "LIST 2\nD\nD\nC\nEND 2\n\n")
    run_once()
    io.open_to_write("bay/list.txt").resize("LIST 2\nA\nB\nC\nEND 2\n".size)
    save_partly("LIST 2\nA\n")
    run_once()
    expect orders() == first_moves
  })
}

test "half a save that began by lengthening the file sends nobody to unload" with scenarios {
  with_watcher(log: loaded_log, _ => {
    io.save("bay/list.txt", "LIST 2\nA\nB\nC\nEND 3\n# Pat")
    wait(look_time)
    file = io.open_to_write("bay/list.txt")
    file.resize(31)
    file.write_at(0, "LIST 3\n# S")
    file.close()
    wait(look_time)
    expected = "List: revision 1\nLoaded, front first: A B C\nSet aside: no pallets\n"
      + "Note: list.txt is ignored, as it has a zero byte, so it may be half saved.\n"
      + "\n{held_at(1)}"
    expect instructions() == expected
    expect consistently(5s, () => instructions() == expected)

    save_list("LIST 4/A/B/C/D/END 4")
    expect not is_shown("Note") and orders() == "1. FETCH D and load it\n"
  })
}

test "a list with a zero byte stays in force if it already was" with scenarios {
  with_truck(() => {
    list = lines_of("LIST 1/# \u{0}/A/B/END 1")
    for name in ["bay/list.txt", "bay/kept/list.txt"] { write_file(name, list) }
    run_once()
    expect not is_shown("Note") and orders() == done
  })
}

test "a refused list doesn't block its END number after another list has replaced it"
    with scenarios {
  with_truck(() => {
    for list in [
      "LIST 2\nA\nB\nD\nEND 4\n",
      "LIST 3\nA\nB\nD\nEND 3\n",
      "LIST 4\nA\nB\nE\nEND 4\n",
    ] {
      write_file("bay/list.txt", list)
      run_once()
    }

    expect orders() == "1. FETCH E and load it\n"
  })
}

test "a list that looks whole doesn't count until its writer closes it" with scenarios {
  with_watcher(_ => {
    file = io.open_to_write("bay/list.txt")
    file.write_at(0, "LIST 2\nX\nX\nC\nEND 2\n")  // This is refused, but doesn't use up its number.
    expect consistently(5s, () => orders() == first_moves)
    file.write_at(0, "LIST 2\nX\nB\nC\nEND 2\n")
    expect consistently(5s, () => orders() == first_moves)
    expect is_shown("list.txt is ignored, as a program is still writing it")

    file.write_at(0, second_list)
    file.close()
    expect_orders(second_moves)
  })
}

test "where Linux can't say who has the list open, its two ends decide" with scenarios {
  with_truck(() => {
    file_details.chown("bay/list.txt", 1001, none)
    main_host().edit_disk(disk => { disk.user = 1000 })
    run_once()
    io.open_to_write("bay/list.txt").resize(0)
    save_partly(second_list[..12])
    expect io.is_open_for_writing("bay/list.txt") is none
    run_once()
    expect orders() == first_moves

    save_partly(second_list)
    run_once()
    expect orders() == second_moves
  })
}

test "a save that ends just after it was read doesn't put what was read in force" with scenarios {
  with_truck(() => {
    run_once()

    // The save ends during the run's pause, which comes before each file operation in turn.
    _ = tasks.all(
      () => {
        file = io.open_to_write("bay/list.txt")
        file.write_at(0, "LIST 2\nX\nB\nC\nEND 2\n")
        wait(2s)
        file.write_at(0, second_list)
      },
      () => {
        wait(1s)
        at_each_file_operation(80, () => run_once(), _ => wait(2s))
      },
    )

    expect orders() == first_moves or orders() == second_moves
  })
}
