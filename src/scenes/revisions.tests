// Which list is in force, and what the driver is told while list.txt is ignored.
import io
import server/scenarios { remove_file, wait, write_file }
import ./answers { done, doubted, first_moves, held_at, second_moves }
import ./bay {
  add_scans, expect_orders, instructions, is_shown, loaded_log, look_time, orders, run_once,
  save_list, second_list, with_truck, with_watcher,
}

const short_list = "LIST 1/A/B/END 1"

test "a revised list gets the moves that catch up with it" with scenarios {
  with_truck(() => {
    run_once()
    expect orders() == first_moves
    write_file("bay/list.txt", second_list)
    run_once()
    expect orders() == second_moves
  })
}

test "neither file has to exist yet" with scenarios {
  with_truck(() => {
    remove_file("bay/list.txt")
    remove_file("bay/scans.log")
    run_once()
    expect orders() == "STOP: there's no valid list yet.\n"
    expect is_shown("list.txt is ignored, as it can't be read (no such file or folder)")
    write_file("bay/list.txt", "LIST 1\nA\nEND 1\n")
    run_once()
    expect orders() == "1. FETCH A and load it\n"
  })
}

test "a scan that was made under the old instructions counts" with scenarios {
  with_watcher(_ => {
    expect orders() == first_moves
    io.save("bay/list.txt", second_list)
    expect_orders(second_moves)
    add_scans("LOAD C")
    expect orders() == """
      1. UNLOAD C and SET ASIDE to reload
      2. UNLOAD B and SET ASIDE to reload
      3. RELOAD C
      4. RELOAD B

      """
  })
}

test "a truck isn't sent off while a change that lacks a new number is ignored" with scenarios {
  with_watcher(list: short_list, _ => {
    save_list("LIST 1/A/C/END 1")
    expect instructions() == """
      List: revision 1
      Loaded, front first: A B
      Set aside: no pallets
      Note: list.txt is ignored, as a change needs a revision number above 1.

      STOP: the trailer matches revision 1, but list.txt is ignored. Ask the planner before the truck leaves.

      """

    save_list("LIST 2/A/C/END 2")
    expect orders() == "1. UNLOAD B and SET ASIDE to stay behind\n2. FETCH C and load it\n"
  })
}

test "a truck is held until a half-saved or missing list is put back" with scenarios {
  with_watcher(list: short_list, _ => {
    save_list("LIST 2/A")
    expect orders() == held_at(1)
    io.remove("bay/list.txt")
    wait(look_time)
    expect is_shown("it can't be read") and orders() == held_at(1)
    save_list("LIST 1/A/B/END 1")
    expect orders() == done
    expect not is_shown("Note")
  })
}

test "a truck is held until a newer list's writer closes it" with scenarios {
  with_watcher(list: short_list, _ => {
    file = io.open_to_write("bay/list.txt")
    file.write_at(0, "LIST 2\nA\nB\nEND 2\n")
    expect_orders(held_at(1))
    file.close()
    expect_orders(done)
    expect is_shown("List: revision 2\n")
  })
}

test "moves and other reasons to stop come before an ignored list" with scenarios {
  with_watcher(list: short_list, log: "LOAD A", _ => {
    save_list("LIST 2/A/C/C/END 2")
    expect is_shown("it has C twice") and orders() == "1. FETCH B and load it\n"
    add_scans("LOAD B")
    expect orders() == held_at(1)
    add_scans("UNLOAD Z")
    expect orders() == doubted(3, "unloads Z, which was never loaded")
  })
}

test "removing the kept list lets a lower number come into force" with scenarios {
  with_watcher(log: loaded_log, _ => {
    save_list("LIST 20/A/B/END 20")
    save_list("LIST 3/A/B/C/D/END 3")
    expect is_shown("\nNote: list.txt is ignored, as a change needs a revision number above 20.\n")
    expect orders() == "1. UNLOAD C and SET ASIDE to stay behind\n"

    io.remove("bay/kept/list.txt")
    wait(3s)
    expect instructions()?.starts_with("List: revision 3\n") == true and not is_shown("Note")
    expect orders() == "1. FETCH D and load it\n"
  })
}
