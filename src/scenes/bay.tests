// What the scenes share: a truck's folder on a simulated machine, and ways to act on it and look at
// it. Every other file here has one subject's tests, except for the wording in answers.tests.
import io
import sim
import server/scenarios {
  CommandResult, HostProcess, becomes_true, main_host, power_loss, read_file, run_command,
  start_command, wait,
}
import ../main { with_machine }
import ./answers { notice }

// Ends each line of a file that's written as "LOAD A/LOAD B".
pub fn lines_of(slashed: Str) -> Text { "{slashed.replace("/", "\n")}\n" }

const first_list = "LIST 1/A/B/C/END 1"
pub const second_list = "LIST 2\nA\nC\nB\nEND 2\n"
const first_log = "LOAD A/LOAD B"
pub const loaded_log = "LOAD A/LOAD B/LOAD C"
pub const sealed_log = "LOAD A/LOAD B/LOAD C/SEAL S7"

// This is below the interval between rechecks, so only an event can make a watcher look in time.
pub const look_time = 500ms

// The folder bay has this list and this log, and loadwatch hasn't run yet.
pub fn with_truck(list: Str = first_list, log: Str = first_log, scene: fn()) {
  with_machine([("bay/list.txt", lines_of(list)), ("bay/scans.log", lines_of(log))], scene)
}

// The same, once a watcher has written its first instructions.
pub fn with_watcher(list: Str = first_list, log: Str = first_log, scene: fn(HostProcess)) {
  with_truck(list, log, () => {
    process = start_command("bay")
    expect becomes_true(look_time, () => is_shown("List: revision 1\n"))
    scene(process)
  })
}

pub fn run_once() { expect run_command("bay --once") == CommandResult {} }

pub fn stop(process: HostProcess) {
  process.signal(:term)
  expect process.wait_for_exit(1s) == 143
}

// Gives a watcher time to look, unless `pause` says otherwise.
pub fn add_scans(slashed: Str, pause: Duration = look_time) {
  io.append_lines("bay/scans.log", lines_of(slashed))
  wait(pause)
}

// Saves by a rename, and gives a watcher time to look.
pub fn save_list(slashed: Str) {
  io.save("bay/list.txt", lines_of(slashed))
  wait(look_time)
}

// Writes over the start of the list, as a save does that dies without having emptied the file.
pub fn save_partly(start: Str) { io.open_to_write("bay/list.txt").write_at(0, start) }

pub fn deny(path: Str) { main_host().edit_disk(disk => disk.denied.push(path)) }
pub fn allow_all() { main_host().edit_disk(disk => disk.denied.clear()) }

pub fn cut_power_and_reboot() {
  power_loss()
  main_host().start()
}

// Tries the test once for each of the program's file operations during `run`, and calls `interrupt`
// with the process while it's paused there. `limit` has to be above the number of operations.
// Returns false in the tries that come after the last one, when nothing was interrupted.
pub fn at_each_file_operation(
  limit: Int,
  run: concurrent fn(),
  interrupt: concurrent fn(Int),
) -> Bool {
  operation = each(1..=limit)
  (_, pause) = sim.pause_at_file_operation(operation, 1m, run, interrupt)
  if operation == limit { expect pause is none }  // So no operation was left out.
  pause is not none
}

// Ends a `--once` at each of its file operations, by a kill and by a power cut.
pub fn crash_at_each_file_operation(limit: Int) {
  is_power_cut = each(false, true)
  has_crashed = at_each_file_operation(
    limit,
    () => { _ = run_command("bay --once") },
    process => if is_power_cut { power_loss() } else { sim.kill(process) },
  )

  if is_power_cut and has_crashed { main_host().start() }
}

pub fn instructions() -> Text? { read_file("bay/instructions.txt") }
pub fn manifest() -> Text? { read_file("bay/manifest.txt") }

// The part of the instruction file that's below its heading.
pub fn orders() -> Text? {
  text = try instructions()
  copy (try text.cut_text("\n\n").1)
}

pub fn is_shown(words: Str) -> Bool { instructions()?.contains(words) == true }
pub fn is_withdrawn() -> Bool { (instructions() else return true) == notice }

pub fn do_both_end(last_line: Str) -> Bool {
  orders() == last_line and manifest()?.ends_with("\n\n{last_line}") == true
}

pub fn expect_orders(expected: Str) { expect becomes_true(look_time, () => orders() == expected) }
