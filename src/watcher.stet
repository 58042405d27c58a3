// The event loop, which refreshes the instructions whenever a truck's files change.
import file_watch { TreeWatch }
import io
import tasks
import unix
import ./layout { TruckFile }
import ./outbox { Outbox }
import ./refresh { refresh_when_free, withdraw }
import ./timing
import ./truck { Truck }

// Runs until the task is canceled.
pub fn run(watched: Truck, edit messages: Outbox) {
  // The watch begins before the first look, so that no change falls between the two.
  var watch = file_watch.watch_tree(watched.path, ["/kept"])
  var reported: io.Error? = none
  while not tasks.is_canceled() {
    refresh_or_withdraw(watched, edit reported, edit messages)
    messages.send_what_fits()
    tasks.limit_waits(timing.recheck_interval, () => wait_for_change(edit watch, watched.path))
    _ = tasks.sleep(timing.settle_time)
  }
}

// A bad disk may recover and a lease may end, so a failure is logged once and the watch goes on.
// A folder that's gone took the lock with it, which ends the watch.
fn refresh_or_withdraw(watched: Truck, edit reported: io.Error?, edit messages: Outbox) {
  {
    // Linux doesn't report that a folder above was moved, or that a link now leads elsewhere.
    watched.check_in_place()
    refresh_when_free(watched, timing.watcher_patience)
  } catch io.Error(failure) {
    if failure.reason is :missing or tasks.is_canceled() { fail failure }
    is_new = reported != failure
    if is_new { messages.add("{failure}; trying again") }
    withdraw(watched) catch e {
      if is_new { messages.add("the instructions may be out of date: {e}") }
    }

    reported = failure
    return
  }

  if reported.take() is not none { messages.add("the instructions are up to date again") }
}

fn wait_for_change(edit watch: TreeWatch, folder: Path) {
  while watch.next() is some(changes) {
    if changes.any(change => change.kind is :watch_ended) { fail io.error(folder, :missing) }
    if changes.any(needs_refresh) { return }
  }
}

fn needs_refresh(change: unix.Change) -> Bool {
  change.kind is :events_lost
    or change.name == TruckFile.list.path.bytes
    or change.name == TruckFile.log.path.bytes
    or change.name == TruckFile.manifest.path.bytes
}
