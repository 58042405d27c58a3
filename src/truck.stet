// A truck's folder, where the planners, the scanner and the driver each have a file.
//
// Its subfolder kept/ has copies of the list in force, a refused list and the scans that were
// counted, and a record of what left. They're saved before the driver is told anything that depends
// on them.
import file_changes { PendingFile, SaveOptions }
import io { Folder }
import system { Disk }
import tasks
import ./instructions { ListProblem, LogState, Situation }
import ./kept
import ./layout { TruckFile, kept_folder, top_folder }
import ./links
import ./lists { LoadingList }
import ./lock { Lock, open_locked }
import ./obstacles { Unreadable, is_hold_up, reading }
import ./scans { Departure }
import ./shipment { Shipment }
import ./syntax
import ./timing

// Every file is reached through `folder`, since `path` may come to lead to another truck. That also
// keeps a save from following a link, which anyone who saves a list could have put there.
pub type Truck { pub readonly path: Path, folder: Folder, lock: Lock }

// Fails with InUse if another run has the folder.
pub fn Truck.open(path: Path) -> Truck {
  claim if succeeds { open_locked returned _ }
  claim never uses files except [open_locked]

  (folder, lock) = open_locked(path)
  Truck { path, folder, lock }
}

// Fails with :missing if `path` no longer leads to the kept/ that this run has locked.
pub fn Truck.check_in_place(self) {
  if not @lock.is_at(@path) { fail @folder.error(kept_folder, :missing) }
}

// Refreshes, and starts over while another program holds that up, so that nothing is published from
// what was read before the wait. Fails if it's still held up after `patience`.
pub fn Truck.refresh_when_free(self, patience: Duration) {
  deadline = Clock.monotonic() + patience
  loop {
    return @refresh() catch io.Error(e) {
      if is_hold_up(e)
          and Clock.monotonic() < deadline
          and tasks.sleep(timing.retry_pause) is :woke {
        continue
      }

      fail e
    }
  }
}

// Brings the instruction file and any manifest up to date. It starts from the disk each time, so
// the first call after a crash is like any other.
pub fn Truck.refresh(self) {
  // Until the truck leaves, the driver is told just what follows from the list in force and the
  // scans that count, and only after both have been kept. There's no manifest.
  claim before Truck.publish(_, file, text) {
    is_about_shipment(file, text)
      or (file == :instructions
        and kept.read_shipment returned none
        and any Truck.follow_list(_) returned (in_force, problem) {
          any Truck.follow_log(_) returned (log, state) {
            progress = scans.replay(log)
            progress.departure is none
              and text
                == Situation {
                  list: in_force,
                  list_problem: problem,
                  progress,
                  log_state: state,
                }.instructions()
          }
        })
  }

  // What left is recorded once, from that list and those scans, and no list counts after it.
  claim before Truck.follow_list(_) { kept.read_shipment returned none }
  claim before Truck.save(_, to) { to != :kept_shipment or kept.read_shipment returned none }
  claim before kept.save_shipment(_, shipped) {
    kept.read_shipment returned none
      and any Truck.follow_list(_) returned (in_force, problem) {
        any Truck.follow_log(_) returned (log, _) {
          scans.replay(log).departure is not none
            and shipped == Shipment.new(in_force, problem, scans.replay(log))
        }
      }
  }

  // No planner's change is left behind in silence. A record that doesn't say why list.txt was
  // ignored has just the revision and the pallets that were read from it.
  claim before kept.save_shipment(_, shipped) {
    shipped.list_problem is not none
      or any Truck.read_list(_) returned contents {
        any list: LoadingList {
          lists.spell_out(syntax.lines(contents), list)
            and shipped.heading.revision == list.revision
            and shipped.order == list.order
        }
      }
  }

  // A list that was saved before the departure was logged is there to be found.
  claim before Truck.follow_list(_) { Truck.follow_log returned _ }

  claim if succeeds { Truck.publish(_, :instructions, _) returned _ }
  claim if fails {
    Truck.follow_list failed _
      or Truck.follow_log failed _
      or kept.read_shipment failed _
      or kept.save_shipment failed _
      or Truck.announce failed _
      or Truck.publish failed _
  }

  claim never uses files except [
    Truck.follow_list,
    Truck.follow_log,
    kept.read_shipment,
    kept.save_shipment,
    Truck.announce,
    Truck.publish,
  ]

  // The log is read first, so that a list which was saved before a departure is found with it.
  (counted, log_state) = @follow_log()
  progress = scans.replay(counted)
  if kept.read_shipment(self) is some(shipment) {
    return @announce(shipment, progress.departure, log_state)
  }

  (list, list_problem) = @follow_list()
  if progress.departure is none {
    situation = Situation { list, list_problem, progress, log_state }
    return @publish(:instructions, situation.instructions())
  }

  shipment = Shipment.new(list, list_problem, progress)
  kept.save_shipment(self, shipment)
  @announce(shipment, progress.departure, log_state)
}

// The text is the recorded shipment's manifest, or its instructions once the manifest is there.
spec fn is_about_shipment(file: TruckFile, text: Str) -> Bool {
  any kept.save_shipment(_, shipped) returned _ { tells_of(shipped, file, text) }
    or any kept.read_shipment(_) returned some(shipped) { tells_of(shipped, file, text) }
}

spec fn tells_of(shipment: Shipment, file: TruckFile, text: Str) -> Bool {
  if file == :manifest {
    any Shipment.manifest(of) returned manifest { of == shipment and text == manifest }
  } else {
    file == :instructions
      and Truck.publish(_, :manifest, _) returned _
      and any Shipment.instructions(of, _, _) returned told { of == shipment and text == told }
  }
}

// Says that the truck has left, once the manifest is there to say with what.
fn Truck.announce(self, shipment: Shipment, logged: Departure?, log_state: LogState) {
  claim before Folder.remove(_, path) { path == TruckFile.manifest.path }
  claim never uses files except [files.read, Folder.remove, Truck.publish]

  // A link can't be the record, and nothing is written through one.
  if @is_link(:manifest) { @folder.remove(TruckFile.manifest.path) }
  @publish(:manifest, shipment.manifest())

  is_list_ignored = (not shipment.is_list(@read_list())) catch Unreadable(_) { true }
  @publish(:instructions, shipment.instructions(is_list_ignored, logged, log_state))
}

// Takes back instructions that can't be kept up to date. A full disk has no room for the notice,
// and a slow one or a lease holds it up, but they all let the file be removed at once.
pub fn Truck.withdraw(self) {
  claim before Truck.publish(_, file, text) {
    file == :instructions and text == instructions.withdrawn
  }

  claim before Folder.remove(_, path) { path == TruckFile.instructions.path }
  claim if succeeds { Truck.publish returned _ or Folder.remove returned _ }
  claim never uses files except [Truck.publish, Folder.remove]

  @publish_notice(timing.notice_wait) catch e {
    is_out_of_time = is_hold_up(e) or e.reason is :canceled
    if not is_out_of_time { return @folder.remove(TruckFile.instructions.path) }

    // The driver is safe once it's gone. The second try makes that durable, if there's time.
    @folder.remove(TruckFile.instructions.path, durable: false)
    @publish_notice(timing.second_notice_wait) catch _ {}
  }
}

fn Truck.publish_notice(self, limit: Duration) {
  tasks.limit_waits(limit, () => @publish(:instructions, instructions.withdrawn))
}

// Returns the list in force, and what's wrong with the planners' file if it isn't that list.
fn Truck.follow_list(self) -> (LoadingList?, ListProblem?) {
  // A file that has any problem leaves the same list in force, both now and after a restart.
  claim if succeeds and result.1 is not none {
    kept.save_list never called and any kept.read_list(_) returned earlier { result.0 == earlier }
  }

  // Only a valid, newer list whose save is over is ever kept.
  claim before kept.save_list(_, saved) {
    Truck.is_finished(_, saved) returned true and would_take_over(saved)
  }

  // Such a list always comes into force, and is kept.
  claim if succeeds { kept.read_refused returned _ }
  claim if succeeds {
    Truck.read_list failed _
      or any Truck.read_list(_) returned contents {
        not would_take_over(contents)
          or is_unconfirmed(contents)
          or (kept.save_list(_, contents) returned _
            and result.0 is some(list)
            and lists.spell_out(syntax.lines(contents), list))
      }
  }

  // A refused file whose end could pass for a newer list's is remembered once its save is over.
  claim before kept.save_refused(_, saved) {
    saved.is_empty() or Truck.is_finished(_, saved) returned true
  }

  claim if succeeds {
    Truck.read_list failed _
      or any Truck.read_list(_) returned contents {
        not lists.has_newer_end(result.0, contents)
          or is_unconfirmed(contents)
          or kept.read_refused returned contents
          or kept.save_refused(_, contents) returned _
      }
  }

  // It's forgotten once the list in force has replaced it, as no save can then inherit its end.
  claim if succeeds and result.1 is none {
    any kept.read_refused(_) returned refused { refused.is_empty() }
      or any kept.save_refused(_, saved) returned _ { saved.is_empty() }
  }

  // Until then, only another file with such an end takes its place.
  claim if succeeds and result.1 is not none {
    every kept.save_refused(_, saved) returned _ { lists.has_newer_end(result.0, saved) }
  }

  // If the planners' file isn't the list in force, there's a note.
  claim if succeeds and result.1 is none {
    any Truck.read_list(_) returned contents {
      result.0 is some(list) and lists.spell_out(syntax.lines(contents), list)
    }
  }

  // Only a hold-up or trouble with kept/ makes this fail, and nothing that a planner saves.
  claim if succeeds { result.1 is not some(:unreadable(:failed(:busy))) }
  claim if fails {
    kept.read_list failed _
      or kept.read_refused failed _
      or Truck.save failed _
      or fails io.Error { reason: :busy, .. }
  }

  claim never uses files except [files.read, kept.save_list, kept.save_refused]
  claim never uses files except [files.read, Truck.save]
  claim before Truck.save(_, to, saved) {
    to == :kept_refused or (to == :kept_list and would_take_over(saved))
  }

  // The list in force is the kept one, or else its successor, which has then been saved.
  claim if succeeds {
    any kept.read_list(_) returned earlier {
      result.0 == earlier
        or (kept.save_list returned _ and any lists.successor(given, _, _) returned next {
          given == earlier and result.0 == next
        })
    }
  }

  in_force = kept.read_list(self)
  refused = kept.read_refused(self)
  contents = @read_list() catch Unreadable(reason) { return (in_force, :unreadable(reason)) }
  successor = lists.successor(in_force, refused, contents) catch refusal {
    if contents != refused and lists.has_newer_end(in_force, contents) {
      // A writer that's still at work may yet fill in the middle, and that list has to count.
      finished = @is_finished(contents) catch Unreadable(reason) {
        return (in_force, :unreadable(reason))
      }

      if finished { kept.save_refused(self, contents) }
    }

    return (in_force, :refused(refusal))
  }

  if successor is none and refused.is_empty() { return (in_force, none) }
  finished = @is_finished(contents) catch Unreadable(reason) {
    return (in_force, :unreadable(reason))
  }

  if not finished { return (in_force, :being_saved) }

  if successor is not none { kept.save_list(self, contents) }
  if not refused.is_empty() { kept.save_refused(self, []) }
  (successor else in_force, none)
}

spec fn would_take_over(contents: [u8]) -> Bool {
  any kept.read_list(_) returned earlier {
    any kept.read_refused(_) returned refused { lists.takes_over(earlier, refused, contents) }
  }
}

spec fn is_unconfirmed(contents: [u8]) -> Bool {
  Truck.is_finished(_, contents) returned false or Truck.is_finished(_, contents) failed _
}

fn Truck.read_list(self) -> List<u8> {
  claim if succeeds { Truck.read_following_link(_, :list) returned result }
  claim if fails { Truck.read_following_link failed _ }

  reading(() => @read_following_link(:list))
}

// A writer that fills in a list's ends before its middle can make it look whole too soon. If one
// was at work when `contents` was read, it either has the file open still or has changed it since.
// Where Linux can't say who has a file open, this relies on the list's ends.
fn Truck.is_finished(self, contents: [u8]) -> Bool {
  claim if succeeds {
    any Folder.is_open_for_writing(_) returned is_open {
      if is_open == true {
        not result
      } else {
        any Truck.read_following_link(_, from) returned now {
          from == :list and result == (now == contents)
        }
      }
    }
  }

  // The question is about the list itself, since there's no answer for a link to it.
  claim before Folder.is_open_for_writing(_, asked) {
    any Truck.resolve(_, file) returned target { file == :list and target == asked }
  }

  // In the other order, a writer could change the file and close it between the two.
  claim before Truck.read(_) { Folder.is_open_for_writing returned _ }
  claim if fails {
    Truck.resolve failed _
      or Folder.is_open_for_writing failed _
      or Truck.read_following_link failed _
  }

  reading(() => {
    target = @resolve(:list)
    is_open = tasks.limit_waits(timing.lease_wait, () => @folder.is_open_for_writing(target))
    is_open != true and @read_following_link(:list) == contents
  })
}

// Returns the lines that count. If the log has lost any, that doesn't mean that pallets came out.
fn Truck.follow_log(self) -> (List<u8>, LogState) {
  // A scan that has been counted is never dropped, from the result or from the kept copy.
  claim if succeeds {
    any kept.read_log(_) returned earlier { result.0.starts_with(earlier) }
  }

  claim before Truck.save(_, _, saved) {
    any kept.read_log(_) returned earlier { saved.starts_with(earlier) }
  }

  // Every whole line of a log that has only grown counts. Any other log stops the driver.
  claim if succeeds {
    any kept.read_log(_) returned earlier {
      (Truck.read_log failed _ and result.0 == earlier and result.1 is :unreadable(_))
        or any Truck.read_log(_) returned found {
          if found is some(log) and scans.whole_lines(log).starts_with(earlier) {
            result.0 == scans.whole_lines(log)
              and result.1 == if result.0 == log { :whole } else { :mid_line }
          } else {
            result.0 == earlier
              and result.1
                == if found is none {
                  :missing(had_scans: not earlier.is_empty())
                } else {
                  :rewritten
                }
          }
        }
    }
  }

  // What counts has been kept.
  claim if succeeds {
    counting = result.0
    kept.read_log returned counting or Truck.save(_, :kept_log, counting) returned _
  }

  claim if fails {
    kept.read_log failed _ or Truck.save failed _ or fails io.Error { reason: :busy, .. }
  }

  claim before Truck.save(_, to) { to == :kept_log }
  claim never uses files except [files.read, Truck.save]

  counted = kept.read_log(self)
  found = @read_log() catch Unreadable(reason) { return (counted, :unreadable(reason)) }
  log = found else return (counted, :missing(had_scans: not counted.is_empty()))
  whole = scans.whole_lines(log)
  if not whole.starts_with(counted) { return (counted, :rewritten) }
  if whole.size > counted.size { kept.save_log(self, whole) }
  (copy whole, if whole.size < log.size { :mid_line } else { :whole })
}

fn Truck.read_log(self) -> List<u8>? {
  // A link to nothing isn't taken for a missing log, since the scans may be under another name.
  claim if succeeds {
    match result {
      some(log) => Truck.read_following_link(_, :log) returned log
      none => Truck.is_link(_, :log) returned false
        and Truck.read_following_link(_, :log) failed io.Error { reason: :missing, .. }
    }
  }

  claim if fails { Truck.is_link failed _ or Truck.read_following_link failed _ }

  reading(() => {
    if @is_link(:log) { return some(@read_following_link(:log)) }
    @read_following_link(:log) catch io.Error { reason: :missing, .. } { none }
  })
}

// The file is only replaced if it would change, so that the driver's screen can alert on that.
fn Truck.publish(self, file: TruckFile, text: Str) {
  claim if succeeds {
    Truck.save(_, file, text.bytes) returned _
      or any Truck.read_if_present(_, from) returned shown { from == file and shown == text.bytes }
  }

  claim before Truck.save(_, to, saved) {
    to == file
      and saved == text.bytes
      and Folder.sync(_, kept_folder) returned _
      and Folder.sync(_, top_folder) returned _
  }

  claim never uses files except [files.read, Folder.sync, Truck.save]

  if @read_if_present(file) == text.bytes { return }

  // A save that was interrupted may have left a copy or a manifest that can be read, but isn't
  // durable yet.
  @folder.sync(kept_folder)
  @folder.sync(top_folder)
  @save(file, text)
}

// This is `Folder.save` in steps, since a signal can't interrupt that call's sync of the folder.
pub fn Truck.save(self, file: TruckFile, contents: [u8]) {
  // The file is replaced whole, by a draft that has been written and synced.
  claim before file_changes.with_uncommitted_file_in(_, to) { to == file.path }
  claim before Disk.sync_yielding(_) { Disk.write_at(_, 0, contents) returned :done }
  claim before PendingFile.commit_unsynced(_) { Disk.sync_yielding returned :done }

  // Every save is durable, since the file's own folder is synced after that.
  claim before Folder.sync(_) { PendingFile.commit_unsynced returned _ }
  claim if succeeds {
    any Folder.sync(_, synced) returned _ { synced == folder_of(file.path) }
  }

  // Those steps are all that it does to the disk.
  claim never uses files except [
    files.read,
    file_changes.with_uncommitted_file_in,
    Disk.write_at,
    Disk.sync_yielding,
    PendingFile.commit_unsynced,
    Folder.sync,
  ]

  // Making the draft opens the old file, on which nobody can take a write lease while this is open.
  _replaced: io.File? = reading(() => @open_file(file.path)) catch Unreadable(_) { none }

  file_changes.with_uncommitted_file_in(@folder, file.path, SaveOptions { mode: 0o666 }, draft => {
    if Disk.write_at(draft.file, 0, contents) is :failed(reason) {
      fail @folder.error(file.path, reason)
    }

    match Disk.sync_yielding(draft.file, true) {
      :done => draft.commit_unsynced()
      :failed(reason) => fail @folder.error(file.path, reason)
      else => fail @folder.error(file.path, :canceled)
    }
  })

  @folder.sync(file.folder)
}

spec fn folder_of(path: [u8]) -> [u8] { path[..path.find_last('/') else 0] }

pub fn Truck.read_if_present(self, file: TruckFile) -> List<u8>? {
  // A file that's there but can't be read is never taken for a missing one.
  claim if succeeds {
    match result {
      some(contents) => Truck.read(_, file.path) returned contents
      none => any Truck.read(_, from) failed e { from == file.path and e.reason is :missing }
    }
  }

  @read(file.path) catch io.Error { reason: :missing, .. } { none }
}

// The list or the log may be a link to another file in the folder.
fn Truck.read_following_link(self, file: TruckFile) -> List<u8> {
  claim before Truck.read(_, from) { Truck.resolve(_, file) returned from }
  claim if succeeds { Truck.read returned result }

  @read(@resolve(file))
}

// This refuses a link, and a named pipe, which could hold up the instructions forever.
fn Truck.read(self, path: Str) -> List<u8> {
  claim before Folder.open(_, opened) { opened == path }
  claim if succeeds {
    any io.File.read_all(file, _) returned contents {
      result == contents and any Folder.open(_, _) returned opened { opened.name == file.name }
    }
  }

  @open_file(path).read_all()
}

fn Truck.open_file(self, path: Str) -> io.File {
  tasks.limit_waits(timing.lease_wait, () => @folder.open(path))
}

fn Truck.resolve(self, file: TruckFile) -> Text {
  claim if succeeds {
    result == file.path or links.follow(_, @path, file.path) returned result
  }

  if @is_link(file) { links.follow(@folder, @path, file.path) } else { file.path }
}

fn Truck.is_link(self, file: TruckFile) -> Bool { @folder.stat(file.path)?.kind == :link }
