// A truck's folder, where the planners, the scanner and the driver each have a file.
//
// Its subfolder kept/ has copies of the list in force, a refused list and the scans that were
// counted, and a record of what left. They're saved before the driver is told anything that depends
// on them.
import file_changes { PendingFile, SaveOptions }
import io { Folder }
import system { Disk }
import tasks
import ./instructions { ListProblem, LogState, Situation }
import ./kept
import ./layout { TruckFile, kept_folder, top_folder }
import ./links
import ./list_file { follow_list, read_list_file }
import ./lists { LoadingList }
import ./lock { Lock, open_locked }
import ./log_file { follow_log }
import ./obstacles { Unreadable, is_hold_up, reading }
import ./scans { Departure }
import ./shipment { Shipment }
import ./syntax
import ./timing

// Every file is reached through `folder`, since `path` may come to lead to another truck. That also
// keeps a save from following a link, which anyone who saves a list could have put there.
pub type Truck { pub readonly path: Path, folder: Folder, lock: Lock }

// Fails with InUse if another run has the folder.
pub fn Truck.open(path: Path) -> Truck {
  claim if succeeds { open_locked returned _ }
  claim never uses files except [open_locked]

  (folder, lock) = open_locked(path)
  Truck { path, folder, lock }
}

// Fails with :missing if `path` no longer leads to the kept/ that this run has locked.
pub fn Truck.check_in_place(self) {
  if not @lock.is_at(@path) { fail @folder.error(kept_folder, :missing) }
}

// Refreshes, and starts over while another program holds that up, so that nothing is published from
// what was read before the wait. Fails if it's still held up after `patience`.
pub fn Truck.refresh_when_free(self, patience: Duration) {
  deadline = Clock.monotonic() + patience
  loop {
    return @refresh() catch io.Error(e) {
      if is_hold_up(e)
          and Clock.monotonic() < deadline
          and tasks.sleep(timing.retry_pause) is :woke {
        continue
      }

      fail e
    }
  }
}

// Brings the instruction file and any manifest up to date. It starts from the disk each time, so
// the first call after a crash is like any other.
pub fn Truck.refresh(self) {
  // Until the truck leaves, the driver is told just what follows from the list in force and the
  // scans that count, and only after both have been kept. There's no manifest.
  claim before Truck.publish(_, file, text) {
    is_about_shipment(file, text)
      or (file == :instructions
        and kept.read_shipment returned none
        and any follow_list(_) returned (in_force, problem) {
          any follow_log(_) returned (log, state) {
            progress = scans.replay(log)
            progress.departure is none
              and text
                == Situation {
                  list: in_force,
                  list_problem: problem,
                  progress,
                  log_state: state,
                }.instructions()
          }
        })
  }

  // What left is recorded once, from that list and those scans, and no list counts after it.
  claim before follow_list(_) { kept.read_shipment returned none }
  claim before Truck.save(_, to) { to != :kept_shipment or kept.read_shipment returned none }
  claim before kept.save_shipment(_, shipped) {
    kept.read_shipment returned none and any follow_list(_) returned (in_force, problem) {
      any follow_log(_) returned (log, _) {
        scans.replay(log).departure is not none
          and shipped == Shipment.new(in_force, problem, scans.replay(log))
      }
    }
  }

  // No planner's change is left behind in silence. A record that doesn't say why list.txt was
  // ignored has just the revision and the pallets that were read from it.
  claim before kept.save_shipment(_, shipped) {
    shipped.list_problem is not none or any read_list_file(_) returned contents {
      any list: LoadingList {
        lists.spell_out(syntax.lines(contents), list)
          and shipped.heading.revision == list.revision
          and shipped.order == list.order
      }
    }
  }

  // A list that was saved before the departure was logged is there to be found.
  claim before follow_list(_) { follow_log returned _ }

  claim if succeeds { Truck.publish(_, :instructions, _) returned _ }
  claim if fails {
    follow_list failed _
      or follow_log failed _
      or kept.read_shipment failed _
      or kept.save_shipment failed _
      or Truck.announce failed _
      or Truck.publish failed _
  }

  claim never uses files except [
    follow_list,
    follow_log,
    kept.read_shipment,
    kept.save_shipment,
    Truck.announce,
    Truck.publish,
  ]

  // The log is read first, so that a list which was saved before a departure is found with it.
  (counted, log_state) = follow_log(self)
  progress = scans.replay(counted)
  if kept.read_shipment(self) is some(shipment) {
    return @announce(shipment, progress.departure, log_state)
  }

  (list, list_problem) = follow_list(self)
  if progress.departure is none {
    situation = Situation { list, list_problem, progress, log_state }
    return @publish(:instructions, situation.instructions())
  }

  shipment = Shipment.new(list, list_problem, progress)
  kept.save_shipment(self, shipment)
  @announce(shipment, progress.departure, log_state)
}

// The text is the recorded shipment's manifest, or its instructions once the manifest is there.
spec fn is_about_shipment(file: TruckFile, text: Str) -> Bool {
  any kept.save_shipment(_, shipped) returned _ { tells_of(shipped, file, text) }
    or any kept.read_shipment(_) returned some(shipped) { tells_of(shipped, file, text) }
}

spec fn tells_of(shipment: Shipment, file: TruckFile, text: Str) -> Bool {
  if file == :manifest {
    any Shipment.manifest(of) returned manifest { of == shipment and text == manifest }
  } else {
    file == :instructions
      and Truck.publish(_, :manifest, _) returned _
      and any Shipment.instructions(of, _, _) returned told { of == shipment and text == told }
  }
}

// Says that the truck has left, once the manifest is there to say with what.
fn Truck.announce(self, shipment: Shipment, logged: Departure?, log_state: LogState) {
  claim before Folder.remove(_, path) { path == TruckFile.manifest.path }
  claim never uses files except [files.read, Folder.remove, Truck.publish]

  // A link can't be the record, and nothing is written through one.
  if @is_link(:manifest) { @folder.remove(TruckFile.manifest.path) }
  @publish(:manifest, shipment.manifest())

  is_list_ignored = (not shipment.is_list(read_list_file(self))) catch Unreadable(_) { true }
  @publish(:instructions, shipment.instructions(is_list_ignored, logged, log_state))
}

// Takes back instructions that can't be kept up to date. A full disk has no room for the notice,
// and a slow one or a lease holds it up, but they all let the file be removed at once.
pub fn Truck.withdraw(self) {
  claim before Truck.publish(_, file, text) {
    file == :instructions and text == instructions.withdrawn
  }

  claim before Folder.remove(_, path) { path == TruckFile.instructions.path }
  claim if succeeds { Truck.publish returned _ or Folder.remove returned _ }
  claim never uses files except [Truck.publish, Folder.remove]

  @publish_notice(timing.notice_wait) catch e {
    is_out_of_time = is_hold_up(e) or e.reason is :canceled
    if not is_out_of_time { return @folder.remove(TruckFile.instructions.path) }

    // The driver is safe once it's gone. The second try makes that durable, if there's time.
    @folder.remove(TruckFile.instructions.path, durable: false)
    @publish_notice(timing.second_notice_wait) catch _ {}
  }
}

fn Truck.publish_notice(self, limit: Duration) {
  tasks.limit_waits(limit, () => @publish(:instructions, instructions.withdrawn))
}

// The file is only replaced if it would change, so that the driver's screen can alert on that.
fn Truck.publish(self, file: TruckFile, text: Str) {
  claim if succeeds {
    Truck.save(_, file, text.bytes) returned _
      or any Truck.read_if_present(_, from) returned shown { from == file and shown == text.bytes }
  }

  claim before Truck.save(_, to, saved) {
    to == file
      and saved == text.bytes
      and Folder.sync(_, kept_folder) returned _
      and Folder.sync(_, top_folder) returned _
  }

  claim never uses files except [files.read, Folder.sync, Truck.save]

  if @read_if_present(file) == text.bytes { return }

  // A save that was interrupted may have left a copy or a manifest that can be read, but isn't
  // durable yet.
  @folder.sync(kept_folder)
  @folder.sync(top_folder)
  @save(file, text)
}

// This is `Folder.save` in steps, since a signal can't interrupt that call's sync of the folder.
pub fn Truck.save(self, file: TruckFile, contents: [u8]) {
  // The file is replaced whole, by a draft that has been written and synced.
  claim before file_changes.with_uncommitted_file_in(_, to) { to == file.path }
  claim before Disk.sync_yielding(_) { Disk.write_at(_, 0, contents) returned :done }
  claim before PendingFile.commit_unsynced(_) { Disk.sync_yielding returned :done }

  // Every save is durable, since the file's own folder is synced after that.
  claim before Folder.sync(_) { PendingFile.commit_unsynced returned _ }
  claim if succeeds {
    any Folder.sync(_, synced) returned _ { synced == folder_of(file.path) }
  }

  // Those steps are all that it does to the disk.
  claim never uses files except [
    files.read,
    file_changes.with_uncommitted_file_in,
    Disk.write_at,
    Disk.sync_yielding,
    PendingFile.commit_unsynced,
    Folder.sync,
  ]

  // Making the draft opens the old file, on which nobody can take a write lease while this is open.
  _replaced: io.File? = reading(() => @open_file(file.path)) catch Unreadable(_) { none }

  file_changes.with_uncommitted_file_in(@folder, file.path, SaveOptions { mode: 0o666 }, draft => {
    if Disk.write_at(draft.file, 0, contents) is :failed(reason) {
      fail @folder.error(file.path, reason)
    }

    match Disk.sync_yielding(draft.file, true) {
      :done => draft.commit_unsynced()
      :failed(reason) => fail @folder.error(file.path, reason)
      else => fail @folder.error(file.path, :canceled)
    }
  })

  @folder.sync(file.folder)
}

spec fn folder_of(path: [u8]) -> [u8] { path[..path.find_last('/') else 0] }

pub fn Truck.read_if_present(self, file: TruckFile) -> List<u8>? {
  // A file that's there but can't be read is never taken for a missing one.
  claim if succeeds {
    match result {
      some(contents) => Truck.read(_, file.path) returned contents
      none => any Truck.read(_, from) failed e { from == file.path and e.reason is :missing }
    }
  }

  @read(file.path) catch io.Error { reason: :missing, .. } { none }
}

// The list or the log may be a link to another file in the folder.
pub fn Truck.read_following_link(self, file: TruckFile) -> List<u8> {
  claim before Truck.read(_, from) { Truck.resolve(_, file) returned from }
  claim if succeeds { Truck.read returned result }

  @read(@resolve(file))
}

// Returns none where Linux can't say.
pub fn Truck.is_open_for_writing(self, file: TruckFile) -> Bool? {
  target = @resolve(file)
  tasks.limit_waits(timing.lease_wait, () => @folder.is_open_for_writing(target))
}

// This refuses a link, and a named pipe, which could hold up the instructions forever.
fn Truck.read(self, path: Str) -> List<u8> {
  claim before Folder.open(_, opened) { opened == path }
  claim if succeeds {
    any io.File.read_all(file, _) returned contents {
      result == contents and any Folder.open(_, _) returned opened { opened.name == file.name }
    }
  }

  @open_file(path).read_all()
}

fn Truck.open_file(self, path: Str) -> io.File {
  tasks.limit_waits(timing.lease_wait, () => @folder.open(path))
}

fn Truck.resolve(self, file: TruckFile) -> Text {
  claim if succeeds {
    result == file.path or links.follow(_, @path, file.path) returned result
  }

  if @is_link(file) { links.follow(@folder, @path, file.path) } else { file.path }
}

pub fn Truck.is_link(self, file: TruckFile) -> Bool { @folder.stat(file.path)?.kind == :link }
