// A truck's folder, while this run has it, and the ways to read and write its files.
import file_changes { PendingFile, SaveOptions }
import io { Folder }
import system { Disk }
import tasks
import ./layout { TruckFile, kept_folder, top_folder }
import ./links
import ./lock { Lock, open_locked }
import ./obstacles { Unreadable, reading }
import ./timing

// Every file is reached through `folder`, since `path` may come to lead to another truck. That also
// keeps a save from following a link, which anyone who saves a list could have put there.
pub type Truck { pub readonly path: Path, folder: Folder, lock: Lock }

// Fails with InUse if another run has the folder.
pub fn Truck.open(path: Path) -> Truck {
  claim if succeeds { open_locked returned _ }
  claim never uses files except [open_locked]

  (folder, lock) = open_locked(path)
  Truck { path, folder, lock }
}

// Fails with :missing if `path` no longer leads to the kept/ that this run has locked.
pub fn Truck.check_in_place(self) {
  if not @lock.is_at(@path) { fail @folder.error(kept_folder, :missing) }
}

// The file is only replaced if it would change, so that the driver's screen can alert on that.
pub fn Truck.publish(self, file: TruckFile, text: Str) {
  claim if succeeds {
    Truck.save(_, file, text.bytes) returned _
      or any Truck.read_if_present(_, from) returned shown { from == file and shown == text.bytes }
  }

  claim before Truck.save(_, to, saved) {
    to == file
      and saved == text.bytes
      and Folder.sync(_, kept_folder) returned _
      and Folder.sync(_, top_folder) returned _
  }

  claim never uses files except [files.read, Folder.sync, Truck.save]

  if @read_if_present(file) == text.bytes { return }

  // A save that was interrupted may have left a copy or a manifest that can be read, but isn't
  // durable yet.
  @folder.sync(kept_folder)
  @folder.sync(top_folder)
  @save(file, text)
}

// This is `Folder.save` in steps, since a signal can't interrupt that call's sync of the folder.
pub fn Truck.save(self, file: TruckFile, contents: [u8]) {
  // The file is replaced whole, by a draft that has been written and synced.
  claim before file_changes.with_uncommitted_file_in(_, to) { to == file.path }
  claim before Disk.sync_yielding(_) { Disk.write_at(_, 0, contents) returned :done }
  claim before PendingFile.commit_unsynced(_) { Disk.sync_yielding returned :done }

  // Every save is durable, since the file's own folder is synced after that.
  claim before Folder.sync(_) { PendingFile.commit_unsynced returned _ }
  claim if succeeds {
    any Folder.sync(_, synced) returned _ { synced == folder_of(file.path) }
  }

  // Those steps are all that it does to the disk.
  claim never uses files except [
    files.read,
    file_changes.with_uncommitted_file_in,
    Disk.write_at,
    Disk.sync_yielding,
    PendingFile.commit_unsynced,
    Folder.sync,
  ]

  // Making the draft opens the old file, on which nobody can take a write lease while this is open.
  _replaced: io.File? = reading(() => @open_file(file.path)) catch Unreadable(_) { none }

  file_changes.with_uncommitted_file_in(@folder, file.path, SaveOptions { mode: 0o666 }, draft => {
    if Disk.write_at(draft.file, 0, contents) is :failed(reason) {
      fail @folder.error(file.path, reason)
    }

    match Disk.sync_yielding(draft.file, true) {
      :done => draft.commit_unsynced()
      :failed(reason) => fail @folder.error(file.path, reason)
      else => fail @folder.error(file.path, :canceled)
    }
  })

  @folder.sync(file.folder)
}

spec fn folder_of(path: [u8]) -> [u8] { path[..path.find_last('/') else 0] }

pub fn Truck.remove(self, file: TruckFile, durable: Bool = true) {
  claim before Folder.remove(_, path) { path == file.path }
  claim if succeeds { Folder.remove returned _ }
  claim never uses files except [Folder.remove]

  @folder.remove(file.path, durable)
}

pub fn Truck.read_if_present(self, file: TruckFile) -> List<u8>? {
  // A file that's there but can't be read is never taken for a missing one.
  claim if succeeds {
    match result {
      some(contents) => Truck.read(_, file.path) returned contents
      none => any Truck.read(_, from) failed e { from == file.path and e.reason is :missing }
    }
  }

  @read(file.path) catch io.Error { reason: :missing, .. } { none }
}

// The list or the log may be a link to another file in the folder.
pub fn Truck.read_following_link(self, file: TruckFile) -> List<u8> {
  claim before Truck.read(_, from) { Truck.resolve(_, file) returned from }
  claim if succeeds { Truck.read returned result }

  @read(@resolve(file))
}

// Returns none where Linux can't say.
pub fn Truck.is_open_for_writing(self, file: TruckFile) -> Bool? {
  target = @resolve(file)
  tasks.limit_waits(timing.lease_wait, () => @folder.is_open_for_writing(target))
}

// This refuses a link, and a named pipe, which could hold up the instructions forever.
fn Truck.read(self, path: Str) -> List<u8> {
  claim before Folder.open(_, opened) { opened == path }
  claim if succeeds {
    any io.File.read_all(file, _) returned contents {
      result == contents and any Folder.open(_, _) returned opened { opened.name == file.name }
    }
  }

  @open_file(path).read_all()
}

fn Truck.open_file(self, path: Str) -> io.File {
  tasks.limit_waits(timing.lease_wait, () => @folder.open(path))
}

fn Truck.resolve(self, file: TruckFile) -> Text {
  claim if succeeds {
    result == file.path or links.follow(_, @path, file.path) returned result
  }

  if @is_link(file) { links.follow(@folder, @path, file.path) } else { file.path }
}

pub fn Truck.is_link(self, file: TruckFile) -> Bool { @folder.stat(file.path)?.kind == :link }
