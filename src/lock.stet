// Keeps a truck's folder to one run at a time, by a lock on its kept/.
import io { Folder }
import tasks
import ./layout { kept_folder }

// Another loadwatch has the folder.
pub data InUse {}

// The folder is free again once this is dropped.
pub type Lock { locked: io.Stat, _held: io.Lock }

// Opens a truck's folder, and makes its kept/ if there's none yet.
pub fn open_locked(path: Path) -> (Folder, Lock) {
  claim if succeeds { Folder.lock(shared: false) returned _ }
  claim never uses files except [
    files.read,
    Folder.open_to_edit,
    Folder.lock,
    Folder.make_folders,
    Folder.sync,
  ]

  {
    folder = Folder.open_to_edit(path)
    folder.make_folders(kept_folder, durable: false)

    // A signal can interrupt this, and the run then needs the lock, to withdraw the instructions.
    folder.sync() catch e {
      if not tasks.is_canceled() { fail e }
    }

    kept = folder.subfolder(kept_folder)
    locked = kept.stat() else fail folder.error(kept_folder, :missing)
    (folder, Lock { locked, _held: kept.lock(0s) })
  } catch io.Error { reason: :busy, .. } {
    fail InUse {}  // This isn't a hold-up, since nobody can have a lease on a folder.
  }
}

// Whether `path` still leads to the folder whose kept/ is locked.
pub fn Lock.is_at(self, path: Path) -> Bool {
  io.stat("{path}/{kept_folder}")?.is_same_file(@locked) == true
}
