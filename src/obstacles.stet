// Tells a file that can't be read from one that's only held up.
//
// An unreadable list or log is something to tell the driver, so a refresh catches `Unreadable` and
// goes on. A file that's held up may have a change in it, so that stays an `io.Error`, which fails
// the whole refresh.
import io
import system { FsError }

pub type Unreadable = leaves_folder | failed(FsError)

pub Unreadable is Shown {
  fn text(self) -> LogLine {
    match self {
      :leaves_folder => "its link's path leaves the folder"
      :failed(reason) => "{reason}"
    }
  }
}

// Whether a call gave up waiting, for another program's lease or for a slow disk.
pub fn is_hold_up(failure: io.Error) -> Bool { failure.reason is :busy }

// Runs `read`, and makes every failure but a hold-up an `Unreadable`.
pub fn reading<T: Owned>(read: fn() -> T fails io.Error | Unreadable) -> T {
  read() catch io.Error(e) {
    if is_hold_up(e) { fail e }
    fail Unreadable.failed(e.reason)
  }
}
