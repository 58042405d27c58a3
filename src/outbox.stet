// Messages on their way to standard error. A full pipe or a paused terminal would hold up an
// ordinary write, and the whole watcher with it, so they wait here until there's room.
import exec
import net
import unix

// `stream` is standard error, opened so that a write needn't wait. Each message has a write of its
// own, which keeps it in one piece in a pipe that several watchers share.
pub type Outbox { stream: net.ConnId?, unsent: Deque<List<u8>> = Deque() }

pub fn Outbox.open() -> Outbox {
  Outbox { stream: if Exec.standard_stream(:error) is :ok(stream) { stream } else { none } }
}

pub fn Outbox.add(edit self, message: LogLine) {
  @unsent.push_back("loadwatch: {message}\n".into_bytes())
}

// Keeps the rest for the next call.
pub fn Outbox.send_what_fits(edit self) {
  // The simulator has no such stream. Nor has a run whose standard error is closed, where a write
  // fails at once, or one that's too short of descriptors to watch.
  stream = @stream else return @write_plainly()
  while @unsent.pop_front() is some(line) {
    :sent(size) = Net.write_some(stream, line) else continue  // There's nowhere to report this.
    if size < line.size { return @unsent.push_front(line[size..]) }
  }
}

// Waits for as long as the reader takes.
pub fn Outbox.send_all(edit self) { @write_plainly() }

fn Outbox.write_plainly(edit self) {
  while @unsent.pop_front() is some(line) { _ = Stderr.write(line) }
}
