// A truck's folder, where the planners, the scanner and the driver each have a file.
import io
import ./instructions { Situation }
import ./lists
import ./scans

const list_name = "list.txt"
const log_name = "scans.log"
const instructions_name = "instructions.txt"

pub type Truck { folder: Path }

pub fn Truck.open(folder: Path) -> Truck {
  found = io.stat(folder) else fail io.error(folder, :missing)
  if found.kind is not :folder { fail io.error(folder, :not_folder) }
  Truck { folder }
}

// Brings the instruction file up to date.
pub fn Truck.refresh(self) {
  var situation = Situation { list: none, progress: scans.replay("") }
  @read_list(edit situation)
  @read_log(edit situation)
  @publish(situation.instructions())
}

fn Truck.read_list(self, edit situation: Situation) {
  situation.list = lists.parse(read_regular_file("{@folder}/{list_name}")) catch e {
    situation.list_problem = match e {
      io.Error(failure) => :unreadable(failure.reason)
      lists.Refusal(refusal) => :refused(refusal)
    }

    return
  }
}

fn Truck.read_log(self, edit situation: Situation) {
  log = (read_if_present("{@folder}/{log_name}") else []) catch e {
    situation.log_state = :unreadable(e.reason)
    return
  }

  situation.progress = scans.replay(log)
  if scans.whole_lines(log).size < log.size { situation.log_state = :mid_line }
}

// The file is only replaced if it would change, so that the driver's screen can alert on that.
fn Truck.publish(self, text: Str) {
  path: Path = "{@folder}/{instructions_name}"
  if read_if_present(path) != text.bytes { io.save(path, text) }
}

fn read_if_present(path: Path) -> List<u8>? {
  read_regular_file(path) catch io.Error { reason: :missing, .. } { none }
}

// Reading a named pipe could hold up the instructions forever.
fn read_regular_file(path: Path) -> List<u8> {
  file = io.open(path)
  if file.stat().kind is not :file { fail file.error(:not_file) }
  file.read_all()
}
