// Follows a symbolic link, as long as its path stays in the truck's folder.
import file_details
import io { Folder }
import system
import unix { FileInfo }
import ./obstacles { Unreadable }

const max_links = 40  // Linux takes any more for a loop.

// Returns the file that a link leads to, relative to `folder`, which was opened by `path`.
pub fn follow(folder: Folder, path: Path, link: Str) -> Text {
  claim if succeeds {
    file_details.resolve_inside_text(path, link, :follow) returned result
  }

  // The library would refuse it too, but with advice for a programmer on standard error.
  if surely_leaves(folder, path, link) { fail Unreadable.leaves_folder }

  FileInfo.forget_causes()
  file_details.resolve_inside_text(path, link, :follow) catch e {
    // Only a denial that came from Linux is about permissions.
    has_left = e.reason is :denied and FileInfo.take_cause(:denied) is none
    if has_left { fail Unreadable.leaves_folder }
    fail e
  }
}

// Goes along the link's path a name at a time, and looks at nothing outside the folder.
fn surely_leaves(folder: Folder, path: Path, link: Str) -> Bool {
  var entered = List<Text>(), ahead = names_in(link), links_followed = 0
  while not ahead.is_empty() {
    name = ahead.remove(0)
    if name == ".." {
      if entered.pop() is none { return true }
      continue
    }

    entered.push(name)
    at = entered.join("/")
    match folder.stat(at)?.kind {
      some(:folder) => {}
      some(:link) if links_followed < max_links => {
        links_followed += 1
        _ = entered.pop()
        target = system.decode_file_name(file_details.link_target_in(folder, at))
        var names = names_in(target)
        if target.starts_with("/") {
          if may_go_by(path, names) { return false }
          top = names_in(io.real_path(path))
          if names.first_items(top.size) != top { return true }
          names.remove_range(0, top.size)
          entered.clear()
        }

        ahead = names + ahead
      }
      else => return false
    }
  }

  false
}

// The library also follows a full path that spells the folder as the command line did. That may
// come after the working folder's path, which this program isn't allowed to ask for.
fn may_go_by(path: Path, names: [Text]) -> Bool {
  given = path.display().trim_suffix("/")
  is_true_name = given == io.real_path(path)
    or (not given.has('/') and file_details.metadata(path, follow: false)?.kind == :folder)

  not is_true_name and "/{names.join("/")}/".contains("/{names_in(given).join("/")}/")
}

fn names_in(path: Str) -> List<Text> {
  path.split('/').filter(name => name != "" and name != ".").map(name => copy name)
}
