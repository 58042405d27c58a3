// Follows a symbolic link, as long as its path stays in the truck's folder.
import file_details
import io { Folder }
import system
import unix { FileInfo }
import ./obstacles { Unreadable }

const max_links = 40  // Linux takes any more for a loop.

// Returns the file that a link leads to, relative to `folder`, which was opened by `path`.
pub fn follow(folder: Folder, path: Path, link: Str) -> Text {
  claim if succeeds {
    file_details.resolve_inside_text(path, link, :follow) returned result
  }

  // The library would refuse it too, but with advice for a programmer on standard error.
  if surely_leaves(folder, path, link) { fail Unreadable.leaves_folder }

  FileInfo.forget_causes()
  file_details.resolve_inside_text(path, link, :follow) catch e {
    // Only a denial that came from Linux is about permissions.
    has_left = e.reason is :denied and FileInfo.take_cause(:denied) is none
    if has_left { fail Unreadable.leaves_folder }
    fail e
  }
}

// A path that's partly walked. `entered` has the subfolders that lead to where it has got to.
type Walk { entered: List<Text> = [], ahead: List<Text> }

// A walk reaches the `end` at a file, at a name that's missing, or when no names are left.
type Reached = link(Text) | outside | end

type Target = beside_link(List<Text>) | from_folder(List<Text>) | outside | unknown

// Goes along the link's path, and looks at nothing outside the folder.
fn surely_leaves(folder: Folder, path: Path, link: Str) -> Bool {
  var walk = Walk { ahead: names_in(link) }
  for _ in 0..max_links {
    reached = walk.advance(folder)
    :link(next_link) = reached else return reached is :outside
    match target_of(folder, path, next_link) {
      :beside_link(names) => walk.ahead = names + walk.ahead
      :from_folder(names) => walk = Walk { ahead: names + walk.ahead }
      :outside => return true
      :unknown => return false
    }
  }

  walk.advance(folder) is :outside
}

// Goes in and out of subfolders, a name at a time, until it reaches anything else.
fn Walk.advance(edit self, folder: Folder) -> Reached {
  while not @ahead.is_empty() {
    name = @ahead.remove(0)
    if name == ".." {
      if @entered.pop() is none { return :outside }
      continue
    }

    @entered.push(name)
    at = @entered.join("/")
    match folder.stat(at)?.kind {
      some(:folder) => {}
      some(:link) => {
        _ = @entered.pop()
        return :link(at)
      }
      else => return :end
    }
  }

  :end
}

// Returns the names that a link holds, and where they start from.
fn target_of(folder: Folder, path: Path, link: Str) -> Target {
  target = system.decode_file_name(file_details.link_target_in(folder, link))
  names = names_in(target)
  if not target.starts_with("/") { return :beside_link(names) }
  if may_use_alias_from_command_line(names, path) { return :unknown }

  top = names_in(io.real_path(path))
  if names.first_items(top.size) == top { :from_folder(names[top.size..]) } else { :outside }
}

// Whether the command line gave the folder by an alias, such as a link to it, which `full_path` has
// in it. The library follows a full path by that name too. The alias may come anywhere, since this
// program isn't allowed to ask for the working folder's path, which would come before it.
fn may_use_alias_from_command_line(full_path: [Text], path: Path) -> Bool {
  given = path.display().trim_suffix("/")
  is_true_name = given == io.real_path(path)
    or (not given.has('/') and file_details.metadata(path, follow: false)?.kind == :folder)

  not is_true_name and "/{full_path.join("/")}/".contains("/{names_in(given).join("/")}/")
}

fn names_in(path: Str) -> List<Text> {
  path.split('/').filter(name => name != "" and name != ".").map(name => copy name)
}
