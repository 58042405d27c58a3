// Follows list.txt, which the planners may be saving over at any moment.
import io { Folder }
import ./instructions { ListProblem }
import ./kept
import ./lists { LoadingList }
import ./obstacles { Unreadable, is_hold_up, reading }
import ./syntax
import ./truck { Truck }

// Returns the list in force, and what's wrong with the planners' file if it isn't that list.
pub fn follow_list(truck: Truck) -> (LoadingList?, ListProblem?) {
  // What list.txt holds is judged once, against what's in kept/. Nothing else here writes a file.
  claim before follow_contents(_, in_force, refused, contents) {
    kept.read_list returned in_force
      and kept.read_refused returned refused
      and read_list_file returned contents
      and follow_contents never called
  }

  claim never uses files except [files.read, follow_contents]

  // That gives the answer, unless the file can't be read, which gets a note and changes nothing.
  claim if succeeds {
    any kept.read_list(_) returned in_force {
      any follow_contents(_) returned (successor, problem) {
        result.0 == (successor else in_force) and result.1 == problem
      }
        or ((read_list_file failed _ or is_finished failed _)
          and result.0 == in_force
          and result.1 is some(:unreadable(_))
          and Truck.save never called)
    }
  }

  // A hold-up or trouble with kept/ makes this fail, and nothing that a planner saves does.
  claim if succeeds { result.1 is not some(:unreadable(:failed(:busy))) }
  claim if succeeds { kept.read_refused returned _ }
  claim if fails {
    kept.read_list failed _
      or kept.read_refused failed _
      or Truck.save failed _
      or any read_list_file(_) failed io.Error(e) { is_hold_up(e) }
      or any is_finished(_) failed io.Error(e) { is_hold_up(e) }
  }

  in_force = kept.read_list(truck)
  refused = kept.read_refused(truck)
  (successor, problem) = {
    follow_contents(truck, in_force, refused, read_list_file(truck))
  } catch Unreadable(reason) {
    return (in_force, :unreadable(reason))
  }

  (successor else in_force, problem)
}

// Brings kept/ up to date with one reading of list.txt. Returns the list that takes over, if one
// does, and any reason for ignoring the file.
fn follow_contents(
  truck: Truck,
  in_force: LoadingList?,
  refused: [u8],
  contents: [u8],
) -> (LoadingList?, ListProblem?) {
  spec takes_over = lists.takes_over(in_force, refused, contents)

  // The list in force. A valid, newer list takes over once its save is over, and no other does.
  claim if succeeds {
    if takes_over and not is_finished(_, contents) returned false {
      kept.save_list(_, contents) returned _ and result.0 is not none and result.1 is none
    } else {
      result.0 is none
    }
  }

  // The note. There's one unless the file gives exactly the list that's now in force.
  claim if succeeds and result.1 is none {
    (result.0 else in_force) is some(list) and lists.spell_out(syntax.lines(contents), list)
  }

  // The refused file. One whose end could pass for a newer list's is remembered once it's finished.
  claim if succeeds
      and lists.has_newer_end(result.0 else in_force, contents)
      and contents != refused {
    kept.remember_refused(_, contents) returned _ or is_finished(_, contents) returned false
  }

  // It's forgotten once the list in force has replaced it, as no save can then inherit its end.
  claim if succeeds and result.1 is none { refused.is_empty() or kept.forget_refused returned _ }

  // Until then, all that can change in kept/ is that another file with such an end takes its place.
  claim if succeeds and result.1 is not none {
    kept.save_list never called
      and every Truck.save(_, _, saved) returned _ { lists.has_newer_end(in_force, saved) }
  }

  // What's written, even if this then fails. The `never uses` makes that cover every write.
  claim never uses files except [files.read, Truck.save]
  claim before Truck.save(_, to, saved) {
    is_finished(_, contents) returned true and match to {
      :kept_list => saved == contents and takes_over
      :kept_refused => saved == contents or saved.is_empty()
      else => false
    }
  }

  verdict = judge(in_force, refused, contents)

  // Not even a refused file is kept while its writer is at work, since that may yet fill in the
  // middle, and the list then has to count.
  if verdict.changes_kept() and not is_finished(truck, contents) {
    return (none, verdict.problem else :being_saved)
  }

  if verdict.successor is not none { kept.save_list(truck, contents) }
  match verdict.refused_file {
    :leave => {}
    :remember => kept.remember_refused(truck, contents)
    :forget => kept.forget_refused(truck)
  }

  (verdict.successor, verdict.problem)
}

// What a reading of list.txt calls for, provided that its save is over.
type Verdict {
  successor: LoadingList? = none,
  problem: ListProblem? = none,
  refused_file: RefusedFile,
}

type RefusedFile = leave | remember | forget

fn Verdict.changes_kept(self) -> Bool { @successor is not none or @refused_file is not :leave }

fn judge(in_force: LoadingList?, refused: [u8], contents: [u8]) -> Verdict {
  successor = lists.successor(in_force, refused, contents) catch refusal {
    is_new_risk = contents != refused and lists.has_newer_end(in_force, contents)
    return Verdict {
      problem: :refused(refusal),
      refused_file: if is_new_risk { :remember } else { :leave },
    }
  }

  Verdict { successor, refused_file: if refused.is_empty() { :leave } else { :forget } }
}

pub fn read_list_file(truck: Truck) -> List<u8> {
  claim if succeeds { Truck.read_following_link(_, :list) returned result }
  claim if fails { Truck.read_following_link failed _ }

  reading(() => truck.read_following_link(:list))
}

// A writer that fills in a list's ends before its middle can make it look whole too soon. If one
// was at work when `contents` was read, it either has the file open still or has changed it since.
// Where Linux can't say who has a file open, this relies on the list's ends.
fn is_finished(truck: Truck, contents: [u8]) -> Bool {
  claim if succeeds {
    any Folder.is_open_for_writing(_) returned is_open {
      if is_open == true {
        not result
      } else {
        any Truck.read_following_link(_, from) returned now {
          from == :list and result == (now == contents)
        }
      }
    }
  }

  // The question is about the list itself, since there's no answer for a link to it.
  claim before Folder.is_open_for_writing(_, asked) {
    any Truck.resolve(_, file) returned target { file == :list and target == asked }
  }

  // In the other order, a writer could change the file and close it between the two.
  claim before Truck.read(_) { Folder.is_open_for_writing returned _ }
  claim if fails {
    Truck.resolve failed _
      or Folder.is_open_for_writing failed _
      or Truck.read_following_link failed _
  }

  reading(() => {
    truck.is_open_for_writing(:list) != true and truck.read_following_link(:list) == contents
  })
}
