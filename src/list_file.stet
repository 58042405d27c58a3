// Follows list.txt, which the planners may be saving over at any moment.
import io { Folder }
import ./instructions { ListProblem }
import ./kept
import ./lists { LoadingList }
import ./obstacles { Unreadable, reading }
import ./syntax
import ./truck { Truck }

// Returns the list in force, and what's wrong with the planners' file if it isn't that list.
pub fn follow_list(truck: Truck) -> (LoadingList?, ListProblem?) {
  // A file that has any problem leaves the same list in force, both now and after a restart.
  claim if succeeds and result.1 is not none {
    kept.save_list never called and any kept.read_list(_) returned earlier { result.0 == earlier }
  }

  // Only a valid, newer list whose save is over is ever kept.
  claim before kept.save_list(_, saved) {
    is_finished(_, saved) returned true and would_take_over(saved)
  }

  // Such a list always comes into force, and is kept.
  claim if succeeds { kept.read_refused returned _ }
  claim if succeeds {
    read_list_file failed _ or any read_list_file(_) returned contents {
      not would_take_over(contents)
        or is_unconfirmed(contents)
        or (kept.save_list(_, contents) returned _
          and result.0 is some(list)
          and lists.spell_out(syntax.lines(contents), list))
    }
  }

  // A refused file whose end could pass for a newer list's is remembered once its save is over.
  claim before kept.save_refused(_, saved) {
    saved.is_empty() or is_finished(_, saved) returned true
  }

  claim if succeeds {
    read_list_file failed _ or any read_list_file(_) returned contents {
      not lists.has_newer_end(result.0, contents)
        or is_unconfirmed(contents)
        or kept.read_refused returned contents
        or kept.save_refused(_, contents) returned _
    }
  }

  // It's forgotten once the list in force has replaced it, as no save can then inherit its end.
  claim if succeeds and result.1 is none {
    any kept.read_refused(_) returned refused { refused.is_empty() }
      or any kept.save_refused(_, saved) returned _ { saved.is_empty() }
  }

  // Until then, only another file with such an end takes its place.
  claim if succeeds and result.1 is not none {
    every kept.save_refused(_, saved) returned _ { lists.has_newer_end(result.0, saved) }
  }

  // If the planners' file isn't the list in force, there's a note.
  claim if succeeds and result.1 is none {
    any read_list_file(_) returned contents {
      result.0 is some(list) and lists.spell_out(syntax.lines(contents), list)
    }
  }

  // Only a hold-up or trouble with kept/ makes this fail, and nothing that a planner saves.
  claim if succeeds { result.1 is not some(:unreadable(:failed(:busy))) }
  claim if fails {
    kept.read_list failed _
      or kept.read_refused failed _
      or Truck.save failed _
      or fails io.Error { reason: :busy, .. }
  }

  claim never uses files except [files.read, kept.save_list, kept.save_refused]
  claim never uses files except [files.read, Truck.save]
  claim before Truck.save(_, to, saved) {
    to == :kept_refused or (to == :kept_list and would_take_over(saved))
  }

  // The list in force is the kept one, or else its successor, which has then been saved.
  claim if succeeds {
    any kept.read_list(_) returned earlier {
      result.0 == earlier
        or (kept.save_list returned _ and any lists.successor(given, _, _) returned next {
          given == earlier and result.0 == next
        })
    }
  }

  in_force = kept.read_list(truck)
  refused = kept.read_refused(truck)
  contents = read_list_file(truck) catch Unreadable(reason) {
    return (in_force, :unreadable(reason))
  }

  successor = lists.successor(in_force, refused, contents) catch refusal {
    if contents != refused and lists.has_newer_end(in_force, contents) {
      // A writer that's still at work may yet fill in the middle, and that list has to count.
      finished = is_finished(truck, contents) catch Unreadable(reason) {
        return (in_force, :unreadable(reason))
      }

      if finished { kept.save_refused(truck, contents) }
    }

    return (in_force, :refused(refusal))
  }

  if successor is none and refused.is_empty() { return (in_force, none) }
  finished = is_finished(truck, contents) catch Unreadable(reason) {
    return (in_force, :unreadable(reason))
  }

  if not finished { return (in_force, :being_saved) }

  if successor is not none { kept.save_list(truck, contents) }
  if not refused.is_empty() { kept.save_refused(truck, []) }
  (successor else in_force, none)
}

spec fn would_take_over(contents: [u8]) -> Bool {
  any kept.read_list(_) returned earlier {
    any kept.read_refused(_) returned refused { lists.takes_over(earlier, refused, contents) }
  }
}

spec fn is_unconfirmed(contents: [u8]) -> Bool {
  is_finished(_, contents) returned false or is_finished(_, contents) failed _
}

pub fn read_list_file(truck: Truck) -> List<u8> {
  claim if succeeds { Truck.read_following_link(_, :list) returned result }
  claim if fails { Truck.read_following_link failed _ }

  reading(() => truck.read_following_link(:list))
}

// A writer that fills in a list's ends before its middle can make it look whole too soon. If one
// was at work when `contents` was read, it either has the file open still or has changed it since.
// Where Linux can't say who has a file open, this relies on the list's ends.
fn is_finished(truck: Truck, contents: [u8]) -> Bool {
  claim if succeeds {
    any Folder.is_open_for_writing(_) returned is_open {
      if is_open == true {
        not result
      } else {
        any Truck.read_following_link(_, from) returned now {
          from == :list and result == (now == contents)
        }
      }
    }
  }

  // The question is about the list itself, since there's no answer for a link to it.
  claim before Folder.is_open_for_writing(_, asked) {
    any Truck.resolve(_, file) returned target { file == :list and target == asked }
  }

  // In the other order, a writer could change the file and close it between the two.
  claim before Truck.read(_) { Folder.is_open_for_writing returned _ }
  claim if fails {
    Truck.resolve failed _
      or Folder.is_open_for_writing failed _
      or Truck.read_following_link failed _
  }

  reading(() => {
    truck.is_open_for_writing(:list) != true and truck.read_following_link(:list) == contents
  })
}
