// What a driver can rely on, from the bytes of the log to the lines that they read, and back again.
// It joins the other modules' claims, and none of it runs.
import ./instructions { Situation, lines_for }
import ./lists { LoadingList }
import ./plan { Move, catch_up, count_correct, line_after }
import ./scans { Bay, Progress, after_scan, bay_after }
import ./syntax { Line, is_valid_id }
import ./trailer { has_no_repeats }

// The numbered lines take the trailer that the scans describe to exactly the list, and unload no
// pallet that's right with only right ones in front of it. Only a seal holds them back.
pub proof fn lines_lead_to_the_list(situation: Situation, log: [u8], list: LoadingList) {
  spec bay = bay_after(syntax.lines(scans.whole_lines(log), is_log: true))
  spec moves = catch_up(situation.progress.trailer, list.order)

  require identical(situation.progress, scans.replay(log)), situation.list == list
  require not bay.is_in_doubt, situation.log_state.is_intact()

  claim line_after(bay.line, moves) == list.order
  claim bay.line == list.order
    or bay.seal is not none
    or situation.instructions().ends_with("\n" + lines_for(moves))
  claim every place in 0..min(bay.line.size, list.order.size) {
    if bay.line[..place + 1] == list.order[..place + 1] {
      every move in moves {
        not (move.action.is_unloading and move.pallet == bay.line[place])
      }
    }
  }
}

spec fn scan_of(move: Move) -> [Text] {
  [if move.action.is_unloading { "UNLOAD" } else { "LOAD" }, move.pallet]
}

// Scanning the first move raises no doubt, and leaves one move fewer. So the moves come to an end.
pub proof fn first_move_makes_headway(
  scanned: [Line],
  before: Progress,
  after: Progress,
  list: LoadingList,
) {
  spec moves = catch_up(before.trailer, list.order)

  require before.shows(bay_after(scanned)), before.doubt is none, not moves.is_empty()
  require before.departure is none
  require after.shows(after_scan(bay_after(scanned), scan_of(moves[0])))

  claim after.doubt is none
  claim catch_up(after.trailer, list.order).size == moves.size - 1
}

// No pallet is taken to be out of the trailer, beyond doubt, unless its own label was scanned or
// someone has looked inside.
pub proof fn no_pallet_is_out_by_guesswork(scanned: [Line], since: Int, pallet: Text) {
  require 0 <= since <= scanned.size, bay_after(scanned[..since]).line.has(pallet)

  claim bay_after(scanned).line.has(pallet)
    or bay_after(scanned).is_in_doubt
    or any at in since..scanned.size {
      scanned[at].words == ["UNLOAD", pallet] or scanned[at].words.first() == "TRAILER"
    }

  if since < scanned.size {
    earlier = scanned[..scanned.size - 1]
    no_pallet_is_out_by_guesswork(earlier, since, pallet)
    no_pallet_is_inside_twice(earlier)
  }
}

proof fn no_pallet_is_inside_twice(scanned: [Line]) {
  claim has_no_repeats(bay_after(scanned).line)

  if not scanned.is_empty() { no_pallet_is_inside_twice(scanned[..scanned.size - 1]) }
}

// Unloading a pallet that isn't at the door leaves a doubt until someone has looked inside.
pub proof fn wrong_label_needs_a_look(scanned: [Line], at: Int, pallet: Text) {
  require 0 <= at < scanned.size, scanned[at].words == ["UNLOAD", pallet]

  spec before = bay_after(scanned[..at])

  require not before.has_left, before.line.has(pallet), before.line.last() != pallet

  claim bay_after(scanned).is_in_doubt
    or any later in at + 1..scanned.size { scanned[later].words.first() == "TRAILER" }

  if at + 1 < scanned.size {
    wrong_label_needs_a_look(scanned[..scanned.size - 1], at, pallet)
  }
}

// A seal that's on was put on by a scan, and what's inside is what was inside then.
pub proof fn seal_holds_the_load(scanned: [Line]) {
  claim if bay_after(scanned).seal is some(seal) {
    any at in 0..scanned.size {
      scanned[at].words == ["SEAL", seal]
        and bay_after(scanned[..at]).seal is none
        and bay_after(scanned[..at]).line == bay_after(scanned).line
        and every later in at + 1..=scanned.size { bay_after(scanned[..later]).seal == seal }
    }
  }

  if not scanned.is_empty() { seal_holds_the_load(scanned[..scanned.size - 1]) }
}

pub proof fn no_scan_counts_after_departure(scanned: [Line], count: Int) {
  require 0 <= count <= scanned.size, bay_after(scanned[..count]).has_left
  claim bay_after(scanned) == bay_after(scanned[..count])

  if count < scanned.size {
    no_scan_counts_after_departure(scanned[..scanned.size - 1], count)
  }
}
