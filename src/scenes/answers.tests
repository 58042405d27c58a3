// What loadwatch is expected to say, in the words that several subjects' tests share.

pub const first_moves = "1. FETCH C and load it\n"

pub const second_moves =
  "1. UNLOAD B and SET ASIDE to reload\n2. FETCH C and load it\n3. RELOAD B\n"

pub const done = "DONE: the trailer matches the list.\n"
pub const notice = "STOP: loadwatch isn't following this truck.\n"

pub const scans_lost =
  "STOP: scans.log has lost or changed scans. It has to begin with kept/scans.log.\n"

pub fn held_at(revision: Int) -> Text {
  "STOP: the trailer matches revision {revision}, but list.txt is ignored. "
    + "Ask the planner before the truck leaves.\n"
}

pub fn doubted(line_number: Int, reason: Str) -> Text {
  "STOP: line {line_number} of the scan log {reason}. "
    + "Look inside, and log TRAILER and its pallets, front first.\n"
}

pub fn log_unreadable(reason: Str) -> Text { "STOP: the scan log can't be read ({reason}).\n" }

pub const left_unconfirmed = "GONE: the truck left, and its load wasn't confirmed.\n"

pub fn left_matching(revision: Int) -> Text {
  "GONE: the truck left matching revision {revision}.\n"
}

pub fn left_without_matching(revision: Int) -> Text {
  "GONE: the truck left without matching revision {revision}.\n"
}

pub const list_note = "Note: list.txt is ignored, as the truck has left.\n"

pub const log_note =
  "Note: scans.log is no longer the log of the truck that left. Use a new folder for each load.\n"

// The manifest of a truck that left matching revision 1, down to where a note would go.
pub const matching_load = "List: revision 1\nLoaded, front first: A B C\nSet aside: no pallets\n"
  + "Seal: S7\nListed but not loaded: no pallets\nLoaded but not listed: no pallets\n"

pub fn manifest_noting(reason: Str) -> Text {
  "{matching_load}Note: list.txt is ignored, as {reason}.\n\n{left_matching(1)}"
}

pub const unnumbered_manifest = manifest_noting("a change needs a revision number above 1")
