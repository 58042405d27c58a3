// Decides what to tell the driver, and words it.
import ./lists { LoadingList }
import ./obstacles { Unreadable }
import ./plan { Move, line_after }
import ./scans { Progress }

// The whole instruction file, when nothing is keeping it up to date.
pub const withdrawn = "STOP: loadwatch isn't following this truck.\n"

// Why the planners' file isn't the list in force.
pub type ListProblem = being_saved | unreadable(Unreadable) | refused(lists.Refusal)

pub ListProblem is Shown {
  fn text(self) -> LogLine {
    match self {
      :being_saved => "a program is still writing it"
      :unreadable(reason) => "it can't be read ({reason})"
      :refused(refusal) => "{refusal}"
    }
  }
}

// How scans.log compares with the scans that were kept from it.
pub type LogState =
  | whole      // It begins with them, and has no unended line.
  | mid_line   // It begins with them, and its last line hasn't ended.
  | rewritten  // It doesn't begin with them.
  | missing(had_scans: Bool)
  | unreadable(Unreadable)

// Whether there's no sign that a scan has been lost, changed or left unread.
pub spec fn LogState.is_intact(self) -> Bool {
  self is :whole | :mid_line | :missing(had_scans: false)
}

pub data Situation {
  list: LoadingList?,
  list_problem: ListProblem? = none,
  progress: Progress,
  log_state: LogState = :whole,
}

type Advice =
  | stop(reason: LogLine)
  | ask_planner(revision: u64)
  | sealed_wrong(seal: Text, revision: u64)
  | go(moves: List<Move>)

fn Situation.advice(self) -> Advice {
  // The driver goes on exactly when both the order and the trailer's contents are known, unless
  // that would send the truck off while the planners' file is ignored, or move a pallet past a
  // seal.
  claim (result is :go(_))
    == (@list is some(in_force)
      and @progress.doubt is none
      and @log_state.is_intact()
      and if @progress.trailer.line == in_force.order {
        @list_problem is none
      } else {
        @progress.seal is none
      })

  // The moves lead to the list in force, whatever is wrong with the planners' file.
  claim if result is :go(moves) and @list is some(in_force) {
    moves == plan.catch_up(@progress.trailer, in_force.order)
      and line_after(@progress.trailer.line, moves) == in_force.order
  }

  match @log_state {
    :unreadable(reason) => return :stop("the scan log can't be read ({reason})")
    :rewritten | :missing(had_scans: true) =>
      return :stop("scans.log has lost or changed scans. It has to begin with kept/scans.log")
    :whole | :mid_line | :missing(had_scans: false) => {}
  }

  if @progress.doubt is some(doubt) {
    return :stop("{doubt}. Look inside, and log TRAILER and its pallets, front first")
  }

  list = @list else return :stop("there's no valid list yet")
  moves = plan.catch_up(@progress.trailer, list.order)
  if moves.is_empty() and @list_problem is not none {
    :ask_planner(list.revision)
  } else if not moves.is_empty() and @progress.seal is some(seal) {
    :sealed_wrong(seal, list.revision)
  } else {
    :go(moves)
  }
}

// What the driver reads for these moves: a line for each, in order, numbered from 1.
pub spec fn lines_for(moves: [Move]) -> [u8] {
  move = moves.last() else return []
  lines_for(moves[..moves.size - 1]) + signed_decimal(moves.size) + ". " + words_for(move) + "\n"
}

pub spec fn words_for(move: Move) -> [u8] {
  match move.action {
    :unload_to_reload => "UNLOAD " + move.pallet + " and SET ASIDE to reload"
    :unload_to_leave_off => "UNLOAD " + move.pallet + " and SET ASIDE to stay behind"
    :reload => "RELOAD " + move.pallet
    :fetch => "FETCH " + move.pallet + " and load it"
  }
}

// Returns the whole instruction file.
pub fn Situation.instructions(self) -> Text {
  // Below the heading are exactly the planned moves, DONE if the truck may leave, or else STOP.
  spec top = @heading() + "\n"
  claim if @list is some(list) and @progress.doubt is none and @log_state.is_intact() {
    if @progress.trailer.line != list.order and @progress.seal is none {
      result == top + lines_for(plan.catch_up(@progress.trailer, list.order))
    } else if @progress.trailer.line == list.order and @list_problem is none {
      result == top + "DONE: the trailer matches the list.\n"
    } else {
      result.starts_with(top + "STOP: ")
    }
  } else {
    result.starts_with(top + "STOP: ")
  }

  // Nobody is given a move while a seal is on.
  claim if @progress.seal is not none {
    result.starts_with(top + "STOP: ") or result == top + "DONE: the trailer matches the list.\n"
  }

  // No truck is sent off unless it's known to hold what the planners' file asks for.
  claim if result.starts_with(top + "DONE") {
    @list?.order == @progress.trailer.line
      and @list_problem is none
      and @progress.doubt is none
      and @log_state.is_intact()
  }

  body: Text = match @advice() {
    :stop(reason) => "STOP: {reason}.\n"
    :ask_planner(revision) =>
      "STOP: the trailer matches revision {revision}, but list.txt is ignored. "
        + "Ask the planner before the truck leaves.\n"
    :sealed_wrong(seal, revision) =>
      "STOP: seal {seal} is on, but the trailer doesn't match revision {revision}. "
        + "Ask the planner, or break it and log UNSEAL {seal}.\n"
    :go(moves) if moves.is_empty() => "DONE: the trailer matches the list.\n"
    :go(moves) => numbered(moves)
  }

  "{@heading()}\n{body}"
}

fn Situation.heading(self) -> Text {
  var text = Heading.new(@list, @progress).text()
  if @list_problem is some(problem) { text.add(ignored_list_note("{problem}")) }
  if @log_state is :mid_line {
    text.add("Note: the last scan doesn't count until its line ends.\n")
  }

  text
}

pub fn ignored_list_note(reason: Str) -> Text { "Note: list.txt is ignored, as {reason}.\n" }

// The lines that begin the instructions and the manifest, before any notes.
//
// Careful: this is saved in kept/shipment.json, as part of a Shipment. Its fields' names and types
// are that file's format, and records that are already there have to stay readable.
pub data Heading { revision: u64?, loaded: List<Text>, set_aside: List<Text>, seal: Text? }

pub fn Heading.new(list: LoadingList?, progress: Progress) -> Heading {
  Heading {
    revision: list?.revision,
    loaded: progress.trailer.line,
    set_aside: progress.trailer.set_aside.keys().sorted(),
    seal: progress.seal,
  }
}

pub fn Heading.text(self) -> Text {
  var text = if @revision is some(revision) {
    "List: revision {revision}\n"
  } else {
    "List: none\n"
  }

  text.add("Loaded, front first: {named(@loaded)}\n")
  text.add("Set aside: {named(@set_aside)}\n")
  if @seal is some(seal) { text.add("Seal: {seal}\n") }
  text
}

pub fn named(pallets: [Text]) -> Text {
  if pallets.is_empty() { "no pallets" } else { pallets.join(" ") }
}

fn numbered(moves: [Move]) -> Text {
  claim result == lines_for(moves)

  var text = ""
  for index, move in moves { text.add("{index + 1}. {worded(move)}\n") }
  text
}

fn worded(move: Move) -> Text {
  match move.action {
    :unload_to_reload => "UNLOAD {move.pallet} and SET ASIDE to reload"
    :unload_to_leave_off => "UNLOAD {move.pallet} and SET ASIDE to stay behind"
    :reload => "RELOAD {move.pallet}"
    :fetch => "FETCH {move.pallet} and load it"
  }
}
