// What left in a truck. It's settled when the departure is found, and never worked out again.
import json { Json }
import ./instructions { Heading, ListProblem, LogState, ignored_list_note, named }
import ./lists { LoadingList }
import ./scans { Departure, Progress }

// `order` is that of the revision in the heading, and is empty if there was no list.
// `list_problem` is why list.txt was ignored. It's kept as words, so no later version rewords it.
pub data Shipment { heading: Heading, order: List<Text>, is_in_doubt: Bool, list_problem: Text? }

pub Shipment is Json { is_saved = true }

claim every shipped: Shipment {
  json.decode_saved<Shipment>(json.encode(shipped)) returns shipped
}

pub fn Shipment.new(
  list: LoadingList?,
  list_problem: ListProblem?,
  progress: Progress,
) -> Shipment {
  claim result.heading.revision == list?.revision and result.order == (list?.order else [])
  claim result.heading.loaded == progress.trailer.line and result.heading.seal == progress.seal
  claim result.is_in_doubt == (progress.doubt is not none)
  claim (result.list_problem is none) == (list_problem is none)
  claim if list_problem is some(problem) { result.list_problem == "{problem}" }

  Shipment {
    heading: Heading.new(list, progress),
    order: list?.order else [],
    is_in_doubt: progress.doubt is not none,
    list_problem: list_problem.map(problem => "{problem}"),
  }
}

// Returns the whole of manifest.txt.
pub fn Shipment.manifest(self) -> Text {
  claim result.starts_with(@heading.text()) and result.ends_with("\n\n" + @verdict())

  // Between the differences and the verdict is why list.txt was ignored, or else nothing.
  claim if @list_problem is some(reason) {
    result.ends_with("\nNote: list.txt is ignored, as " + reason + ".\n\n" + @verdict())
  } else {
    result.ends_with(
      "\nLoaded but not listed: " + named(without(@heading.loaded, @order)) + "\n\n" + @verdict()
    )
  }

  @heading.text()
    + "Listed but not loaded: {named(without(@order, @heading.loaded))}\n"
    + "Loaded but not listed: {named(without(@heading.loaded, @order))}\n"
    + (@list_problem.map(reason => ignored_list_note(reason)) else "")
    + "\n{@verdict()}"
}

fn without(pallets: [Text], others: [Text]) -> List<Text> {
  claim result == pallets.filter(pallet => not others.has(pallet))

  left_out = Set.of(others)
  pallets.filter(pallet => not left_out.has(pallet))
}

// Whether a planner's file gives exactly the list that the truck left under.
pub fn Shipment.is_list(self, contents: [u8]) -> Bool {
  list = lists.parse(contents) catch _ { return false }
  @heading.revision == list.revision and @order == list.order
}

// Returns the whole instruction file. `logged` is the departure as the log has it now.
pub fn Shipment.instructions(
  self,
  is_list_ignored: Bool,
  logged: Departure?,
  log_state: LogState,
) -> Text {
  // Below the heading and its notes there's only the verdict, and so no move.
  claim result == @heading.text() + notes(is_list_ignored, logged, log_state) + "\n" + @verdict()

  "{@heading.text()}{notes(is_list_ignored, logged, log_state)}\n{@verdict()}"
}

fn notes(is_list_ignored: Bool, logged: Departure?, log_state: LogState) -> Text {
  var text = ""
  if is_list_ignored { text.add(ignored_list_note("the truck has left")) }
  if logged is some(Departure { line_number, has_later_scans: true }) {
    text.add("Note: scans after line {line_number} don't count, as the truck has left.\n")
  }

  if log_state is :missing(_) | :rewritten {
    text.add("Note: scans.log is no longer the log of the truck that left. ")
    text.add("Use a new folder for each load.\n")
  }

  text
}

fn Shipment.verdict(self) -> Text {
  claim result.starts_with("GONE: ")
  claim (result == "GONE: the truck left, and its load wasn't confirmed.\n")
    == (@is_in_doubt or @heading.revision is none)

  // Nobody is told that the right load left unless it's known to be the list's, in order.
  claim result.starts_with("GONE: the truck left matching")
    == (@heading.revision is not none and @heading.loaded == @order and not @is_in_doubt)

  match @heading.revision {
    some(revision) if not @is_in_doubt => if @heading.loaded == @order {
      "GONE: the truck left matching revision {revision}.\n"
    } else {
      text = "GONE: the truck left without matching revision {revision}.\n"
      prove text["GONE: the truck left ".size] == 'w'
      text
    }
    else => "GONE: the truck left, and its load wasn't confirmed.\n"
  }
}
