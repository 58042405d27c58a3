// Replays the scan log, to find what's in the trailer.
import ./syntax { Line, is_pallet_id }
import ./trailer { Trailer }

// In a stocktake, someone has looked in the trailer and listed its pallets, front first.
type Scan = load(Text) | unload(Text) | stocktake(List<Text>)

// A line of the log that leaves it uncertain what's in the trailer.
pub type Doubt =
  | garbled(line_number: Int)
  | already_inside(line_number: Int, pallet: Text)
  | never_loaded(line_number: Int, pallet: Text)

pub Doubt is Shown {
  fn text(self) -> LogLine {
    match self {
      :garbled(number) => "line {number} of the scan log isn't a scan"
      :already_inside(number, pallet) =>
        "line {number} of the scan log loads {pallet}, which was already further in"
      :never_loaded(number, pallet) =>
        "line {number} of the scan log unloads {pallet}, which was never loaded"
    }
  }
}

pub data Progress { trailer: Trailer, doubt: Doubt? = none }

// Leaves off a line that's still being written, since "LOAD P1" may yet become "LOAD P12".
pub fn whole_lines(log: [u8]) -> [u8] {
  claim log.starts_with(result)
  claim result.is_empty() or result.last() == '\n'
  claim not log[result.size..].has('\n')

  newline = log.find_last('\n') else return log[..0]
  log[..newline + 1]
}

pub fn replay(log: [u8]) -> Progress {
  var progress = Progress { trailer: Trailer.new() }
  for line in syntax.lines(whole_lines(log)) { progress.count(line) }
  progress
}

fn Progress.count(edit self, line: Line) {
  match parse(line.words) {
    none => @doubt = :garbled(line.number)
    some(:load(pallet)) => if not @trailer.load(pallet) {
      @doubt = :already_inside(line.number, pallet)
    }
    some(:unload(pallet)) => if not @trailer.unload(pallet) {
      @doubt = :never_loaded(line.number, pallet)
    }
    some(:stocktake(pallets)) => {
      @trailer.correct_to(pallets)
      @doubt = none
    }
  }
}

fn parse(words: [Text]) -> Scan? {
  keyword = try words.first()
  pallets = words[1..]
  if not pallets.all(pallet => is_pallet_id(pallet)) { return none }
  match keyword {
    "LOAD" if pallets.size == 1 => :load(pallets[0])
    "UNLOAD" if pallets.size == 1 => :unload(pallets[0])
    "TRAILER" => {
      distinct = Set.of(pallets).keys()
      if distinct.size == pallets.size { :stocktake(distinct) } else { none }
    }
    else => none
  }
}
