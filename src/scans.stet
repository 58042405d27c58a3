// Replays the scan log, to find what's in the trailer, and whether it's sealed or has left.
import ./syntax { Line, hides_a_scan, is_id, is_valid_id }
import ./trailer { Trailer, has_no_repeats }

// In a stocktake, someone has looked in the trailer and listed its pallets, front first.
type Scan =
  | load(Text)
  | unload(Text)
  | stocktake(List<Text>)
  | seal(Text)
  | unseal(Text)
  | depart(Text)

// A line of the log that leaves it uncertain what's in the trailer.
pub type Doubt =
  | garbled(line_number: Int)
  | already_inside(line_number: Int, pallet: Text)
  | never_loaded(line_number: Int, pallet: Text)
  | not_at_door(line_number: Int, pallet: Text)
  | wrong_seal(line_number: Int)

pub Doubt is Shown {
  fn text(self) -> LogLine {
    match self {
      :garbled(number) => "line {number} of the scan log isn't a scan"
      :already_inside(number, pallet) =>
        "line {number} of the scan log loads {pallet}, which was already further in"
      :never_loaded(number, pallet) =>
        "line {number} of the scan log unloads {pallet}, which was never loaded"
      :not_at_door(number, pallet) =>
        "line {number} of the scan log unloads {pallet}, which wasn't at the door"
      :wrong_seal(number) => "line {number} of the scan log names the wrong seal"
    }
  }
}

// `has_later_scans` is true if any later line does more than repeat the departure.
pub data Departure { line_number: Int, has_later_scans: Bool = false }

pub data Progress {
  trailer: Trailer,
  doubt: Doubt? = none,
  seal: Text? = none,
  departure: Departure? = none,
}

// What the scans mean, for claims. `fetched` has every pallet that has ever been in the trailer.
pub spec data Bay {
  line: List<Text>,
  fetched: List<Text>,
  is_in_doubt: Bool,
  seal: Text? = none,
  has_left: Bool = false,
}

pub spec fn bay_after(scans: [Line]) -> Bay {
  claim every pallet in result.line { is_valid_id(pallet) }
  claim if result.has_left { result.seal is not none }

  latest = scans.last() else return Bay { line: [], fetched: [], is_in_doubt: false }
  after_scan(bay_after(scans[..scans.size - 1]), latest.words)
}

pub spec fn after_scan(bay: Bay, words: [Text]) -> Bay {
  if bay.has_left { return bay }
  doubted = Bay { ..bay, is_in_doubt: true }
  keyword = words.first() else return doubted
  ids = words[1..]
  if any id in ids { not is_valid_id(id) } { return doubted }
  if keyword == "TRAILER" and has_no_repeats(ids) and not hides_a_scan(ids) {
    return Bay { line: ids, fetched: bay.fetched + ids, is_in_doubt: false }
  }

  if ids.size != 1 { return doubted }
  if keyword == "SEAL" or keyword == "UNSEAL" {
    if bay.seal is some(seal) and seal != ids[0] { return doubted }
    return Bay { ..bay, seal: if keyword == "SEAL" { ids[0] } else { none } }
  }

  if keyword == "DEPART" and bay.seal == ids[0] { return Bay { ..bay, has_left: true } }

  pallet = ids[0]
  if keyword == "LOAD" and bay.line.last() == pallet { return bay }
  if keyword == "LOAD" and not bay.line.has(pallet) {
    return Bay { ..bay, line: bay.line + [pallet], fetched: bay.fetched + [pallet], seal: none }
  }

  if keyword == "UNLOAD" and bay.fetched.has(pallet) {
    place = bay.line.find(pallet) else return bay
    is_in_doubt = bay.is_in_doubt or bay.line.last() != pallet
    return Bay { ..bay, line: bay.line[..place], is_in_doubt, seal: none }
  }

  doubted
}

pub spec fn Progress.shows(self, bay: Bay) -> Bool {
  @trailer.line == bay.line
    and (@doubt is not none) == bay.is_in_doubt
    and @seal == bay.seal
    and (@departure is not none) == bay.has_left
    and every pallet: Text { @trailer.was_fetched(pallet) == bay.fetched.has(pallet) }
}

// Leaves off a line that's still being written, since "LOAD P1" may yet become "LOAD P12".
pub fn whole_lines(log: [u8]) -> [u8] {
  claim log.starts_with(result)
  claim result.is_empty() or result.last() == '\n'
  claim not log[result.size..].has('\n')

  newline = log.find_last('\n') else return log[..0]
  log[..newline + 1]
}

pub fn replay(log: [u8]) -> Progress {
  // Every whole line counts, in order, and nothing else does.
  claim result.shows(bay_after(syntax.lines(whole_lines(log), is_log: true)))

  var progress = Progress { trailer: Trailer.new() }
  lines = syntax.lines(whole_lines(log), is_log: true)
  for index, line in lines {
    invariant progress.shows(bay_after(lines[..index]))

    progress.count(line)
  }

  progress
}

fn Progress.count(edit self, line: Line) {
  claim every bay: Bay {
    if (old self).shows(bay) { @shows(after_scan(bay, line.words)) }
  }

  if edit @departure is some(departure) {
    is_repeat = parse(line.words) is some(:depart(seal)) and @seal == seal
    if not is_repeat { departure.has_later_scans = true }
    return
  }

  pallets_inside = @trailer.line.size
  match parse(line.words) {
    none => @doubt = :garbled(line.number)
    some(:load(pallet)) => if not @trailer.load(pallet) {
      @doubt = :already_inside(line.number, pallet)
    }
    some(:unload(pallet)) => {
      if @trailer.is_further_in(pallet) { @doubt = :not_at_door(line.number, pallet) }
      if not @trailer.unload(pallet) { @doubt = :never_loaded(line.number, pallet) }
    }
    some(:stocktake(pallets)) => {
      @trailer.correct_to(pallets)
      @doubt = none
      @seal = none
    }
    some(:seal(seal)) | some(:unseal(seal)) if @seal is some(current) and current != seal =>
      @doubt = :wrong_seal(line.number)
    some(:seal(seal)) => @seal = seal
    some(:unseal(_)) => @seal = none
    some(:depart(seal)) if @seal == seal => @departure = Departure { line_number: line.number }
    some(:depart(_)) => @doubt = :wrong_seal(line.number)
  }

  // No pallet goes in or out past a seal, so it must have been broken.
  if @trailer.line.size != pallets_inside { @seal = none }
}

fn parse(words: [Text]) -> Scan? {
  keyword = try words.first()
  ids = words[1..]
  if not ids.all(id => is_id(id)) { return none }
  match keyword {
    "LOAD" if ids.size == 1 => :load(ids[0])
    "UNLOAD" if ids.size == 1 => :unload(ids[0])
    "SEAL" if ids.size == 1 => :seal(ids[0])
    "UNSEAL" if ids.size == 1 => :unseal(ids[0])
    "DEPART" if ids.size == 1 => :depart(ids[0])
    "TRAILER" if not hides_a_scan(ids) => {
      distinct = Set.of(ids).keys()
      if distinct.size == ids.size { :stocktake(distinct) } else { none }
    }
    else => none
  }
}
