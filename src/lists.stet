// Reads a loading list, and decides whether it replaces the one in force.
//
// A list has its revision number at both ends. A save that's cut short lacks the second, and one
// that stops partway through overwriting an older list leaves the older number there. A file that
// was refused may have a newer END number, so a list that could have inherited that end is refused.
// A save that first lengthens the file leaves zeros where it hasn't written yet.
import ./syntax { Line, is_id, is_valid_id }
import ./trailer { has_no_repeats }

// `order` runs from the front of the trailer to its door.
pub type LoadingList { pub readonly revision: u64, pub readonly order: List<Text> }
  claim has_no_repeats(@order)
  claim every pallet in @order { is_valid_id(pallet) }

pub type Refusal =
  | no_heading
  | unfinished(revision: u64)
  | not_a_pallet(line_number: Int)
  | repeated(pallet: Text)
  | not_newer(in_force: u64)
  | zero_byte
  | same_end_as_refused(revision: u64)

pub Refusal is Shown {
  fn text(self) -> LogLine {
    match self {
      :no_heading => "it doesn't begin with LIST and a revision number"
      :unfinished(revision) => "it doesn't end with END {revision}, so it may be half saved"
      :not_a_pallet(line_number) => "line {line_number} isn't one pallet ID"
      :repeated(pallet) => "it has {pallet} twice"
      :not_newer(in_force) => "a change needs a revision number above {in_force}"
      :zero_byte => "it has a zero byte, so it may be half saved"
      :same_end_as_refused(revision) =>
        "it may be half saved over a refused list, and needs a revision number above {revision}"
    }
  }
}

// The number on a line such as "END 3".
pub spec fn number_after(keyword: Str, line: Line) -> u64? {
  if line.words.size == 2 and line.words[0] == keyword { line.words[1].to_u64() } else { none }
}

// The revision of a list that's whole and valid. It has that number at both ends, and each line in
// between is a different pallet.
pub spec fn valid_revision(lines: [Line]) -> u64? {
  last = lines.size - 1
  is_valid = last >= 1
    and number_after("LIST", lines[0]) == number_after("END", lines[last])
    and every place in 1..last {
      lines[place].words.size == 1
        and is_valid_id(lines[place].words[0])
        and every earlier in 1..place { lines[earlier].words != lines[place].words }
    }

  if is_valid { number_after("LIST", lines[0]) } else { none }
}

// Whether the lines are valid, and give exactly this list.
pub spec fn spell_out(lines: [Line], list: LoadingList) -> Bool {
  valid_revision(lines) == list.revision
    and lines.size == list.order.size + 2
    and every place, pallet in list.order { lines[place + 1].words == [pallet] }
}

pub spec fn ends_with_revision(lines: [Line], revision: u64) -> Bool {
  lines.last() is some(last) and number_after("END", last) == revision
}

// Whether a file is a whole, valid, newer list, whose end can't be left over from a refused one.
pub spec fn takes_over(in_force: LoadingList?, refused: [u8], contents: [u8]) -> Bool {
  valid_revision(syntax.lines(contents)) is some(revision)
    and (if in_force is some(current) { revision > current.revision })
    and not contents.has(0)
    and not (refused.get(contents.size - 1) == contents.last()
      and ends_with_revision(syntax.lines(refused.first_items(contents.size)), revision))
}

// Returns the list that takes over from the one in force, or none if it's that same list.
// `refused` is the last refused file for which `has_newer_end` held. It's empty if there's been
// none since the planners' file was last the list in force.
pub fn successor(in_force: LoadingList?, refused: [u8], contents: [u8]) -> LoadingList? {
  claim if succeeds and result is some(next) and in_force is some(last) {
    next.revision > last.revision
  }

  claim (succeeds and result is not none) == takes_over(in_force, refused, contents)

  // A save over the refused file that stops short of the file's end can't use that file's number,
  // wherever it stops, and even if it first cut off something that came after that END.
  claim every written in 0..contents.size {
    if contents.size <= refused.size and contents[written..] == refused[written..contents.size] {
      if succeeds and result is some(next) {
        not ends_with_revision(syntax.lines(refused[..contents.size]), next.revision)
      }
    }
  }

  // Unless the file is refused, the list that's then in force is the one that it gives.
  claim if succeeds {
    (result else in_force) is some(list) and spell_out(syntax.lines(contents), list)
  }

  saved = parse(contents)
  if in_force is some(current) {
    if saved == current { return none }
    if saved.revision <= current.revision { fail Refusal.not_newer(current.revision) }
  }

  // This comes first, so that the reason stays the same once this file is the refused one.
  if contents.has(0) { fail Refusal.zero_byte }

  // A save that dies before it reaches the end leaves the old last byte. It may have begun by
  // cutting the file to its new size.
  if refused.get(contents.size - 1) == contents.last()
      and end_revision(refused.first_items(contents.size)) == saved.revision {
    fail Refusal.same_end_as_refused(saved.revision)
  }

  saved
}

// Whether half a save over this file could pass for a list that's newer than the one in force.
pub fn has_newer_end(in_force: LoadingList?, contents: [u8]) -> Bool {
  claim result == any line in syntax.lines(contents) {
    number_after("END", line) is some(number)
      and (if in_force is some(list) { number > list.revision })
  }

  for line in syntax.lines(contents) {
    revision = revision_after("END", line) else continue
    current = in_force else return true
    if revision > current.revision { return true }
  }

  false
}

fn end_revision(contents: [u8]) -> u64? { revision_after("END", try syntax.lines(contents).last()) }

pub fn parse(contents: [u8]) -> LoadingList {
  claim succeeds == (valid_revision(syntax.lines(contents)) is not none)
  claim if succeeds { spell_out(syntax.lines(contents), result) }

  from_lines(syntax.lines(contents))
}

fn from_lines(lines: [Line]) -> LoadingList {
  // The revision is at both ends, and the order is every line in between.
  claim if succeeds {
    lines.size == result.order.size + 2
      and revision_after("LIST", lines[0]) == result.revision
      and revision_after("END", lines[lines.size - 1]) == result.revision
      and every place, pallet in result.order { lines[place + 1].words == [pallet] }
  }

  claim succeeds == (valid_revision(lines) is not none)

  heading = lines.first() else fail Refusal.no_heading
  revision = revision_after("LIST", heading) else fail Refusal.no_heading
  last = lines.size - 1
  if revision_after("END", lines[last]) != revision { fail Refusal.unfinished(revision) }

  var pallets = Set<Text>()
  for line in lines[1..last] {
    [pallet] = line.words else fail Refusal.not_a_pallet(line.number)
    if not is_id(pallet) { fail Refusal.not_a_pallet(line.number) }
    if not pallets.add(pallet) { fail Refusal.repeated(pallet) }
  }

  LoadingList { revision, order: pallets.keys() }
}

fn revision_after(keyword: Str, line: Line) -> u64? {
  claim result == number_after(keyword, line)

  [first, number] = line.words else return none
  if first == keyword { number.to_u64() } else { none }
}
