// A slow, plain version of the rules in README.md and NOTES.md. It shares no code with the program.

pub data Model {
  revision: Int,
  order: List<Text>,
  line: List<Text>,
  set_aside: List<Text> = [],
  is_stopped: Bool = false,
  seal: Text? = none,
  has_left: Bool = false,
  list_note: Text? = none,
}

pub fn Model.load(edit self, pallet: Text) {
  if @line.last() == pallet { return }
  if @line.has(pallet) {
    @is_stopped = true
    return
  }

  @set_aside.retain(other => other != pallet)
  @line.push(pallet)
  @seal = none
}

pub fn Model.unload(edit self, pallet: Text) {
  if @line.has(pallet) { @seal = none }
  if @line.has(pallet) and @line.last() != pallet { @is_stopped = true }
  while @line.has(pallet) { @set_aside.push(@line.remove(@line.size - 1)) }
  if not @set_aside.has(pallet) { @is_stopped = true }
}

pub fn Model.take_stock(edit self, found: [Text]) {
  if has_repeat(found) {
    @is_stopped = true
    return
  }

  @set_aside = (@set_aside + @line).filter(pallet => not found.has(pallet))
  @line = found
  @is_stopped = false
  @seal = none
}

pub fn Model.put_seal_on(edit self, seal: Text) {
  if @seal is none { @seal = seal }
  if @seal != seal { @is_stopped = true }
}

pub fn Model.take_seal_off(edit self, seal: Text) {
  if @seal == seal { @seal = none }
  if @seal is not none { @is_stopped = true }
}

// The manifest says of list.txt just what the last instructions at the dock did.
pub fn Model.depart(edit self, seal: Text, instructions: Str) {
  if @seal == seal { @has_left = true } else { @is_stopped = true }
  @list_note = instructions.lines().first_where(line => line.starts_with("Note: list.txt"))
}

pub fn has_repeat(pallets: [Text]) -> Bool { Set.of(pallets).size < pallets.size }

pub fn Model.heading(self) -> Text {
  loaded = "Loaded, front first: {named(@line)}"
  sealed = @seal.map(seal => "Seal: {seal}\n") else ""
  "List: revision {@revision}\n{loaded}\nSet aside: {named(@set_aside.sorted())}\n{sealed}"
}

fn named(pallets: [Text]) -> Text {
  if pallets.is_empty() { "no pallets" } else { pallets.join(" ") }
}

// Unloads until what's left begins the order, and then loads the rest.
pub fn Model.orders(self, list_file: Str) -> Text {
  var bay = copy self, moves = List<Text>()
  while @order.first_items(bay.line.size) != bay.line {
    pallet = copy bay.line[bay.line.size - 1]
    fate = if @order.has(pallet) { "reload" } else { "stay behind" }
    moves.push("UNLOAD {pallet} and SET ASIDE to {fate}")
    bay.unload(pallet)
  }

  for pallet in @order[bay.line.size..] {
    is_here = bay.set_aside.has(pallet)
    moves.push(if is_here { "RELOAD {pallet}" } else { "FETCH {pallet} and load it" })
  }

  in_force = "LIST {@revision} {@order.join(" ")} END {@revision}"
  if moves.is_empty() and list_file.words().list() != in_force.words().list() {
    return "STOP: the trailer matches revision {@revision}, but list.txt is ignored. "
      + "Ask the planner before the truck leaves.\n"
  }

  if moves.is_empty() { return "DONE: the trailer matches the list.\n" }
  if @seal is some(seal) {
    return "STOP: seal {seal} is on, but the trailer doesn't match revision {@revision}. "
      + "Ask the planner, or break it and log UNSEAL {seal}.\n"
  }

  List.filled_by(moves.size, index => "{index + 1}. {moves[index]}\n").join("")
}

pub fn Model.gone(self) -> Text {
  if @is_stopped {
    return "GONE: the truck left, and its load wasn't confirmed.\n"
  }

  "GONE: the truck left {if @line == @order { "" } else { "without " }}matching revision {@revision}.\n"
}

pub fn Model.manifest(self) -> Text? {
  if not @has_left { return none }
  missing = named(@order.filter(pallet => not @line.has(pallet)))
  extra = named(@line.filter(pallet => not @order.has(pallet)))
  note = @list_note.map(line => "{line}\n") else ""
  "{@heading()}Listed but not loaded: {missing}\nLoaded but not listed: {extra}\n{note}\n{@gone()}"
}
