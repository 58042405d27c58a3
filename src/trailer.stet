// Where the pallets are, and how each scan changes that. No loading list comes into it, so a scan
// counts the same whichever instructions the driver was following.

pub spec fn has_no_repeats(pallets: [Text]) -> Bool {
  every later in 0..pallets.size {
    every earlier in 0..later { pallets[earlier] != pallets[later] }
  }
}

// `line` runs from the front of the trailer to its door. `aboard` has the same pallets, so that one
// is found quickly. `set_aside` has those that were taken out, and haven't gone back in.
pub type Trailer {
  pub readonly line: List<Text>,
  aboard: Set<Text>,
  pub readonly set_aside: Set<Text>,
}
  claim has_no_repeats(@line)
  claim every pallet: Text { @aboard.has(pallet) == @line.has(pallet) }
  claim every pallet: Text { not (@aboard.has(pallet) and @set_aside.has(pallet)) }

pub fn Trailer.new() -> Trailer {
  claim result.line.is_empty() and result.set_aside.is_empty()

  Trailer { line: [], aboard: Set(), set_aside: Set() }
}

// Whether the pallet has come from the warehouse, and so is in the trailer or beside it.
pub fn Trailer.was_fetched(self, pallet: Text) -> Bool {
  claim result == (@line.has(pallet) or @set_aside.has(pallet))

  @aboard.has(pallet) or @set_aside.has(pallet)
}

// Whether the pallet is inside, but not at the door.
pub fn Trailer.is_further_in(self, pallet: Text) -> Bool {
  claim result == (@line.has(pallet) and @line.last() != pallet)

  @aboard.has(pallet) and @line.last() != pallet
}

// Puts a pallet in at the door, unless it's there already because it was scanned twice. Returns
// false for one that's further in, since that doesn't say where the pallets behind it went.
pub fn Trailer.load(edit self, pallet: Text) -> Bool {
  claim @line == if (old @line).has(pallet) { old @line } else { old @line + [pallet] }
  claim result == (@line.last() == pallet)
  claim every other: Text {
    @set_aside.has(other) == (other != pallet and (old @set_aside).has(other))
  }

  if @aboard.has(pallet) { return @line.last() == pallet }
  @line.push(pallet)
  @aboard.add(pallet)
  @set_aside.swap_remove(pallet)
  true
}

// Sets a pallet aside, with any that were behind it. That those are out is only a guess, since the
// wrong label may have been scanned, so the caller raises a doubt if `is_further_in` held. Returns
// false for a pallet that was never loaded.
pub fn Trailer.unload(edit self, pallet: Text) -> Bool {
  claim result == (old self).was_fetched(pallet)
  claim @line == (old @line)[..(old @line).find(pallet) else (old @line).size]

  // No pallet is lost or made up.
  claim every other: Text { @was_fetched(other) == (old self).was_fetched(other) }

  while @aboard.has(pallet) {
    invariant @line == (old @line)[..@line.size]

    @unload_at_door()
  }

  @set_aside.has(pallet)
}

// Takes the word of someone who has looked inside. Pallets that they didn't find are set aside.
pub fn Trailer.correct_to(edit self, found: [Text]) {
  proved require has_no_repeats(found)
  claim @line == found
  claim every pallet: Text {
    @set_aside.has(pallet) == ((old self).was_fetched(pallet) and not found.has(pallet))
  }

  while not @line.is_empty() {
    invariant every other: Text { @was_fetched(other) == (old self).was_fetched(other) }

    @unload_at_door()
  }

  for place, pallet in found {
    invariant @line == found[..place]

    _ = @load(pallet)
  }
}

fn Trailer.unload_at_door(edit self) {
  require not @line.is_empty()

  pallet = @line.remove(@line.size - 1)
  @aboard.swap_remove(pallet)
  @set_aside.add(pallet)
}
