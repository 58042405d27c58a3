// Works out the moves that take a trailer from what's in it to a loading order.
import ./trailer { Trailer }

pub table Action      | is_unloading: Bool {
  unload_to_reload    | true
  unload_to_leave_off | true
  reload              | false
  fetch               | false
}

pub data Move { action: Action, pallet: Text }

// The line of pallets after a driver has made the moves, or none if one of them would unload a
// pallet that isn't at the door.
pub spec fn line_after(line: [Text], moves: [Move]) -> [Text]? {
  move = moves.last() else return line
  before = try line_after(line, moves[..moves.size - 1])
  if not move.action.is_unloading { return before + [move.pallet] }
  if before.last() == move.pallet { before[..before.size - 1] } else { none }
}

// Counts the pallets from the front of the trailer to the first one that's out of place.
pub fn count_correct(line: [Text], order: [Text]) -> Size {
  claim result <= line.size and result <= order.size
  claim every place in 0..result { line[place] == order[place] }
  claim result == line.size or result == order.size or line[result] != order[result]

  var count: Size = 0
  while count < line.size and count < order.size and line[count] == order[count] { count += 1 }
  count
}

pub fn catch_up(trailer: Trailer, order: [Text]) -> List<Move> {
  // The moves can be made through the one door, and leave exactly that order.
  claim line_after(trailer.line, result) == order

  // No pallet is unloaded if it and all those in front of it are right.
  claim every place in 0..min(trailer.line.size, order.size) {
    if trailer.line[..place + 1] == order[..place + 1] {
      every move in result {
        not (move.action.is_unloading and move.pallet == order[place])
      }
    }
  }

  // Nobody is sent to the warehouse for a pallet that's here, or leaves a listed one behind.
  claim every move in result {
    match move.action {
      :unload_to_reload => order.has(move.pallet)
      :unload_to_leave_off => not order.has(move.pallet)
      :reload => trailer.was_fetched(move.pallet)
      :fetch => not trailer.was_fetched(move.pallet)
    }
  }

  // The first move takes out the pallet at the door, unless all those inside are right.
  claim if result.first() is some(move) {
    if count_correct(trailer.line, order) < trailer.line.size {
      move.action.is_unloading and trailer.line.last() == move.pallet
    } else {
      not move.action.is_unloading and order.get(trailer.line.size) == move.pallet
    }
  }

  // Each pallet past the correct ones is unloaded once, or loaded once, or both.
  claim result.size == trailer.line.size + order.size - 2 * count_correct(trailer.line, order)

  correct = count_correct(trailer.line, order)
  listed = Set.of(order)
  var moves = List<Move>()
  for place in reverse correct..trailer.line.size {
    invariant line_after(trailer.line, moves) == trailer.line[..place]

    pallet = trailer.line[place]
    action: Action = if listed.has(pallet) { :unload_to_reload } else { :unload_to_leave_off }
    moves.push(Move { action, pallet })
  }

  for place in correct..order.size {
    invariant line_after(trailer.line, moves) == order[..place]

    pallet = order[place]
    moves.push(Move { action: if trailer.was_fetched(pallet) { :reload } else { :fetch }, pallet })
  }

  moves
}

pub proof fn no_plan_is_shorter(trailer: Trailer, order: [Text], other: [Move]) {
  require line_after(trailer.line, other) == order
  claim catch_up(trailer, order).size <= other.size

  each_unloading_frees_one_place(trailer.line, other)
}

// The places that are further from the door than the number of unloadings keep their pallets.
proof fn each_unloading_frees_one_place(line: [Text], moves: [Move]) {
  spec unloadings = moves.count(move => move.action.is_unloading)
  claim if line_after(line, moves) is some(after) {
    after.size == line.size + moves.size - 2 * unloadings
      and every place in 0..line.size - unloadings { after[place] == line[place] }
  }

  if not moves.is_empty() {
    each_unloading_frees_one_place(line, moves[..moves.size - 1])
  }
}
