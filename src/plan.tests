fn moves_from(line: [Text], order: [Text]) -> Text {
  var trailer = Trailer.new()
  for pallet in line { expect trailer.load(pallet) }
  catch_up(trailer, order).map(move => "{move.action.name} {move.pallet}").join(", ")
}

expect moves_from([], []) == ""
expect moves_from(["A", "B"], ["A", "B"]) == ""
expect moves_from(["A"], ["A", "B", "C"]) == "fetch B, fetch C"
expect moves_from(["A", "B"], []) == "unload_to_leave_off B, unload_to_leave_off A"

// C is in the right place, but B can't get past it.
expect moves_from(["A", "B", "C"], ["A", "D", "C"])
  == "unload_to_reload C, unload_to_leave_off B, fetch D, reload C"

// There are only a few, so that the same one often comes up twice.
type Pallet = a | b | c | d | e

fn scan_move(edit trailer: Trailer, is_unloading: Bool, pallet: Text) -> Bool {
  if is_unloading { trailer.unload(pallet) } else { trailer.load(pallet) }
}

test "each move that's scanned leaves the rest of the plan as it was" (
  history: List<(Bool, Pallet)>,
  wanted: List<Pallet>,
) {
  var trailer = Trailer.new(), order = List<Text>()
  for (is_unloading, pallet) in history { _ = scan_move(edit trailer, is_unloading, pallet.name) }
  for pallet in wanted { order.push_unique(pallet.name) }

  moves = catch_up(trailer, order)
  for index, move in moves {
    expect scan_move(edit trailer, move.action.is_unloading, move.pallet)
    expect catch_up(trailer, order) == moves[index + 1..]
  }

  expect trailer.line == order
}
