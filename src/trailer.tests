fn loaded(pallets: [Text]) -> Trailer {
  var trailer = Trailer.new()
  for pallet in pallets { expect trailer.load(pallet) }
  trailer
}

test "a pallet is set aside until it's loaded again" {
  var trailer = loaded(["A", "B"])
  expect trailer.unload("B")
  expect trailer.line == ["A"] and trailer.set_aside.keys() == ["B"]
  expect trailer.load("C") and trailer.load("B")
  expect trailer.line == ["A", "C", "B"] and trailer.set_aside.is_empty()
}

test "a double scan counts once" {
  var trailer = loaded(["A", "A", "B", "B"])
  expect trailer.line == ["A", "B"]
  expect trailer.unload("B") and trailer.unload("B")
  expect trailer.line == ["A"]
}

test "unloading a pallet from further in also sets aside those behind it" {
  var trailer = loaded(["A", "B", "C", "D"])
  expect trailer.unload("B")
  expect trailer.line == ["A"] and trailer.set_aside.keys().sorted() == ["B", "C", "D"]
}

test "a scan that can't be true is refused, and changes nothing" {
  var trailer = loaded(["A", "B"])
  expect not trailer.load("A")
  expect not trailer.unload("Z")
  expect trailer == loaded(["A", "B"])
}

test "a stocktake sets aside the pallets that it leaves out, and only those" {
  var trailer = loaded(["A", "B", "C", "D", "E"])
  expect trailer.unload("D")
  trailer.correct_to(["D", "Z", "A"])
  expect trailer.line == ["D", "Z", "A"] and trailer.set_aside.keys().sorted() == ["B", "C", "E"]
}
