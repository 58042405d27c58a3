expect parse("LIST 3\nA\nB\nEND 3\n") == LoadingList { revision: 3, order: ["A", "B"] }
expect parse("LIST 3\nEND 3").order.is_empty()

test "a list may come from a Windows editor, and have comments" {
  expect parse("\u{feff}# Leeds\r\nLIST 1\r\n\r\n  A \r\n# chilled\r\nB\r\nEND 1\r\n").order
    == ["A", "B"]
  latin_1: List<u8> = [0xe9]
  expect parse(concat(["# caf", latin_1, "\nLIST 1\nA\nEND 1"])).order == ["A"]
}

test "each kind of mistake is refused" {
  expect parse(
    each("", "A\nEND 1", "LIST -1\nEND -1", "LIST 99999999999999999999")
  ) fails :no_heading
  expect parse(
    each("LIST 2", "LIST 2\nA\n", "LIST 2\nA\nEND 1", "LIST 2\nEND 2\nA")
  ) fails :unfinished(2)
}

test "a line between the ends has to be one pallet that isn't listed yet" {
  line = each("B C", "END 1", "B\u{0}", "B\u{a0}", "\u{1b}[2J")
  expect parse("LIST 1\n\nA\n{line}\nEND 1") fails :not_a_pallet(4)
  expect parse("LIST 1\nA\nB\nA\nEND 1") fails :repeated("A")
}

test "only a higher revision takes over" {
  in_force = parse("LIST 9\nA\nEND 9")
  expect successor(none, "LIST 9\nA\nEND 9") == in_force
  expect successor(in_force, "LIST 9\n# checked\nA\nEND 9") is none
  expect successor(in_force, "LIST 10\nB\nEND 10") == LoadingList { revision: 10, order: ["B"] }
  expect successor(in_force, "LIST 9\nB\nEND 9") fails :not_newer(9)
  expect successor(in_force, "LIST 8\nB\nEND 8") fails :not_newer(9)
}

// Pieces of these can pass for each other, or for the list's ends.
table Pallet | id: Str {
  short      | "P1"
  other      | "P2"
  long       | "P12"
  keyword    | "END"
  letter     | "E"
  number     | "1"
}

fn list_text(revision: Int, pallets: [Pallet]) -> Text {
  lines = Set.of(pallets.map(pallet => "{pallet.id}\n")).keys()
  "LIST {revision}\n{lines.join("")}END {revision}\n"
}

test "a save that stops at any byte gives the whole new list or none of it" (
  old_pallets: List<Pallet>,
  new_pallets: List<Pallet>,
) {
  for (old_revision, new_revision) in [(1, 2), (1, 12), (9, 10), (19, 20)] {
    before = list_text(old_revision, old_pallets).into_bytes()
    after = list_text(new_revision, new_pallets).into_bytes()
    in_force = parse(before)
    whole = parse(after)
    expect successor(in_force, after) == whole

    for size in 0..=after.size {
      // The rest of the file was emptied, is still the old list, or was only reserved.
      rests = [
        List<u8>(),
        copy before[min(size, before.size)..],
        List.filled(after.size - size, u8(0)),
      ]
      for rest in rests {
        taken = successor(in_force, after[..size] + rest) catch _ { none }
        expect taken is none or taken == whole
      }
    }
  }
}
