expect parse("LIST 3\nA\nB\nEND 3\n") == LoadingList { revision: 3, order: ["A", "B"] }
expect parse("LIST 3\nEND 3").order.is_empty()

test "a list may come from a Windows editor, and have comments" {
  expect parse("\u{feff}# Leeds\r\nLIST 1\r\n\r\n  A \r\n# chilled\r\nB\r\nEND 1\r\n").order
    == ["A", "B"]
  latin_1: List<u8> = [0xe9]
  expect parse(concat(["# caf", latin_1, "\nLIST 1\nA\nEND 1"])).order == ["A"]
}

test "each kind of mistake is refused" {
  expect parse(
    each("", "A\nEND 1", "LIST -1\nEND -1", "LIST 99999999999999999999")
  ) fails :no_heading
  expect parse(
    each("LIST 2", "LIST 2\nA\n", "LIST 2\nA\nEND 1", "LIST 2\nEND 2\nA")
  ) fails :unfinished(2)
}

test "a line between the ends has to be one pallet that isn't listed yet" {
  line = each("B C", "END 1", "B\u{0}", "B\u{a0}", "\u{1b}[2J")
  expect parse("LIST 1\n\nA\n{line}\nEND 1") fails :not_a_pallet(4)
  expect parse("LIST 1\nA\nB\nA\nEND 1") fails :repeated("A")
}

test "only a higher revision takes over" {
  in_force = parse("LIST 9\nA\nEND 9")
  expect successor(none, [], "LIST 9\nA\nEND 9") == in_force
  expect successor(in_force, [], "LIST 9\n# checked\nA\nEND 9") is none
  expect successor(in_force, [], "LIST 10\nB\nEND 10") == LoadingList { revision: 10, order: ["B"] }
  expect successor(in_force, [], "LIST 9\nB\nEND 9") fails :not_newer(9)
  expect successor(in_force, [], "LIST 8\nB\nEND 8") fails :not_newer(9)
}

test "a zero byte is only the reason for refusing a valid, newer list" {
  in_force = parse("LIST 1\nA\nEND 1")
  expect successor(each(none, in_force), [], "#\u{0}\nLIST 2\nA\nEND 2") fails :zero_byte
  expect successor(in_force, [], "LIST 1\nA\n#\u{0}\nEND 1") is none
  expect successor(in_force, [], "LIST 1\nB\n#\u{0}\nEND 1") fails :not_newer(1)
  expect successor(in_force, [], "LIST 2\nA\u{0}\nEND 2") fails :not_a_pallet(2)
  expect successor(in_force, [], "LIST 2\nA\nEND 2\n\u{0}") fails :unfinished(2)
}

test "a list is refused only if a refused one had the same END where it ends" {
  in_force = each(none, parse("LIST 1\nA\nEND 1"))
  refused = "LIST 2\nA\nA\nEND 2"
  expect has_newer_end(in_force, refused)
  expect successor(in_force, refused, "LIST 2\nA\nB\nEND 2") fails :same_end_as_refused(2)
  expect successor(in_force, refused, "LIST 3\nA\nB\nEND 3")?.revision == 3
  expect successor(in_force, refused, "LIST 2\nA\nEND 2")?.revision == 2
  expect successor(in_force, refused, "LIST 2\nA\nBB\nEND 2")?.revision == 2
  expect successor(in_force, "LIST 2\nA B\nEND 2\n", "LIST 2\nAB\nEND 2\n")?.revision == 2
}

// Pieces of these can pass for each other, or for the list's ends.
table Pallet | id: Str {
  short      | "P1"
  other      | "P2"
  long       | "P12"
  keyword    | "END"
  letter     | "E"
  number     | "1"
}

fn list_text(revision: Int, pallets: [Pallet]) -> Text {
  lines = Set.of(pallets.map(pallet => "{pallet.id}\n")).keys()
  "LIST {revision}\n{lines.join("")}END {revision}\n"
}

test "a save that stops at any byte gives the whole new list or none of it" (
  old_pallets: List<Pallet>,
  new_pallets: List<Pallet>,
) {
  for (old_revision, new_revision) in [(1, 2), (1, 12), (9, 10), (19, 20)] {
    before = list_text(old_revision, old_pallets).into_bytes()
    after = list_text(new_revision, new_pallets).into_bytes()
    in_force = parse(before)
    whole = parse(after)
    expect successor(in_force, [], after) == whole

    for size in 0..=after.size {
      // The rest of the file was emptied, is still the old list, or was only reserved.
      rests = [
        List<u8>(),
        copy before[min(size, before.size)..],
        List.filled(after.size - size, u8(0)),
      ]
      for rest in rests {
        taken = successor(in_force, [], after[..size] + rest) catch _ { none }
        expect taken is none or taken == whole
      }
    }
  }
}

// What a truck keeps, as it looks at each save in turn.
data Seen { in_force: LoadingList, refused: List<u8> = [] }

fn Seen.after(self, contents: [u8]) -> Seen {
  next = successor(@in_force, @refused, contents) catch _ {
    return if has_newer_end(@in_force, contents) {
      Seen { ..self, refused: contents }
    } else {
      self
    }
  }

  Seen { ..self, in_force: next else @in_force }
}

fn written_over(file: [u8], start: [u8]) -> List<u8> { start + file[min(start.size, file.size)..] }

// One has a pallet twice, and pieces of others can pass for a list's end.
const bodies: List<Text> = ["", "A\nB\n", "A\nA\n", "E\nB\n", "END\n", "B\nA\n2\n"]

test "half a save over a refused or half-saved list never comes into force" {
  set_time_limit(120s)

  // The number is used again, or is new. "END 20" over "END 19" passes through "END 29".
  revisions = each((1, 2, 2), (1, 2, 3), (9, 10, 10), (19, 20, 29), (1, 20, 2))
  original = "LIST {revisions.0}\nA\nC\nEND {revisions.0}\n".into_bytes()
  first = "LIST {revisions.1}\n{bodies[each(0..bodies.size)]}END {revisions.1}\n".into_bytes()
  start = Seen { in_force: parse(original) }
  whole_first: LoadingList? = parse(first) catch _ { none }

  for first_size in 0..=first.size {
    for file in [copy first[..first_size], written_over(original, first[..first_size])] {
      seen = start.after(file)
      expect seen.in_force == start.in_force or seen.in_force == whole_first

      for body in bodies {
        second = "LIST {revisions.2}\n{body}END {revisions.2}\n".into_bytes()
        whole_second: LoadingList? = parse(second) catch _ { none }
        for second_size in 0..=second.size {
          in_force = seen.after(written_over(file, second[..second_size])).in_force
          expect in_force == seen.in_force or in_force == whole_second
        }
      }
    }
  }
}

test "half a save that first sets the size of a refused list never comes into force" {
  start = Seen { in_force: parse("LIST 1\nA\nC\nEND 1\n") }
  ending = each("", "\n", "\r\n", "\n\n", "0\n", "\n# x\n", "\nC\n", "\nEND 1\n")
  file = "LIST 0\n{bodies[each(0..bodies.size)]}END 2{ending}".into_bytes()
  seen = start.after(file)

  for body in bodies {
    second = "LIST 2\n{body}END 2\n".into_bytes()
    whole_second: LoadingList? = parse(second) catch _ { none }
    resized = written_over(List.filled(second.size, u8(0)), file.first_items(second.size))
    for size in 0..=second.size {
      in_force = seen.after(written_over(resized, second[..size])).in_force
      expect in_force == start.in_force or in_force == whole_second
    }
  }
}

// What a planner may leave around a list's lines.
table Filler      | text: Str {
  nothing         | ""
  space           | " "
  newline         | "\n"
  windows_newline | "\r\n"
  comment         | "\n# Pat"
  ended_comment   | "\n# Pat\n"
}

type Body = List<(Pallet, Filler)> where it.size <= 5

fn padded_list(first: Int, body: Body, last: Int, ending: Filler) -> List<u8> {
  lines = body.map(((pallet, filler)) => "{pallet.id}{filler.text}\n").join("")
  "LIST {first}\n{lines}END {last}{ending.text}".into_bytes()
}

test "half a save never comes into force, whatever the old file's end and new size" (
  old_body: Body,
  new_body: Body,
  new_ending: Filler,
) {
  start = Seen { in_force: parse("LIST 1\nA\nEND 1\n") }
  saving = padded_list(3, new_body, 3, new_ending)
  whole: LoadingList? = parse(saving) catch _ { none }

  for ending in Filler.all {
    file = padded_list(2, old_body, 3, ending)
    seen = start.after(file)
    for size in [0, file.size, saving.size, max(file.size, saving.size) + 1] {
      resized = written_over(List.filled(size, u8(0)), file.first_items(size))
      for written in 0..=saving.size {
        in_force = seen.after(written_over(resized, saving[..written])).in_force
        expect in_force == start.in_force or in_force == whole
      }
    }
  }
}
