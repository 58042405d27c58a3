test "a line keeps its number and its words, however it's spaced and ended" {
  mark = each("", "\u{feff}")
  ending = each("\n", "\r\n")
  skipped = each("", " \t", "\u{a0}", "#", "# LOAD B", "\t#B")
  gap = each(" ", "\t", "  ")
  expect lines("{mark}LOAD{gap}A{gap}{ending}{skipped}{ending}{gap}A#1 # B")
    == [Line { number: 1, words: ["LOAD", "A"] }, Line { number: 3, words: ["A#1", "#", "B"] }]
}

// The log is read again as it grows, and what it used to say mustn't change.
test "no bytes that come before a line can hide it, or be changed by it" (start: List<u8>) {
  before = start + "\n".bytes
  added = Line { number: before.count(byte => byte == '\n') + 1, words: ["LOAD", "A"] }
  expect lines(before + "LOAD A\n".bytes) == lines(before) + [added]
}

test "a byte that isn't UTF-8 spoils its word, and isn't dropped from it" {
  byte: List<u8> = [each(0x80, 0xc3, 0xe9, 0xff)]
  expect lines(concat(["A", byte, "\nB"])).map(line => is_id(line.words[0])) == [false, true]
}
