// What the loading list and the scan log have in common: lines of words, comments and IDs.

pub data Line { number: Int, words: List<Text> }

// Leaves out blank lines and comments, except a comment in the log that may have swallowed a scan.
// A comment may be in any encoding.
pub fn lines(contents: [u8], is_log: Bool = false) -> List<Line> {
  // Every other line is there, once and in order, with its number and all of its words.
  spec all = contents.utf8_lossy().trim_prefix("\u{feff}").lines()
  claim result.map(line => line.number - 1)
    == range_list(0, all.size).filter(index => is_significant(all[index], is_log))
  claim every line in result {
    1 <= line.number <= all.size and line.words == all[line.number - 1].word_list()
  }

  text = contents.utf8_lossy()
  var found = List<Line>()
  for index, line in text.trim_prefix("\u{feff}").lines() {
    if line.is_blank() { continue }
    if line.trim().starts_with("#") and not (is_log and hides_a_scan(words_of(line))) { continue }
    found.push(Line { number: index + 1, words: words_of(line) })
  }

  found
}

fn words_of(line: Str) -> List<Text> {
  claim result == line.word_list()

  line.words().map(word => copy word)
}

pub spec fn is_significant(line: Str, is_log: Bool) -> Bool {
  not line.is_blank() and (line.trim().first() != '#' or (is_log and hides_a_scan(words_of(line))))
}

// If a TRAILER line or a comment isn't ended, the next scan runs on from it, as in
// "TRAILER A BLOAD C" or "# shift changeLOAD B".
pub fn hides_a_scan(words: [Text]) -> Bool {
  words.any(word => word.ends_with("TRAILER"))
    or (words.size >= 2 and ends_like_a_keyword(words[words.size - 2]))
}

// These take one ID. UNLOAD and UNSEAL end in two of them.
fn ends_like_a_keyword(word: Str) -> Bool {
  word.ends_with("LOAD") or word.ends_with("SEAL") or word.ends_with("DEPART")
}

// A pallet's or a seal's ID is visible ASCII, so that two which look the same are the same.
pub fn is_id(word: Str) -> Bool {
  claim result == is_valid_id(word)

  not word.starts_with("#") and word.bytes.all(byte => byte is '!'..='~')
}

pub spec fn is_valid_id(word: [u8]) -> Bool {
  word.first() != '#' and every byte in word { 0x20 < byte < 0x7f }
}
