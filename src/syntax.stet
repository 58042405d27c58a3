// What the loading list and the scan log have in common: lines of words, comments and pallet IDs.

pub data Line { number: Int, words: List<Text> }

// Leaves out blank lines and comments. A comment may be in any encoding.
pub fn lines(contents: [u8]) -> List<Line> {
  text = contents.utf8_lossy()
  var found = List<Line>()
  for index, line in text.trim_prefix("\u{feff}").lines() {
    if line.is_blank() or line.trim().starts_with("#") { continue }
    found.push(Line { number: index + 1, words: line.words().map(word => copy word) })
  }

  found
}

// An ID is visible ASCII, so that two which look the same are the same.
pub fn is_pallet_id(word: Str) -> Bool {
  claim result == (word.bytes.first() != '#' and every byte in word.bytes { 0x20 < byte < 0x7f })

  not word.starts_with("#") and word.bytes.all(byte => byte is '!'..='~')
}
