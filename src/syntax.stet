// What the two text formats, state tables and listings, have in common.

// A mistake in a text file. Lines are counted from 1.
pub data Mistake { line: Int, message: Text }

pub const name_chars = ascii_set_where(c => c is 'a'..='z' | 'A'..='Z' | '0'..='9' | '_' | '.')

// Names are plain ASCII, so a module can't use one to forge or hide a line of the report.
pub fn is_name(word: [u8]) -> Bool {
  not word.is_empty() and not word[0].is_digit() and word.skip(0, name_chars) == word.size
}

test is_name {
  "pay"       => true
  "net.open2" => true
  ""          => false
  "2nd"       => false
  "a b"       => false
  "a\n"       => false
  "é"         => false
}

pub fn without_comment(line: Str) -> Str { line.cut('#').0.trim() }
