// Decides when two names, of people or of shifts, are the same.
import unicode

// Drops the invisible characters that pasted text can carry, and leaves one space between words.
// A name is still printed as it was typed, since some scripts need them to shape its letters.
pub fn as_seen(cell: Str) -> Text {
  var visible = ""
  for char in cell.chars {
    if not unicode.is_default_ignorable(char) { visible.push_char(char) }
  }

  unicode.words(visible).join(" ")
}

// One person in two rows could be put on twice in a week, so names with the same key are the same.
pub fn key_of(name: Str) -> Text {
  // The marks are made plain last, since folding the case can produce one: ŉ becomes ʼn.
  folded = unicode.name_key(as_seen(name))
  var key = ""
  for char in folded.chars { key.push_char(plain_mark(char)) }
  key
}

// Phones and word processors put these in place of the apostrophe or the hyphen that was typed.
fn plain_mark(char: Char) -> Char {
  match char {
    '\u{2018}' | '\u{2019}' | '\u{2bc}' => '\''
    '\u{2010}'..='\u{2014}' => '-'
    else => char
  }
}

expect key_of("\u{149} Sondag") == key_of("'n Sondag")
