// Lines up the printout's columns, and keeps right-to-left names in theirs.
import unicode { Align }

pub const left_to_right_mark = "\u{200e}"

// Without the marks, neighboring right-to-left names are displayed as one run, in reverse order.
pub fn isolated(name: Str) -> Text {
  if name.chars.any(is_right_to_left_letter) {
    "{left_to_right_mark}{name}{left_to_right_mark}"
  } else {
    name
  }
}

// These are the blocks that Unicode keeps for right-to-left scripts.
fn is_right_to_left_letter(char: Char) -> Bool {
  char is '\u{590}'..='\u{8ff}' | '\u{fb1d}'..='\u{fdff}' | '\u{fe70}'..='\u{feff}'
      | '\u{10800}'..='\u{10fff}' | '\u{1e800}'..='\u{1efff}'
    and unicode.is_letter(char)
}

// This is like `unicode.format_table`, which can't be used because it drops the marks. Columns past
// the end of `alignments` are aligned left.
pub fn columns(rows: [List<Text>], alignments: [Align]) -> Text {
  var widths = List<Int>(), text = ""
  for row in rows {
    widths.grow_to(row.size, 0)
    for at, cell in row { widths[at] = max(widths[at], unicode.display_width(cell)) }
  }

  for row in rows {
    for at, cell in row {
      if at > 0 { text += "  " }
      if alignments.get(at) is some(:right) {
        text += unicode.pad_start(cell, widths[at])
      } else if at < row.size - 1 {
        text += unicode.pad_end(cell, widths[at])
      } else {
        text += cell
      }
    }

    text += "\n"
  }

  text
}
