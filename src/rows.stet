// Splits CSV text into rows of cells, in the same way for the table and for the away file.
import csv
import unicode
import ./layout
import ./names { as_seen }

pub data Unreadable { message: Text }

// `label` is the first cell. `cells` has the rest, apart from any blank ones at the end.
pub data Row { line: Size, label: Text, cells: List<Text> }

pub fn Row.cell(self, column: Size) -> Text {
  if column < @cells.size { as_seen(@cells[column]) } else { "" }
}

pub fn Row.problem(self, what: Str) -> Unreadable { Unreadable { message: "line {@line}: {what}" } }

pub fn each_filled_row(text: Str, separator: csv.Separator, handle: fn(take Row) fails Unreadable) {
  // A name that's copied from the printout has its marks, which the printout will add again.
  unmarked = text.replace(layout.left_to_right_mark, "")
  strict = csv.repair(unmarked, separator, csv.Leniency { trim_around_quotes: true })
  var reader = csv.reader(strict, separator)
  while (reader.next() catch e { fail Unreadable { message: "{e}" } }) {
    cells: List<Text> = reader.row.map(cell => copy unicode.trim(cell))
    last = cells.find_last_where(cell => not as_seen(cell).is_empty()) else continue
    row = Row { line: reader.line, label: cells[0], cells: cells[1..last + 1] }
    if cells.any(cell => cell.chars.any(char => char.is_unsafe_to_print())) {
      fail row.problem("a cell has a line break or another control character")
    }

    handle(row)
  }
}
