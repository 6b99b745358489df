// Reads time away. A row has a name, a first day, a last day and a stand-in.
import time { Date }
import ./away { Absence }
import ./names { as_seen, key_of }
import ./rows { Row, each_filled_row }
import ./sheet { Sheet }

// The table gives it the people and the separator.
pub fn parse(text: Str, table: Sheet) -> List<Absence> {
  var positions = Map<Text, Size>(), absences = List<Absence>()
  for at, person in table.agreed.people { positions[key_of(person.name)] = at }
  each_filled_row(text, table.separator, row => absences.push(parse_absence(row, positions)))
  absences
}

fn parse_absence(row: Row, positions: Map<Text, Size>) -> Absence {
  key = key_of(row.label)
  if key.is_empty() { fail row.problem("a name is missing") }
  person = positions.get(key) else fail row.problem("\"{row.label}\" isn't a person in the table")

  first_day =
    parse_day(row, 0, "first day") else fail row.problem("{row.label}'s first day is missing")
  last_day = parse_day(row, 1, "last day") else first_day
  if last_day < first_day {
    fail row.problem("{row.label}'s last day, \"{last_day}\", is before the first, {first_day}")
  }

  stand_in = parse_stand_in(row, person, positions)
  if row.cells.size > 3 {
    extra = row.cells[3..].map(as_seen).first_where(cell => not cell.is_empty())
      else panic("a row ends with a filled cell")
    fail row.problem("there's a cell after {row.label}'s stand-in, \"{extra}\"")
  }

  Absence { person, first_day, last_day, stand_in }
}

// Returns none if the cell is blank.
fn parse_stand_in(row: Row, person: Size, positions: Map<Text, Size>) -> Size? {
  name = row.cell(2)
  if name.is_empty() { return none }
  who = "{row.label}'s stand-in, \"{name}\","
  stand_in = positions.get(key_of(name)) else fail row.problem("{who} isn't a person in the table")
  if stand_in == person { fail row.problem("{who} is the person who's away") }
  stand_in
}

// Returns none if the cell is blank.
fn parse_day(row: Row, column: Size, which: Str) -> Date? {
  cell = row.cell(column)
  if cell.is_empty() { return none }
  Date.parse(cell)
    else fail row.problem("{row.label}'s {which}, \"{cell}\", isn't a date such as 2027-01-04")
}
