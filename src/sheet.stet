// Reads an agreement from a CSV table, with a column for each shift and a row for each person.
// Time away is read from a second table, in the same way.
import csv
import time { Date }
import unicode
import ./agreement { Agreement, Person, Share, Shift }
import ./away { Absence }
import ./layout
import ./limits { Weeks, max_countable_weeks }

pub data Unreadable { message: Text }

// `label` is the first cell. `cells` has the rest, apart from any blank ones at the end.
data Row { line: Size, label: Text, cells: List<Text> }

fn Row.cell(self, column: Size) -> Text {
  if column < @cells.size { as_seen(@cells[column]) } else { "" }
}

fn Row.problem(self, what: Str) -> Unreadable { Unreadable { message: "line {@line}: {what}" } }

pub fn parse(text: Str) -> Agreement {
  var rows = List<Row>()
  each_filled_row(text, separator_of(text), row => rows.push(row))
  header = rows.first() else fail Unreadable { message: "the table is empty" }
  var shifts = parse_header(header), people = List<Person>(), labels = Set<Text>()
  for row in rows[1..] {
    key = add_name(edit labels, row.label, row)
    if why_not_a_person(key) is some(why) { fail row.problem("\"{row.label}\" {why}") }
    if row.cells.size > shifts.size { fail row.problem("there are more cells than shifts") }
    match key {
      "needs" => for column, edit shift in shifts {
        shift.need = parse_need(row, column, shift.name)
      }
      "hard" => for column, edit shift in shifts {
        shift.is_hard = parse_hard(row, column, shift.name)
      }
      else => people.push(parse_person(row, shifts))
    }
  }

  if not labels.has("needs") {
    fail Unreadable { message: "there's no \"needs\" row, to say how many people each shift needs" }
  }

  Agreement { shifts, people }
}

// A tab comes last, since beside one of the others it only lines up the columns.
const separators: List<csv.Separator> = [',', ';', '|', '\t']

// Names and padding can hold any of the separators, so it's the one between "needs" and a number.
// A table with no such row will be refused, and the one that finds the most numbers says why best.
fn separator_of(text: Str) -> csv.Separator {
  separators.max_by(separator => {
    labels = text.lines().filter_map(line => label_before_number(line, separator))
    (labels.any(label => key_of(label) == "needs"), labels.size)
  }) else panic("there are separators to choose from")
}

// Returns the line's first cell, if its second is a number or a fraction.
fn label_before_number(line: Str, separator: csv.Separator) -> Text? {
  [label, second, ..] = line.replace("\"", "").split(separator).map(as_seen) else return none
  _ = try second.cut('/').0.trim().parse_digits(10)
  label
}

fn each_filled_row(text: Str, separator: csv.Separator, handle: fn(take Row) fails Unreadable) {
  // A name that's copied from the printout has its marks, which the printout will add again.
  unmarked = text.replace(layout.left_to_right_mark, "")
  strict = csv.repair(unmarked, separator, csv.Leniency { trim_around_quotes: true })
  var reader = csv.reader(strict, separator)
  while (reader.next() catch e { fail Unreadable { message: "{e}" } }) {
    cells: List<Text> = reader.row.map(cell => copy unicode.trim(cell))
    last = cells.find_last_where(cell => not as_seen(cell).is_empty()) else continue
    row = Row { line: reader.line, label: cells[0], cells: cells[1..last + 1] }
    if cells.any(cell => cell.chars.any(char => char.is_unsafe_to_print())) {
      fail row.problem("a cell has a line break or another control character")
    }

    handle(row)
  }
}

fn parse_header(header: Row) -> List<Shift> {
  if header.cells.is_empty() {
    fail header.problem("the first row has to name the shifts, as in: name, Friday night, Sunday")
  }

  var names = Set<Text>()
  for name in header.cells {
    key = add_name(edit names, name, header)
    if why_not_a_shift(key) is some(why) { fail header.problem("\"{name}\" {why}") }
  }

  header.cells.map(name => Shift { name, need: 0, is_hard: false })
}

// Drops the invisible characters that pasted text can carry, and leaves one space between words.
// A name is still printed as it was typed, since some scripts need them to shape its letters.
fn as_seen(cell: Str) -> Text {
  var visible = ""
  for char in cell.chars {
    if not unicode.is_default_ignorable(char) { visible.push_char(char) }
  }

  unicode.words(visible).join(" ")
}

// One person in two rows could be put on twice in a week, so names with the same key are the same.
fn key_of(name: Str) -> Text {
  // The marks are made plain last, since folding the case can produce one: ŉ becomes ʼn.
  folded = unicode.name_key(as_seen(name))
  var key = ""
  for char in folded.chars { key.push_char(plain_mark(char)) }
  key
}

// Phones and word processors put these in place of the apostrophe or the hyphen that was typed.
fn plain_mark(char: Char) -> Char {
  match char {
    '\u{2018}' | '\u{2019}' | '\u{2bc}' => '\''
    '\u{2010}'..='\u{2014}' => '-'
    else => char
  }
}

// Returns the name's key.
fn add_name(edit taken: Set<Text>, name: Str, row: Row) -> Text {
  key = key_of(name)
  if key.is_empty() { fail row.problem("a name is missing") }
  if not taken.add(key) { fail row.problem("{name} is listed twice") }
  key
}

// These two keep a name from passing for one of the printout's own marks.
fn why_not_a_shift(key: Str) -> Text? {
  if key.ends_with("*") { return `can't end in *: the "hard" row marks hard shifts` }
  if key is "(hard shifts)" | "(all shifts)" {
    return "would look like one of the printout's totals"
  }

  none
}

fn why_not_a_person(key: Str) -> Text? {
  if key == "-" { return "would look like a shift with nobody on it" }
  if key.words().has("+") {
    return "would look like two people, since the rota joins names with +"
  }

  none
}

fn parse_need(row: Row, column: Size, shift: Str) -> Size {
  cell = row.cell(column)
  if cell.parse_digits(10) is some(number) and Size.of(number) is some(need) { return need }
  fail row.problem("{shift} needs \"{cell}\", which isn't a number of people")
}

fn parse_hard(row: Row, column: Size, shift: Str) -> Bool {
  match row.cell(column).lower_ascii() {
    "yes" => true
    "no" | "" => false
    else =>
      fail row.problem("say whether {shift} is hard with yes or no, not \"{row.cell(column)}\"")
  }
}

fn parse_person(row: Row, shifts: [Shift]) -> Person {
  var shares = List<Share>()
  for column, shift in shifts {
    cell = row.cell(column)
    share = parse_share(cell) catch bad {
      fail row.problem("{row.label}'s share of {shift.name}, \"{cell}\", {bad.reason()}")
    }

    shares.push(share)
  }

  Person { name: row.label, shares }
}

type BadShare = not_a_fraction | above_one | too_fine

fn BadShare.reason(self) -> Text {
  match self {
    :not_a_fraction => "isn't a fraction such as 1/3"
    :above_one => "is more than every week"
    :too_fine => "needs a cycle of more than {max_countable_weeks.with_commas()} weeks"
  }
}

// Decimals aren't read, because 0.33 is seldom what was agreed, and would take 100 weeks to honor.
fn parse_share(cell: Str) -> Share {
  if cell.is_empty() { return Share { turns: 0, weeks: 1 } }
  (top, bottom) = cell.cut('/')
  turns = top.trim().parse_digits(10) else fail BadShare.not_a_fraction
  weeks = (bottom else "1").trim().parse_digits(10) else fail BadShare.not_a_fraction
  if weeks == 0 { fail BadShare.not_a_fraction }
  if turns > weeks { fail BadShare.above_one }
  common = turns.gcd(weeks)
  Share { turns: turns / common, weeks: Weeks.of(weeks / common) else fail BadShare.too_fine }
}

// `table` is the text that the agreement was read from, which decides the separator.
pub fn parse_away(text: Str, table: Str, agreed: Agreement) -> List<Absence> {
  var positions = Map<Text, Size>(), absences = List<Absence>()
  for at, person in agreed.people { positions[key_of(person.name)] = at }
  each_filled_row(text, separator_of(table), row => absences.push(parse_absence(row, positions)))
  absences
}

fn parse_absence(row: Row, positions: Map<Text, Size>) -> Absence {
  key = key_of(row.label)
  if key.is_empty() { fail row.problem("a name is missing") }
  person = positions.get(key) else fail row.problem("\"{row.label}\" isn't a person in the table")

  first_day =
    parse_day(row, 0, "first day") else fail row.problem("{row.label}'s first day is missing")
  last_day = parse_day(row, 1, "last day") else first_day
  if last_day < first_day {
    fail row.problem("{row.label}'s last day, \"{last_day}\", is before the first, {first_day}")
  }

  stand_in = parse_stand_in(row, person, positions)
  if row.cells.size > 3 {
    extra = row.cells[3..].map(as_seen).first_where(cell => not cell.is_empty())
      else panic("a row ends with a filled cell")
    fail row.problem("there's a cell after {row.label}'s stand-in, \"{extra}\"")
  }

  Absence { person, first_day, last_day, stand_in }
}

// Returns none if the cell is blank.
fn parse_stand_in(row: Row, person: Size, positions: Map<Text, Size>) -> Size? {
  name = row.cell(2)
  if name.is_empty() { return none }
  who = "{row.label}'s stand-in, \"{name}\","
  stand_in = positions.get(key_of(name)) else fail row.problem("{who} isn't a person in the table")
  if stand_in == person { fail row.problem("{who} is the person who's away") }
  stand_in
}

// Returns none if the cell is blank.
fn parse_day(row: Row, column: Size, which: Str) -> Date? {
  cell = row.cell(column)
  if cell.is_empty() { return none }
  Date.parse(cell)
    else fail row.problem("{row.label}'s {which}, \"{cell}\", isn't a date such as 2027-01-04")
}
