// Reads an agreement from a CSV table, with a column for each shift and a row for each person.
import csv
import ./agreement { Agreement, Person, Share, Shift }
import ./limits { Weeks, max_countable_weeks }
import ./names { as_seen, key_of }
import ./rows { Row, Unreadable, each_filled_row }

// The separator is kept, since the away file uses the same one.
pub data Sheet { agreed: Agreement, separator: csv.Separator }

pub fn parse(text: Str) -> Sheet {
  separator = separator_of(text)
  var rows = List<Row>()
  each_filled_row(text, separator, row => rows.push(row))
  header = rows.first() else fail Unreadable { message: "the table is empty" }
  var shifts = parse_header(header), people = List<Person>(), labels = Set<Text>()
  for row in rows[1..] {
    key = add_name(edit labels, row.label, row)
    if why_not_a_person(key) is some(why) { fail row.problem("\"{row.label}\" {why}") }
    if row.cells.size > shifts.size { fail row.problem("there are more cells than shifts") }
    match key {
      "needs" => for column, edit shift in shifts {
        shift.need = parse_need(row, column, shift.name)
      }
      "hard" => for column, edit shift in shifts {
        shift.is_hard = parse_hard(row, column, shift.name)
      }
      else => people.push(parse_person(row, shifts))
    }
  }

  if not labels.has("needs") {
    fail Unreadable { message: "there's no \"needs\" row, to say how many people each shift needs" }
  }

  Sheet { agreed: Agreement { shifts, people }, separator }
}

// A tab comes last, since beside one of the others it only lines up the columns.
const separators: List<csv.Separator> = [',', ';', '|', '\t']

// Names and padding can hold any of the separators, so it's the one between "needs" and a number.
// A table with no such row will be refused, and the one that finds the most numbers says why best.
fn separator_of(text: Str) -> csv.Separator {
  separators.max_by(separator => {
    labels = text.lines().filter_map(line => label_before_number(line, separator))
    (labels.any(label => key_of(label) == "needs"), labels.size)
  }) else panic("there are separators to choose from")
}

// Returns the line's first cell, if its second is a number or a fraction.
fn label_before_number(line: Str, separator: csv.Separator) -> Text? {
  [label, second, ..] = line.replace("\"", "").split(separator).map(as_seen) else return none
  _ = try second.cut('/').0.trim().parse_digits(10)
  label
}

fn parse_header(header: Row) -> List<Shift> {
  if header.cells.is_empty() {
    fail header.problem("the first row has to name the shifts, as in: name, Friday night, Sunday")
  }

  var names = Set<Text>()
  for name in header.cells {
    key = add_name(edit names, name, header)
    if why_not_a_shift(key) is some(why) { fail header.problem("\"{name}\" {why}") }
  }

  header.cells.map(name => Shift { name, need: 0, is_hard: false })
}

// Returns the name's key.
fn add_name(edit taken: Set<Text>, name: Str, row: Row) -> Text {
  key = key_of(name)
  if key.is_empty() { fail row.problem("a name is missing") }
  if not taken.add(key) { fail row.problem("{name} is listed twice") }
  key
}

// These two keep a name from passing for one of the printout's own marks.
fn why_not_a_shift(key: Str) -> Text? {
  if key.ends_with("*") { return `can't end in *: the "hard" row marks hard shifts` }
  if key is "(hard shifts)" | "(all shifts)" {
    return "would look like one of the printout's totals"
  }

  none
}

fn why_not_a_person(key: Str) -> Text? {
  if key == "-" { return "would look like a shift with nobody on it" }
  if key.words().has("+") {
    return "would look like two people, since the rota joins names with +"
  }

  none
}

fn parse_need(row: Row, column: Size, shift: Str) -> Size {
  cell = row.cell(column)
  if cell.parse_digits(10) is some(number) and Size.of(number) is some(need) { return need }
  fail row.problem("{shift} needs \"{cell}\", which isn't a number of people")
}

fn parse_hard(row: Row, column: Size, shift: Str) -> Bool {
  match row.cell(column).lower_ascii() {
    "yes" => true
    "no" | "" => false
    else =>
      fail row.problem("say whether {shift} is hard with yes or no, not \"{row.cell(column)}\"")
  }
}

fn parse_person(row: Row, shifts: [Shift]) -> Person {
  var shares = List<Share>()
  for column, shift in shifts {
    cell = row.cell(column)
    share = parse_share(cell) catch bad {
      fail row.problem("{row.label}'s share of {shift.name}, \"{cell}\", {bad.reason()}")
    }

    shares.push(share)
  }

  Person { name: row.label, shares }
}

type BadShare = not_a_fraction | above_one | too_fine

fn BadShare.reason(self) -> Text {
  match self {
    :not_a_fraction => "isn't a fraction such as 1/3"
    :above_one => "is more than every week"
    :too_fine => "needs a cycle of more than {max_countable_weeks.with_commas()} weeks"
  }
}

// Decimals aren't read, because 0.33 is seldom what was agreed, and would take 100 weeks to honor.
fn parse_share(cell: Str) -> Share {
  if cell.is_empty() { return Share { turns: 0, weeks: 1 } }
  (top, bottom) = cell.cut('/')
  turns = top.trim().parse_digits(10) else fail BadShare.not_a_fraction
  weeks = (bottom else "1").trim().parse_digits(10) else fail BadShare.not_a_fraction
  if weeks == 0 { fail BadShare.not_a_fraction }
  if turns > weeks { fail BadShare.above_one }
  common = turns.gcd(weeks)
  Share { turns: turns / common, weeks: Weeks.of(weeks / common) else fail BadShare.too_fine }
}
