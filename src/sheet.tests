import random
import unicode
import ./samples { Solvable, agreement_of }

fn agreement_in(text: Str) -> Agreement { parse(text).agreed }

fn refusal(text: Str) -> Text {
  _ = agreement_in(text) catch e { return e.message }
  "accepted"
}

test "reads a table as it's typed, or as a spreadsheet saves it" {
  text = each(
    "name, S0, S1\nneeds, 1, 2\nhard, yes, no\n\nP0, 1/3, 0\nP1, 4 / 6, 1",
    "\u{feff},S0,\"S1\",\r\nP0,1/3,,\r\nP1,2/3,1,\r\n,,,\r\nHard,YES,,\r\nNeeds,1,2,\r\n",
    ";S0;S1\nneeds;1;2\nhard;yes\nP0;1/3\nP1;2/3;1\n",
    "\tS0\tS1\nneeds\t1\t2\nhard\tyes\nP0\t1/3\nP1\t2/3\t1\n",
    "name,\tS0,\tS1\nneeds,\t1,\t2\nhard,\tyes\nP0,\t1/3\nP1,\t2/3,\t1\n",
  )
  expect agreement_in(text) == agreement_of([1, 2], [[(1, 3), (0, 1)], [(2, 3), (1, 1)]], hard: 1)
}

test "tabs that line up the columns, and commas in names, aren't taken for the separator" {
  text = each(
    "name, \t\tFri\nneeds, \t\t1\nAnn, \t\t1",
    "name;\tFri\nneeds;\t1\nAnn;\t1",
    "name\t|\tFri\nneeds\t|\t1\nAnn\t|\t1",
    "name;Fri\nneeds;1\nEve\nLi, Ann;1/3\nWu, Ben;1/3\nXu, Cat;1/3\nYu, Di",
    "name\tFri\nneeds\t1\nAnn,\t1",
  )
  expect agreement_in(text).shifts == [Shift { name: "Fri", need: 1, is_hard: false }]
}

test "a quoted name can be lined up like any other cell" {
  agreed = agreement_in("name,       \"Fri, late\"\nneeds,      1\n\"Li, Ann\" , 1")
  expect agreed.shifts[0].name == "Fri, late" and agreed.people[0].name == "Li, Ann"
}

// One of the ways to write a table. `seed` decides the order of the rows and each cell's padding.
data Layout {
  separator: Mark,
  is_padded: Bool,
  quotes_all: Bool,
  has_short_rows: Bool,
  is_crlf: Bool,
  seed: u64,
}

table Mark  | mark: Str {
  comma     | ","
  semicolon | ";"
  bar       | "|"
  tab       | "\t"
}

fn Layout.cell(self, value: Str, edit rng: random.Rng) -> Text {
  is_quoted = @quotes_all or value.contains(@separator.mark) or value.has('"')
  cell: Text = if is_quoted { `"` + value.replace(`"`, `""`) + `"` } else { value }
  if not @is_padded { return cell }
  pads = ["", " ", "   ", "\t", " \t", "\t\t"]
  choices = if @separator == :tab { 3 } else { pads.size }
  before = pads[rng.below(choices)]
  "{before}{cell}{pads[rng.below(choices)]}"
}

fn Layout.write(self, agreed: Agreement) -> Text {
  var rng = random.new(@seed)
  var rows: List<(Text, List<Text>)> = agreed.people.map(person => {
    (person.name, person.shares.map(s => if s.turns == 0 { "" } else { "{s.turns}/{s.weeks}" }))
  })

  needs: List<Text> = agreed.shifts.map(shift => "{shift.need}")
  hard: List<Text> = agreed.shifts.map(shift => if shift.is_hard { "yes" } else { "" })
  rows.insert(rng.below(rows.size + 1), ("Needs", needs))
  rows.insert(rng.below(rows.size + 1), ("hard", hard))
  rows.insert(0, ("Last, first", agreed.shifts.map(shift => shift.name)))

  var text = ""
  for (label, cells) in rows {
    last = cells.find_last_where(cell => not (@has_short_rows and cell.is_empty())) else -1
    text += @cell(label, edit rng)
    for cell in cells[..last + 1] { text += "{@separator.mark}{@cell(cell, edit rng)}" }
    text += if @is_crlf { "\r\n" } else { "\n" }
  }

  text
}

test "an agreement is read back, however its table is laid out" (drawn: Solvable, layout: Layout) {
  names = ["Ann", "Li, Ann", "Needs, Ben", "Fri; late", "Sat | Sun", "a, b; c | d, e", `Zoë "Z"`]
  var agreed = drawn.agreement(), rng = random.new(drawn.seed)
  for edit shift in agreed.shifts {
    shift.name = "{names[rng.below(names.size)]} {shift.name}"
    shift.is_hard = rng.below(2) == 0
  }

  for edit person in agreed.people {
    person.name = "{names[rng.below(names.size)]} {person.name}"
    for edit share in person.shares {
      common = share.turns.gcd(share.weeks)
      share = Share { turns: share.turns / common, weeks: share.weeks / common }
    }
  }

  expect agreement_in(layout.write(agreed)) == agreed
}

test "with no hard row, no shift is hard" {
  expect agreement_in(",S0\nneeds,1\nP0,1") == agreement_of([1], [[(1, 1)]])
}

test "a share keeps its value" (share: Share) {
  parsed = parse_share("{share.turns}/{share.weeks}")
  expect parsed.turns * share.weeks == share.turns * parsed.weeks
}

test "a share that isn't a fraction names its person and shift" {
  cell = each("half", "0.5", "50%", "-1/2", "1/0", "0/0", "1/", "/2", "1/2/3", "1 1/2")
  expect refusal(",Sun\nneeds,1\n\nAnn,{cell}")
    == "line 4: Ann's share of Sun, \"{cell}\", isn't a fraction such as 1/3"
}

test "a share that's out of range names its person and shift" {
  expect refusal(",Sun\nAnn,3/2") == `line 2: Ann's share of Sun, "3/2", is more than every week`
  expect refusal(",Sun\nAnn,1/3000000001").ends_with("a cycle of more than 3,000,000,000 weeks")
}

test "a name can't be repeated, missing or unprintable" {
  expect refusal(",Sun\nZoë Li,1/2\nZOË  li,1/2") == "line 3: ZOË  li is listed twice"
  expect refusal(",Sun,sun") == "line 1: sun is listed twice"
  expect refusal(",Sun\nneeds,1\nneeds,2") == "line 3: needs is listed twice"
  expect refusal(",,Sun") == "line 1: a name is missing"
  expect refusal(",Sun\n,1") == "line 2: a name is missing"
  expect refusal(",Sun\n\"A\nB\",1")
    == "line 2: a cell has a line break or another control character"
}

test "a zero-width space doesn't make a second person" {
  expect refusal(",Fri,Sun\nneeds,1,1\nAnn,1\nAnn\u{200b},,1")
    == "line 4: Ann\u{200b} is listed twice"
}

test "a phone's apostrophe doesn't make a second person" {
  expect refusal(",Fri,Sun\nneeds,1,1\nO'Neil,1,\nO’Neil,,1\n") == "line 4: O’Neil is listed twice"
}

const apostrophes: List<Text> = ["'", "\u{2018}", "\u{2019}", "\u{2bc}"]
const dashes: List<Text> = ["-", "\u{2010}", "\u{2011}", "\u{2012}", "\u{2013}", "\u{2014}"]

test "two spellings are one name just if they differ in the kind of apostrophe or dash" {
  others: List<Text> = ["", " ", "`", "\u{2bb}", "\u{201a}", "\u{2015}", "\u{2212}"]
  marks = apostrophes + dashes + others
  for one in marks {
    for other in marks {
      (first, second) = ("O{one}Neil{one}Li", "O{other}NEIL{one}Li")
      people = ",Fri\nneeds,0\n{first}\n{second}"
      shifts = ",{first},{second}\nneeds,0,0"
      if one == other or [apostrophes, dashes].any(kind => kind.has(one) and kind.has(other)) {
        expect refusal(people) == "line 4: {second} is listed twice"
        expect refusal(shifts) == "line 1: {second} is listed twice"
      } else {
        expect agreement_in(people).people.map(person => person.name) == [first, second]
        expect agreement_in(shifts).shifts.map(shift => shift.name) == [first, second]
      }
    }
  }
}

// Every character that Unicode says is invisible, apart from those that are refused outright.
fn invisible_chars() -> List<Char> {
  var found = List<Char>()
  for code in 0..=0x10ffff {
    char = Char.of(u32(code)) else continue
    if unicode.is_default_ignorable(char) and not char.is_unsafe_to_print() { found.push(char) }
  }

  found
}

// All that a user would see of how the table was read.
fn reading(text: Str) -> Text {
  agreed = agreement_in(text) catch e { return e.message }
  shifts = agreed.shifts.map(shift => "{shift.name} {shift.need} {shift.is_hard}")
  people = agreed.people.map(person => "{person.name} {person.shares}")
  (shifts + people).join("\n")
}

test "a character that can't be seen never changes what a table means" {
  text = each(
    ",Fri,Sun,\nneeds,1,1\nhard,yes,\n\nAnn,1/2,1/2\nBen,1/2,\nCat,,1/2",
    ",Fri,Sun\nneeds,1,1\nAnn Li,1\nAnn  Li,,1",
    ",Fri,Fri\nneeds,1,0\nAnn,1",
    ",Fri\nneeds,1\n,1",
  )
  plain = reading(text)

  // There are far more of them than places in the text, so every place is tried many times.
  for turn, char in invisible_chars() {
    at = turn % (text.size + 1)
    expect reading("{text[..at]}{char}{text[at..]}").replace("{char}", "") == plain
  }
}

test "a left-to-right mark counts for nothing, and other marks of direction are refused" {
  text = ",Fri,\nneeds,1\nhard,yes\n\n\"Li, Ann\",1/2\nBen,1/2"
  for at in 0..=text.size {
    expect agreement_in("{text[..at]}\u{200e}{text[at..]}") == agreement_in(text)
  }

  expect refusal(",Fri\nneeds,0\nAnn\n\u{200e}Ann\u{200e}") == "line 4: Ann is listed twice"

  for mark in "\u{61c}\u{200f}\u{202a}\u{202b}\u{202c}\u{202d}\u{202e}\u{2066}\u{2067}\u{2068}\u{2069}".chars {
    expect refusal(",Fri\nneeds,0\nAnn{mark}")
      == "line 3: a cell has a line break or another control character"
  }
}

test "a plus is refused as a word at either end of a person's name, or as all of it" {
  name = each("+", "+ Ann", "Ann +")
  expect refusal(",Fri\nneeds,1\n{name},1").starts_with("line 3: \"{name}\" would look like two")
}

test "a name is only refused where it could be misread" {
  for name in ["5* desk", "*Sun", "hard shifts", "(all shifts) 2", "-", "Sat + Sun"] {
    expect agreement_in("*,{name}\nneeds,0").shifts[0].name == name
  }

  for name in [
    "Jo+",
    "+1",
    "A+B",
    "A\u{200b}+ B",
    "A ++ B",
    "--",
    "A - B",
    "Ann*",
    "(all shifts)",
  ] {
    expect agreement_in("-,Fri\nneeds,0\n{name}").people[0].name == name
  }
}

test "a misleading name takes its turn among the badly written cells" {
  expect refusal(",Sun*,Fri,Fri").starts_with(`line 1: "Sun*" can't end in *`)
  expect refusal(",Fri,Fri,Sun*") == "line 1: Fri is listed twice"
  expect refusal(",Fri\n-,half,1").starts_with(`line 2: "-" would look like`)
  expect refusal(",Fri\nAnn,half\n-,1").starts_with("line 2: Ann's share of Fri")
}

test "a refusal doesn't pass a cell's escape codes to the terminal" {
  expect refusal(",Sun\nAnn,\u{1b}[31m")
    == "line 2: a cell has a line break or another control character"
}

test "a table of the wrong shape is refused" {
  expect refusal(" \n") == "the table is empty"
  expect refusal("Sunday").starts_with("line 1: the first row has to name the shifts")
  expect refusal(",Sun\nAnn,1").starts_with(`there's no "needs" row`)
  expect refusal(",Sun\nAnn,1,1") == "line 2: there are more cells than shifts"
  expect refusal(",Sat,Sun\nneeds,1") == `line 2: Sun needs "", which isn't a number of people`
  expect refusal(",Sun\nhard,very") == `line 2: say whether Sun is hard with yes or no, not "very"`
  expect refusal(",Sun\n\"Ann,1").contains("line 2")
}

test "a missing or bad needs row is the reason given, whatever the separator" {
  gap = each(",", ";", "|", "\t", ",\t", "; \t", "\t|\t")
  (header, person) = ("Last, first{gap}Sun", "Ann{gap}1/2")
  expect refusal("{header}\n{person}").starts_with(`there's no "needs" row`)
  expect refusal("name{gap}Sun\nneeds{gap}one\n{person}")
    == `line 2: Sun needs "one", which isn't a number of people`
}

test "a damaged table is read or refused, with no panic" (position: u8, new_byte: u8?) {
  var input = copy ",Sat,\"Sun\"\nneeds,1,1\nhard,yes,no\nAnn,1/2,1/2\nBen,1/2,1/2\n".bytes
  at = Int(position) % input.size
  if new_byte is some(byte) { input[at] = byte } else { input.truncate(at) }
  expect not refusal(input.utf8_lossy()).is_empty()
}
