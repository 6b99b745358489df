import ./samples { day }

const team = ",Fri\nneeds,1\nAnn,1/2\n\"O'Neil, Ben\",1/2"

fn refusal(text: Str) -> Text {
  _ = parse(text, sheet.parse(team)) catch e { return e.message }
  "accepted"
}

test "time away is read as the table is, with its separator and its way of comparing names" {
  (table, text) = each(
    (team, "Ann, 2027-01-11, 2027-01-24\n\"O'Neil, Ben\", 2027-01-04"),
    (
      team,
      "\u{feff}ANN,2027-01-11,\"2027-01-24\",\r\n,,\r\n \"o’neil,  ben\" ,2027-01-04\u{200b},,\r\n",
    ),
    (";Fri\nneeds;1\nAnn\nLi, Ben;1", "Ann;2027-01-11;2027-01-24\nLi, Ben;2027-01-04;2027-01-04"),
    ("\tFri\nneeds\t1\nAnn\nBen\t1", "Ann\t2027-01-11\t2027-01-24\n\nBen\t2027-01-04\t\n"),
  )
  expect parse(text, sheet.parse(table)) == [
    Absence { person: 0, first_day: day("2027-01-11"), last_day: day("2027-01-24") },
    Absence { person: 1, first_day: day("2027-01-04"), last_day: day("2027-01-04") },
  ]
}

test "a stand-in's name is compared as usual, and a blank cell names nobody" {
  text = "Ann, 2027-01-04, , \"o’neil,  BEN\", ,\nAnn, 2027-01-04, , \u{200b}\nAnn, 2027-01-04"
  expect parse(text, sheet.parse(team)).map(absence => absence.stand_in) == [1, none, none]
}

test "an empty away file means that nobody is away" {
  expect parse(each("", "\n , \n"), sheet.parse(team)).is_empty()
}

test "a bad row of time away is refused, with its line and cell" {
  (row, problem) = each(
    ("Anne, 2027-01-04", `"Anne" isn't a person in the table`),
    ("needs, 2027-01-04", `"needs" isn't a person in the table`),
    ("Ann;2027-01-04", `"Ann;2027-01-04" isn't a person in the table`),
    (", 2027-01-04", "a name is missing"),
    ("Ann", "Ann's first day is missing"),
    ("Ann, , 2027-01-04", "Ann's first day is missing"),
    ("Ann, 2027-02-29", `Ann's first day, "2027-02-29", isn't a date such as 2027-01-04`),
    ("Ann, 2027-01-04, 5/1/27", `Ann's last day, "5/1/27", isn't a date such as 2027-01-04`),
    (
      "Ann, 2027-01-04, 2027-01-03",
      `Ann's last day, "2027-01-03", is before the first, 2027-01-04`,
    ),
    ("Ann, 2027-01-04, 2027-01-05, Spain", `Ann's stand-in, "Spain", isn't a person in the table`),
    ("Ann, 2027-01-04, , needs", `Ann's stand-in, "needs", isn't a person in the table`),
    ("Ann, 2027-01-04, , ANN, Spain", `Ann's stand-in, "ANN", is the person who's away`),
    ("Ann, 2027-01-04, , , Spain", `there's a cell after Ann's stand-in, "Spain"`),
    (`Ann, 2027-01-04, , "O'Neil, Ben", , Spain`, `there's a cell after Ann's stand-in, "Spain"`),
    ("Ann\u{7}, 2027-01-04", "a cell has a line break or another control character"),
  )
  expect refusal("Ann, 2027-01-04\n\n{row}\nNobody") == "line 3: {problem}"
}

test "the first bad row of time away is refused, whatever is wrong with a later one" {
  later = each("\"Ann, 2027-01-04", "An\"n, 2027-01-04", "Ann\u{7}, 2027-01-04")
  expect refusal("Ann\n{later}") == "line 1: Ann's first day is missing"
}

test "broken quotes in time away are refused, with their line" {
  expect refusal("Ann, 2027-01-04\n\"Ann, 2027-01-04\nAnn") == "a quote isn't closed, on line 2"
}
