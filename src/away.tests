import ./samples { day, period_of }

// Returns a mark for each of the four weeks from Wednesday 2027-01-06, which is x if Ann is away.
fn weeks_away(spells: [(Str, Str)]) -> Text {
  absences = spells.map(((first, last)) => {
    Absence { person: 1, first_day: day(first), last_day: day(last) }
  })

  weeks = by_week(absences, 2, period_of("2027-01-06", 4))
  if weeks.any(week => week.is_away[0]) { return "someone else is away" }
  weeks.map(week => if week.is_away[1] { "x" } else { "-" }).join("")
}

test "any one day takes someone away for its whole week, and for no other" {
  expect weeks_away([("2027-01-12", "2027-01-12")]) == "x---"
  expect weeks_away([("2027-01-13", "2027-01-13")]) == "-x--"
  expect weeks_away([("2027-01-13", "2027-01-19")]) == "-x--"
  expect weeks_away([("2027-01-19", "2027-01-20")]) == "-xx-"
}

test "time away can overlap, come in any order, or fall outside the calendar" {
  expect weeks_away([]) == "----"
  expect weeks_away([("2027-01-20", "2027-01-27"), ("2027-01-13", "2027-01-21")]) == "-xxx"
  expect weeks_away([("2026-12-01", "2027-01-05"), ("2027-02-03", "2027-02-03")]) == "----"
  expect weeks_away([("2026-12-01", "2027-01-06"), ("2027-02-02", "2027-03-01")]) == "x--x"
  expect weeks_away([("0000-01-01", "9999-12-31")]) == "xxxx"
}

// A row is a person, their first and last days in January 2027, and their stand-in. Returns the
// pairs of person and stand-in for each of the three weeks from the 4th.
fn pairs_by_week(rows: [(Size, Str, Str, Size?)]) -> List<List<(Int, Int)>> {
  absences = rows.map(((person, first, last, stand_in)) => {
    Absence { person, first_day: day("2027-01-{first}"), last_day: day("2027-01-{last}"), stand_in }
  })

  weeks = by_week(absences, 4, period_of("2027-01-04", 3))
  weeks.map(week => week.arranged.map(pair => (Int(pair.person), Int(pair.stand_in))))
}

test "in each week, only the first row that names a stand-in for a person counts" {
  expect pairs_by_week([(0, "16", "16", 1), (0, "01", "31", 2)]) == [[(0, 2)], [(0, 1)], [(0, 2)]]
}

test "a row that names nobody cancels no name, and one outside the calendar does nothing" {
  expect pairs_by_week([(0, "04", "11", none), (0, "05", "05", 1), (0, "06", "06", none)])
    == [[(0, 1)], [], []]
  expect pairs_by_week([(0, "01", "03", 1), (0, "25", "31", 2)]) == [[], [], []]
}

test "a week's arrangements are in the file's order" {
  expect pairs_by_week([(3, "10", "11", 1), (0, "04", "04", 1)]) == [[(3, 1), (0, 1)], [(3, 1)], []]
}
