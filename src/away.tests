import ./samples { day, period_of }

// Returns a mark for each of the four weeks from Wednesday 2027-01-06, which is x if Ann is away.
fn weeks_away(spells: [(Str, Str)]) -> Text {
  absences = spells.map(((first, last)) => {
    Absence { person: 1, first_day: day(first), last_day: day(last) }
  })

  weeks = by_week(absences, 2, period_of("2027-01-06", 4))
  if weeks.any(is_away => is_away[0]) { return "someone else is away" }
  weeks.map(is_away => if is_away[1] { "x" } else { "-" }).join("")
}

test "any one day takes someone away for its whole week, and for no other" {
  expect weeks_away([("2027-01-12", "2027-01-12")]) == "x---"
  expect weeks_away([("2027-01-13", "2027-01-13")]) == "-x--"
  expect weeks_away([("2027-01-13", "2027-01-19")]) == "-x--"
  expect weeks_away([("2027-01-19", "2027-01-20")]) == "-xx-"
}

test "time away can overlap, come in any order, or fall outside the calendar" {
  expect weeks_away([]) == "----"
  expect weeks_away([("2027-01-20", "2027-01-27"), ("2027-01-13", "2027-01-21")]) == "-xxx"
  expect weeks_away([("2026-12-01", "2027-01-05"), ("2027-02-03", "2027-02-03")]) == "----"
  expect weeks_away([("2026-12-01", "2027-01-06"), ("2027-02-02", "2027-03-01")]) == "x--x"
  expect weeks_away([("0000-01-01", "9999-12-31")]) == "xxxx"
}
