import ./samples { Solvable, agreement_of, cycle_of, period_of }

// The cycle of a team that shares one shift equally.
fn rotation(people: Int, hard: Int) -> Rota {
  rota.plan(agreement_of([1], List.filled(people, [(1, people)]), hard))
}

fn who_works(week: Roster) -> Int { week.duties.find(:on(0)) else panic("the shift is filled") }

// Returns who covers the week after `earlier`, when the cycle's person for it is away.
fn stand_in(planned: Rota, earlier: [Roster]) -> Int {
  due = planned.week(earlier.size)
  who_works(next_week(planned, earlier, due.duties.map(duty => duty != :off)))
}

test "the stand-in is the first in the table, if nothing else decides" {
  planned = rotation(4, hard: 0)
  week = each(0..4)
  expect stand_in(planned, planned.weeks[..week])
    == if who_works(planned.week(week)) == 0 { 1 } else { 0 }
}

test "a hard shift goes to someone who has none in the weeks on either side" {
  planned = rotation(4, hard: 1)
  week = each(1..=4)
  expect stand_in(planned, planned.weeks[..week]) == who_works(planned.week(week + 2))
}

test "the lowest extra comes before the table's order" {
  planned = rotation(4, hard: 0)
  week = each(0..3)
  owing = who_works(planned.week(week))
  var earlier = copy planned.weeks[..3]
  earlier[week] = planned.week(3)
  expect extras_after(planned, earlier)[owing] == [-1]
  expect stand_in(planned, earlier) == owing
}

test "with nobody away the calendar is the cycle" (drawn: Solvable) {
  planned = rota.plan(drawn.agreement())
  away = List.filled(30, List.filled(planned.agreed.people.size, false))
  expect shortages(planned.agreed, away).is_empty()
  for at, week in of(planned, period_of("2027-01-04", 30), away).weeks {
    expect week == planned.weeks[at % planned.weeks.size]
  }
}

// `extras` has a row for each person, and `away` has their positions.
fn after_paying(week: Str, usual: Str, extras: [List<Int>], away: [Int] = []) -> List<Roster> {
  agreed = agreement_of(extras[0].map(_ => 1), extras.map(row => row.map(_ => (1, 4))))
  is_away = List.filled_by(extras.size, person => away.has(person))
  [paid_back(agreed, cycle_of(week)[0], cycle_of(usual)[0], extras, is_away)]
}

test "a shift is paid back to the lowest extra, and then to the first in the table" {
  expect after_paying("0---", "0---", [[1], [-1], [-2], [-2]]) == cycle_of("--0-")
  expect after_paying("00--", "00--", [[1], [1], [-1], [-2]]) == cycle_of("--00")
  expect after_paying("00-", "00-", [[1], [2], [-3]]) == cycle_of("-00")
}

test "a stand-in keeps their shift, and so does someone who isn't ahead on it" {
  expect after_paying("0--", "--0", [[1], [-1], [0]], away: [2]) == cycle_of("0--")
  expect after_paying("0-", "0-", [[0, 1], [-1, -1]]) == cycle_of("0-")
}

test "nobody is paid back while they're away or on a shift, or if they aren't owed it" {
  extras: List<List<Int>> = [[1, 0], [-1, 0], [-1, 0], [0, -1]]
  expect after_paying("0-1-", "0-1-", extras, away: [1]) == cycle_of("0-1-")
}

test "handing a shift over frees someone for a later shift, but not for an earlier one" {
  expect after_paying("01-", "01-", [[1, -1], [0, 1], [-1, 0]]) == cycle_of("1-0")
  expect after_paying("10-", "10-", [[-1, 1], [1, 0], [0, -1]]) == cycle_of("-01")
}
