import ./samples { Solvable, agreement_of, period_of }

// The cycle of a team that shares one shift equally.
fn rotation(people: Int, hard: Int) -> Rota {
  rota.plan(agreement_of([1], List.filled(people, [(1, people)]), hard))
}

fn who_works(week: Roster) -> Int { week.duties.find(:on(0)) else panic("the shift is filled") }

// Returns who covers the week after `earlier`, when the cycle's person for it is away.
fn stand_in(planned: Rota, earlier: [Roster]) -> Int {
  due = planned.week(earlier.size)
  who_works(next_week(planned, earlier, TimeAway {
    is_away: due.duties.map(duty => duty != :off),
    arranged: [],
  }))
}

test "the stand-in is the first in the table, if nothing else decides" {
  planned = rotation(4, hard: 0)
  week = each(0..4)
  expect stand_in(planned, planned.weeks[..week])
    == if who_works(planned.week(week)) == 0 { 1 } else { 0 }
}

test "a hard shift goes to someone who has none in the weeks on either side" {
  planned = rotation(4, hard: 1)
  week = each(1..=4)
  expect stand_in(planned, planned.weeks[..week]) == who_works(planned.week(week + 2))
}

test "the lowest extra comes before the table's order" {
  planned = rotation(4, hard: 0)
  week = each(0..3)
  owing = who_works(planned.week(week))
  var earlier = copy planned.weeks[..3]
  earlier[week] = planned.week(3)
  expect situation.extras_after(planned, earlier)[owing] == [-1]
  expect stand_in(planned, earlier) == owing
}

test "with nobody away the calendar is the cycle" (drawn: Solvable) {
  planned = rota.plan(drawn.agreement())
  nobody = TimeAway { is_away: List.filled(planned.agreed.people.size, false), arranged: [] }
  away = List.filled(30, nobody)
  expect shortage.all(planned.agreed, away).is_empty()
  for at, week in of(planned, period_of("2027-01-04", 30), away).weeks {
    expect week == planned.weeks[at % planned.weeks.size]
  }
}
