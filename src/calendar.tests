import ./samples { Solvable, agreement_of, cycle_of, period_of }

// The cycle of a team that shares one shift equally.
fn rotation(people: Int, hard: Int) -> Rota {
  rota.plan(agreement_of([1], List.filled(people, [(1, people)]), hard))
}

fn who_works(week: Roster) -> Int { week.duties.find(:on(0)) else panic("the shift is filled") }

// Returns who covers the week after `earlier`, when the cycle's person for it is away.
fn stand_in(planned: Rota, earlier: [Roster]) -> Int {
  due = planned.week(earlier.size)
  who_works(next_week(planned, earlier, TimeAway {
    is_away: due.duties.map(duty => duty != :off),
    arranged: [],
  }))
}

test "the stand-in is the first in the table, if nothing else decides" {
  planned = rotation(4, hard: 0)
  week = each(0..4)
  expect stand_in(planned, planned.weeks[..week])
    == if who_works(planned.week(week)) == 0 { 1 } else { 0 }
}

test "a hard shift goes to someone who has none in the weeks on either side" {
  planned = rotation(4, hard: 1)
  week = each(1..=4)
  expect stand_in(planned, planned.weeks[..week]) == who_works(planned.week(week + 2))
}

test "the lowest extra comes before the table's order" {
  planned = rotation(4, hard: 0)
  week = each(0..3)
  owing = who_works(planned.week(week))
  var earlier = copy planned.weeks[..3]
  earlier[week] = planned.week(3)
  expect situation.extras_after(planned, earlier)[owing] == [-1]
  expect stand_in(planned, earlier) == owing
}

test "with nobody away the calendar is the cycle" (drawn: Solvable) {
  planned = rota.plan(drawn.agreement())
  nobody = TimeAway { is_away: List.filled(planned.agreed.people.size, false), arranged: [] }
  away = List.filled(30, nobody)
  expect shortage.all(planned.agreed, away).is_empty()
  for at, week in of(planned, period_of("2027-01-04", 30), away).weeks {
    expect week == planned.weeks[at % planned.weeks.size]
  }
}

// Covers the first of these weeks, for a team whose shares are what they come to. Each pair is
// someone who's away, and their stand-in. `also_away` name nobody.
fn covered(cycle: Str, pairs: [(Size, Size)], also_away: [Int] = []) -> List<Roster> {
  weeks = cycle_of(cycle)
  needs = [0, 1].map(shift => weeks[0].duties.count(duty => duty.is_on(shift)))
  rows = List.filled_by(weeks[0].duties.size, person => {
    [0, 1].map(shift => (weeks.count(week => week.duties[person].is_on(shift)), weeks.size))
  })

  planned = rota.plan(agreement_of(needs, rows))
  at = planned.weeks.find(weeks[0]) else panic("the rota doesn't have that week")
  is_away = List.filled_by(rows.size, person => {
    also_away.has(person) or pairs.any(pair => pair.0 == person)
  })

  arranged = pairs.map(((person, named)) => Arrangement { person, stand_in: named })
  [next_week(planned, planned.weeks[..at], TimeAway { is_away, arranged })]
}

test "a named stand-in leaves their own shift, though that takes a second stand-in" {
  expect covered("01- -01 1-0", [], also_away: [0]) == cycle_of("-10")
  expect covered("01- -01 1-0", [(0, 1)]) == cycle_of("-01")
}

test "a name is passed over if they're away, have no share, or are already on that shift" {
  expect covered("0-- -0- --0", [(0, 1)], also_away: [1]) == cycle_of("--0")
  expect covered("0-- -0- --0", [(0, 1), (1, 0)]) == cycle_of("--0")
  expect covered("0-- --0", [(0, 1)]) == cycle_of("--0")
  expect covered("00- -00", [(0, 1)]) == cycle_of("-00")
}

test "a name isn't passed on to the stand-in's own stand-in" {
  expect covered("0--- -0-- --0- ---0", [(0, 1), (1, 3)]) == cycle_of("--0-")
}

test "a name is passed over if nobody could take the stand-in's own shift" {
  expect covered("01- 10- -10", [(0, 1)]) == cycle_of("-10")
}

test "of two who name one stand-in, the first in the file gets them" {
  cycle = "01-- 01-- --01 --10"
  expect covered(cycle, [(0, 3), (1, 3)]) == cycle_of("--10")
  expect covered(cycle, [(1, 3), (0, 3)]) == cycle_of("--01")
}

test "the second to name a stand-in gets them, if the week can only be filled that way" {
  expect covered("01-- 01-- --01 -1-0", [(0, 3), (1, 3)]) == cycle_of("--01")
}
