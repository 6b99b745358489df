import ./calendar
import ./rota
import ./samples { agreement_of, cycle_of }

// Covers the first of these weeks, for a team whose shares are what they come to. Each pair is
// someone who's away, and their stand-in. `also_away` name nobody.
fn covered(cycle: Str, pairs: [(Size, Size)], also_away: [Int] = []) -> List<Roster> {
  weeks = cycle_of(cycle)
  needs = [0, 1].map(shift => weeks[0].duties.count(duty => duty.is_on(shift)))
  rows = List.filled_by(weeks[0].duties.size, person => {
    [0, 1].map(shift => (weeks.count(week => week.duties[person].is_on(shift)), weeks.size))
  })

  planned = rota.plan(agreement_of(needs, rows))
  at = planned.weeks.find(weeks[0]) else panic("the rota doesn't have that week")
  is_away = List.filled_by(rows.size, person => {
    also_away.has(person) or pairs.any(pair => pair.0 == person)
  })

  arranged = pairs.map(((person, named)) => Arrangement { person, stand_in: named })
  [calendar.next_week(planned, planned.weeks[..at], TimeAway { is_away, arranged })]
}

test "a named stand-in leaves their own shift, though that takes a second stand-in" {
  expect covered("01- -01 1-0", [], also_away: [0]) == cycle_of("-10")
  expect covered("01- -01 1-0", [(0, 1)]) == cycle_of("-01")
}

test "a name is passed over if they're away, have no share, or are already on that shift" {
  expect covered("0-- -0- --0", [(0, 1)], also_away: [1]) == cycle_of("--0")
  expect covered("0-- -0- --0", [(0, 1), (1, 0)]) == cycle_of("--0")
  expect covered("0-- --0", [(0, 1)]) == cycle_of("--0")
  expect covered("00- -00", [(0, 1)]) == cycle_of("-00")
}

test "a name isn't passed on to the stand-in's own stand-in" {
  expect covered("0--- -0-- --0- ---0", [(0, 1), (1, 3)]) == cycle_of("--0-")
}

test "a name is passed over if nobody could take the stand-in's own shift" {
  expect covered("01- 10- -10", [(0, 1)]) == cycle_of("-10")
}

test "of two who name one stand-in, the first in the file gets them" {
  cycle = "01-- 01-- --01 --10"
  expect covered(cycle, [(0, 3), (1, 3)]) == cycle_of("--10")
  expect covered(cycle, [(1, 3), (0, 3)]) == cycle_of("--01")
}

test "the second to name a stand-in gets them, if the week can only be filled that way" {
  expect covered("01-- 01-- --01 -1-0", [(0, 3), (1, 3)]) == cycle_of("--01")
}
