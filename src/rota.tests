import ./samples { Solvable, agreement_of, cycle_of }

test "two halves take turns" {
  expect plan(agreement_of([1], [[(1, 2)], [(1, 2)]])).weeks == cycle_of("0- -0")
}

test "shares that don't add up get no rota" {
  expect plan(agreement_of([1], [[(1, 2)], [(1, 3)]])) fails Unbalanced {
    faults: balance.Faults { shifts: [0], people: [] },
  }
}

test "a refusal carries every shift and person at fault" {
  rows: List<List<(Int, Int)>> = [
    [(1, 2), (1, 2), (1, 3)],
    [(1, 3), (0, 1), (0, 1)],
    [(0, 1), (1, 2), (1, 1)],
  ]
  expect plan(agreement_of([1, 1, 1], rows)) fails Unbalanced {
    faults: balance.Faults { shifts: [0, 2], people: [0, 2] },
  }
}

test "any shares that came from a rota get one that's no longer" (drawn: Solvable) {
  agreed = drawn.agreement()
  weeks = plan(agreed).weeks
  expect drawn.weeks % weeks.size == 0
  for at, shift in agreed.shifts {
    duty = roster.Duty.on(u32(at))
    for week in weeks {
      expect week.duties.count(given => given == duty) == shift.need
    }

    for person, volunteer in agreed.people {
      worked = weeks.count(week => week.duties[person] == duty)
      expect worked * (drawn.weeks / weeks.size) == volunteer.shares[at].turns
    }
  }
}
