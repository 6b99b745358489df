// Why the ledger starts level, and gives everyone their shares by the end. None of it is run.
part of decompose

// The row has the person's turns at each shift, and then their weeks off.
spec fn is_row_of(person: Person, length: Int, row: [Int]) -> Bool {
  row.size == person.shares.size + 1
    and row.sum() == length
    and every turns in row { turns >= 0 }
    and every shift, share in person.shares { row[shift] == share.owed_in(length) }
}

spec fn is_roster_of(picks: [Int], shifts: Int, week: Roster) -> Bool {
  week.duties.size == picks.size and every person, duty in week.duties {
    match duty {
      :on(shift) => shift == picks[person] and shift < shifts
      :off => picks[person] == shifts
    }
  }
}

// Each turn that was agreed is either in the cycle so far, or still owed.
spec fn is_accounted_for(
  agreed: Agreement,
  length: Int,
  cycle: [Roster],
  owed: [List<Int>],
) -> Bool {
  owed.size == agreed.people.size and every person, volunteer in agreed.people {
    every shift, share in volunteer.shares {
      cycle.count(week => week.has_on(person, shift)) + ledger.owed_at(owed[person], shift)
        == share.owed_in(length)
    }
  }
}

proof fn all_given(agreed: Agreement, length: Weeks, cycle: [Roster], left: Ledger) {
  require agreed.fits(length), cycle.size == length, left.weeks == 0
  require is_accounted_for(agreed, length, cycle, left.owed)
  claim roster.gives_shares(agreed, cycle)
}

proof fn shift_column(people: [Person], length: Int, owed: [List<Int>], shift: Int) {
  require owed.size == people.size, shift >= 0
  require every at, person in people {
    is_row_of(person, length, owed[at]) and shift < person.shares.size
  }

  claim owed.sum(row => ledger.owed_at(row, shift))
    == people.sum(person => balance.owed(person, shift, length))

  last = people.size - 1
  if last >= 0 { shift_column(people[..last], length, owed[..last], shift) }
}

// The shifts' columns add up, so the weeks off, which are all that's left, do too.
proof fn opens_level(agreed: Agreement, length: Weeks, owed: [List<Int>], needs: [Int]) {
  require balance.adds_up(agreed, length)
  require owed.size == agreed.people.size, needs.size == agreed.shifts.size
  require every at, person in agreed.people { is_row_of(person, length, owed[at]) }
  require every at, shift in agreed.shifts { needs[at] == shift.need }
  claim ledger.is_level(owed, needs + [owed.size - needs.sum()], length)

  off = needs.size
  shifts = range_list(0, off)
  prove every shift, need in needs {
    owed.sum(row => ledger.owed_at(row, shift)) == need * length
  } by {
    shift_column(agreed.people, length, owed, shift)
  }

  prove every row in owed {
    shifts.sum(shift => ledger.owed_at(row, shift)) == length - ledger.owed_at(row, off)
  } by {
    ledger.sum_by_position(row)
  }

  sum_by_rows_or_columns(
    owed,
    shifts,
    (row, shift) => ledger.owed_at(row, shift),
    row => length - ledger.owed_at(row, off),
    shift => length * ledger.owed_at(needs, shift),
  )
  ledger.sum_by_position(needs)
  sum_scaled(
    shifts,
    length,
    shift => ledger.owed_at(needs, shift),
    shift => length * ledger.owed_at(needs, shift),
  )
  prove owed.sum(row => length - ledger.owed_at(row, off))
    == length * owed.size - owed.sum(row => ledger.owed_at(row, off))
  prove owed.sum(row => ledger.owed_at(row, off)) == (owed.size - needs.sum()) * length
}
