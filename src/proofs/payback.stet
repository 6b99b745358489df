// What paying back relies on, and what it leaves alone. None of it is run.
part of payback

spec fn owes_only_sharers(extras: [List<Int>], agreed: Agreement) -> Bool {
  every person, row in extras {
    every shift, turns in row { turns >= 0 or roster.has_share(agreed, person, shift) }
  }
}

spec fn are_all_level(extras: [List<Int>]) -> Bool {
  every row in extras {
    every turns in row { turns == 0 }
  }
}

// Whoever was on a shift that they were named for is still on it.
pub spec fn keeps_named_on(
  before: Roster,
  after: Roster,
  usual: Roster,
  arranged: [Arrangement],
) -> Bool {
  every pair in arranged {
    if usual.duties.get(pair.person) is some(:on(shift)) and before.has_on(pair.stand_in, shift) {
      after.has_on(pair.stand_in, shift)
    }
  }
}

spec fn works_hard_shift(agreed: Agreement, week: Roster?, person: Int) -> Bool {
  week is some(worked)
    and worked.duties.get(person) is some(:on(at))
    and agreed.shifts.get(at) is some(shift)
    and shift.is_hard
}

spec fn is_due_a_rest(agreed: Agreement, earlier: [Roster], person: Int) -> Bool {
  works_hard_shift(agreed, earlier.get(earlier.size - 2), person)
    and works_hard_shift(agreed, earlier.get(earlier.size - 1), person)
}

// Whoever has a hard shift in `after`, straight after two hard weeks, already had it in `before`.
pub spec fn adds_no_third_hard_week(
  agreed: Agreement,
  earlier: [Roster],
  before: Roster,
  after: Roster,
) -> Bool {
  every person, duty in after.duties {
    if is_due_a_rest(agreed, earlier, person) and works_hard_shift(agreed, after, person) {
      before.duties.get(person) == duty
    }
  }
}
