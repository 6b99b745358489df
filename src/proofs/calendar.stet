// What a calendar's weeks owe to the cycle, and to the weeks before them. None of it is run.
part of calendar

spec fn is_cycle(planned: Rota, weeks: [Roster]) -> Bool {
  every at, week in weeks { week == planned.weeks[at % planned.weeks.size] }
}

// The person's turns of the shift in these weeks, less those that the cycle gave them there.
spec fn extra(planned: Rota, weeks: [Roster], person: Int, shift: Int) -> Int {
  last = weeks.last() else return 0
  usual = planned.weeks[(weeks.size - 1) % planned.weeks.size]
  extra(planned, weeks[..weeks.size - 1], person, shift)
    + Int(last.has_on(person, shift))
    - Int(usual.has_on(person, shift))
}

spec fn are_extras(extras: [List<Int>], planned: Rota, weeks: [Roster]) -> Bool {
  extras.size == planned.agreed.people.size and every person, row in extras {
    row.size == planned.agreed.shifts.size
      and every shift, turns in row { turns == extra(planned, weeks, person, shift) }
  }
}

spec fn owes_only_sharers(extras: [List<Int>], agreed: Agreement) -> Bool {
  every person, row in extras {
    every shift, turns in row { turns >= 0 or roster.has_share(agreed, person, shift) }
  }
}

spec fn are_all_level(extras: [List<Int>]) -> Bool {
  every row in extras {
    every turns in row { turns == 0 }
  }
}

// Everyone has their usual duty, a week off, or the duty of someone who named them.
spec fn moves_only_stand_ins(week: Roster, usual: Roster, usable: [Arrangement]) -> Bool {
  week.duties.size == usual.duties.size and every person, duty in week.duties {
    duty == usual.duties[person] or duty == :off or any pair in usable {
      pair.stand_in == person and usual.duties.get(pair.person) == duty
    }
  }
}

spec fn are_one_to_one(arranged: [Arrangement]) -> Bool {
  every pair in arranged {
    every other in arranged {
      (pair.person == other.person) == (pair.stand_in == other.stand_in)
    }
  }
}

// Everyone who's away from a shift has named a stand-in of their own, who is free and may work it.
spec fn is_all_arranged(
  agreed: Agreement,
  usual: Roster,
  is_away: [Bool],
  arranged: [Arrangement],
) -> Bool {
  are_one_to_one(arranged)
    and every pair in arranged { is_away.get(pair.person) == true }
    and every person, duty in usual.duties {
      if is_away.get(person) == true and duty is :on(shift) {
        any pair in arranged {
          pair.person == person
            and usual.duties.get(pair.stand_in) is some(:off)
            and roster.may_work(agreed, is_away, pair.stand_in, shift)
        }
      }
    }
}

spec fn keeps_names(week: Roster, usual: Roster, arranged: [Arrangement]) -> Bool {
  every pair in arranged {
    if usual.duties.get(pair.person) is some(:on(shift)) { week.has_on(pair.stand_in, shift) }
  }
}

// Whoever was on a shift that they were named for is still on it.
spec fn keeps_named_on(
  before: Roster,
  after: Roster,
  usual: Roster,
  arranged: [Arrangement],
) -> Bool {
  every pair in arranged {
    if usual.duties.get(pair.person) is some(:on(shift)) and before.has_on(pair.stand_in, shift) {
      after.has_on(pair.stand_in, shift)
    }
  }
}

spec fn works_hard_shift(agreed: Agreement, week: Roster?, person: Int) -> Bool {
  week is some(worked)
    and worked.duties.get(person) is some(:on(at))
    and agreed.shifts.get(at) is some(shift)
    and shift.is_hard
}

// Whoever has a hard shift in `after`, straight after two hard weeks, already had it in `before`.
spec fn adds_no_third_hard_week(
  agreed: Agreement,
  earlier: [Roster],
  before: Roster,
  after: Roster,
) -> Bool {
  every person, duty in after.duties {
    if works_hard_shift(agreed, earlier.get(earlier.size - 2), person)
        and works_hard_shift(agreed, earlier.get(earlier.size - 1), person)
        and works_hard_shift(agreed, after, person) {
      before.duties.get(person) == duty
    }
  }
}

spec fn are_swaps(usable: [Arrangement], usual: Roster) -> Bool {
  are_one_to_one(usable) and every pair in usable {
    usual.duties.get(pair.person) is some(:on(_)) and usual.duties.get(pair.stand_in) is some(:off)
  }
}

spec fn has_swapped(week: Roster, usual: Roster, done: [Arrangement]) -> Bool {
  keeps_names(week, usual, done)
    and every pair in done { week.duties.get(pair.person) is some(:off) }
    and every shift: Int { week.staff(shift) == usual.staff(shift) }
    and every person, duty in usual.duties {
      week.duties.get(person) == duty
        or any pair in done { pair.person == person or pair.stand_in == person }
    }
}

// Two calendars with the same time away and named stand-ins in their first `end` weeks are the same
// in those weeks.
pub proof fn later_time_away_changes_no_week(one: Calendar, other: Calendar, end: Int) {
  require one.planned == other.planned, 0 <= end <= min(one.weeks.size, other.weeks.size)
  require one.away[..end] == other.away[..end]
  claim one.weeks[..end] == other.weeks[..end]

  if end > 0 { later_time_away_changes_no_week(one, other, end - 1) }
}
