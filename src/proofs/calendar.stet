// What a calendar's weeks owe to the cycle, and to the weeks before them. None of it is run.
part of calendar

spec fn can_all_be_filled(agreed: Agreement, away: [List<Bool>]) -> Bool {
  every is_away in away {
    is_away.size == agreed.people.size and roster.can_be_filled(agreed, is_away)
  }
}

spec fn is_cycle(planned: Rota, weeks: [Roster]) -> Bool {
  every at, week in weeks { week == planned.weeks[at % planned.weeks.size] }
}

// The person's turns of the shift in these weeks, less those that the cycle gave them there.
spec fn extra(planned: Rota, weeks: [Roster], person: Int, shift: Int) -> Int {
  last = weeks.last() else return 0
  usual = planned.weeks[(weeks.size - 1) % planned.weeks.size]
  extra(planned, weeks[..weeks.size - 1], person, shift)
    + Int(last.has_on(person, shift))
    - Int(usual.has_on(person, shift))
}

spec fn are_extras(extras: [List<Int>], planned: Rota, weeks: [Roster]) -> Bool {
  extras.size == planned.agreed.people.size and every person, row in extras {
    row.size == planned.agreed.shifts.size
      and every shift, turns in row { turns == extra(planned, weeks, person, shift) }
  }
}

spec fn owes_only_sharers(extras: [List<Int>], agreed: Agreement) -> Bool {
  every person, row in extras {
    every shift, turns in row { turns >= 0 or roster.has_share(agreed, person, shift) }
  }
}

spec fn are_all_level(extras: [List<Int>]) -> Bool {
  every row in extras {
    every turns in row { turns == 0 }
  }
}

// Two calendars with the same time away and named stand-ins in their first `end` weeks are the same
// in those weeks.
pub proof fn later_time_away_changes_no_week(one: Calendar, other: Calendar, end: Int) {
  require one.planned == other.planned, 0 <= end <= min(one.weeks.size, other.weeks.size)
  require one.away[..end] == other.away[..end], one.arranged[..end] == other.arranged[..end]
  claim one.weeks[..end] == other.weeks[..end]

  if end > 0 { later_time_away_changes_no_week(one, other, end - 1) }
}
