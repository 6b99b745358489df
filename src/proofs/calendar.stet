// What a calendar's weeks owe to the cycle, and to the weeks before them. None of it is run.
part of calendar

spec fn is_cycle(planned: Rota, weeks: [Roster]) -> Bool {
  every at, week in weeks { week == planned.weeks[at % planned.weeks.size] }
}

// Two calendars with the same time away and named stand-ins in their first `end` weeks are the same
// in those weeks.
pub proof fn later_time_away_changes_no_week(one: Calendar, other: Calendar, end: Int) {
  require one.planned == other.planned, 0 <= end <= min(one.weeks.size, other.weeks.size)
  require one.away[..end] == other.away[..end]
  claim one.weeks[..end] == other.weeks[..end]

  if end > 0 { later_time_away_changes_no_week(one, other, end - 1) }
}
