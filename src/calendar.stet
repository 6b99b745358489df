// Lays the cycle out over dated weeks. Each in turn has its time away covered, and then any earlier
// cover paid back.
import ./away { TimeAway }
import ./cover
import ./named
import ./payback
import ./period { Period }
import ./roster { Roster }
import ./rota { Rota }
import ./shortage { can_all_be_filled }
import ./situation { Situation }

part proofs/calendar

pub type Calendar {
  pub readonly planned: Rota,
  pub readonly dates: Period,
  pub readonly away: List<TimeAway>,  // by week
  pub readonly weeks: List<Roster>,
}
  claim @weeks.size == @dates.weeks and @away.size == @dates.weeks
  claim can_all_be_filled(@planned.agreed, @away)
  claim every at, week in @weeks { week.suits(@planned.agreed, @away[at].is_away) }
  claim every at, week in @weeks { week == next_week(@planned, @weeks[..at], @away[at]) }

pub fn of(planned: Rota, dates: Period, away: [TimeAway]) -> Calendar {
  proved require away.size == dates.weeks and can_all_be_filled(planned.agreed, away)
  claim result.planned == planned and result.dates == dates and result.away == away
  claim if every week in away { not week.is_away.has(true) } { is_cycle(planned, result.weeks) }

  var weeks = List<Roster>()
  for time_away in away { weeks.push(next_week(planned, weeks, time_away)) }
  Calendar { planned, dates, away, weeks }
}

pub fn next_week(planned: Rota, earlier: [Roster], away: TimeAway) -> Roster {
  proved require away.is_away.size == planned.agreed.people.size
  proved require roster.can_be_filled(planned.agreed, away.is_away)
  proved require every week in earlier { week.duties.size == planned.agreed.people.size }
  claim result.suits(planned.agreed, away.is_away)
  claim if is_cycle(planned, earlier) and not away.is_away.has(true) {
    result == planned.weeks[earlier.size % planned.weeks.size]
  }

  claim if named.is_all_arranged(planned.agreed, planned.week(earlier.size), away) {
    named.keeps_names(result, planned.week(earlier.size), away.arranged)
  }

  spec unpaid = cover.choose(Situation.after(planned, earlier, away))
  claim payback.keeps_named_on(unpaid, result, planned.week(earlier.size), away.arranged)
  claim payback.adds_no_third_hard_week(planned.agreed, earlier, unpaid, result)

  now = Situation.after(planned, earlier, away)
  payback.paid_back(now, cover.choose(now))
}
