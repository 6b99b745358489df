// Finds the weeks of a calendar that can't be filled.
import ./agreement { Agreement }
import ./away { TimeAway }
import ./cost { Cost }
import ./cover
import ./roster { Duty, Roster }

// A week that can't be filled, counting from 0, and the shifts that have too few people.
pub data Shortage { week: Size, shifts: List<Int> }

pub spec fn can_all_be_filled(agreed: Agreement, weeks: [TimeAway]) -> Bool {
  every away in weeks {
    away.is_away.size == agreed.people.size and roster.can_be_filled(agreed, away.is_away)
  }
}

// These don't depend on the cycle, so a calendar can be refused before that's worked out.
pub fn all(agreed: Agreement, weeks: [TimeAway]) -> List<Shortage> {
  proved require every away in weeks { away.is_away.size == agreed.people.size }
  claim every shortage in result {
    shortage.week < weeks.size and not roster.can_be_filled(agreed, weeks[shortage.week].is_away)
  }

  claim every week, away in weeks {
    roster.can_be_filled(agreed, away.is_away) or result.any(shortage => shortage.week == week)
  }

  var found = List<Shortage>()

  // Any start gives the same answer, and the week before leaves little to fill.
  var start = Roster { duties: List.filled(agreed.people.size, Duty.off) }
  for week, away in weeks {
    attempt = cover.fill(agreed, away.is_away, start, (_, _) => Cost {})
    if not attempt.short.is_empty() { found.push(Shortage { week, shifts: attempt.short }) }
    start = attempt.week
  }

  found
}
