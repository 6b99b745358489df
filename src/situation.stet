// What's known when a week of a calendar comes to be settled.
import ./agreement { Agreement }
import ./away { TimeAway }
import ./roster { Roster }
import ./rota { Rota }

// It has nothing on later time away, so that can't change this week.
pub data Situation {
  agreed: read Agreement,
  usual: read Roster,       // this week in the cycle
  next_usual: read Roster,  // the week after it in the cycle
  earlier: [Roster],        // the calendar's weeks so far
  extras: List<List<Int>>,  // what `extras_after` gives for those weeks
  away: read TimeAway,
}

pub fn Situation.after(planned: Rota, earlier: [Roster], away: TimeAway) -> Situation {
  proved require every week in earlier { week.duties.size == planned.agreed.people.size }

  Situation {
    agreed: planned.agreed,
    usual: planned.week(earlier.size),
    next_usual: planned.week(earlier.size + 1),
    earlier,
    extras: extras_after(planned, earlier),
    away,
  }
}

// The person's turns of the shift in these weeks, less those that the cycle gave them there.
spec fn extra(planned: Rota, weeks: [Roster], person: Int, shift: Int) -> Int {
  last = weeks.last() else return 0
  usual = planned.weeks[(weeks.size - 1) % planned.weeks.size]
  extra(planned, weeks[..weeks.size - 1], person, shift)
    + Int(last.has_on(person, shift))
    - Int(usual.has_on(person, shift))
}

spec fn are_extras(extras: [List<Int>], planned: Rota, weeks: [Roster]) -> Bool {
  extras.size == planned.agreed.people.size and every person, row in extras {
    row.size == planned.agreed.shifts.size
      and every shift, turns in row { turns == extra(planned, weeks, person, shift) }
  }
}

// Returns, for each person and then each shift, their turns less those that the cycle gave them.
pub fn extras_after(planned: Rota, weeks: [Roster]) -> List<List<Int>> {
  proved require every week in weeks { week.duties.size == planned.agreed.people.size }
  claim are_extras(result, planned, weeks)

  var extras = List.filled(planned.agreed.people.size, List.filled(planned.agreed.shifts.size, 0))
  for at, week in weeks {
    invariant are_extras(extras, planned, weeks[..at])

    usual = planned.week(at)
    for person, duty in week.duties {
      if duty == usual.duties[person] { continue }
      if duty is :on(shift) { extras[person][shift] += 1 }
      if usual.duties[person] is :on(shift) { extras[person][shift] -= 1 }
    }
  }

  extras
}
