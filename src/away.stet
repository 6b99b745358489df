// Who is away, for which weeks, and who has agreed to stand in.
import time { Date }
import ./period { Period }

part proofs/away

// `person` and `stand_in` are positions in the table. Both days are included.
pub data Absence { person: Size, first_day: Date, last_day: Date, stand_in: Size? = none }
  where first_day.day_number() <= last_day.day_number()

// Whether one of the seven days of the week, counting from 0, is one of the days away.
pub spec fn Absence.touches(self, dates: Period, week: Int) -> Bool {
  start = dates.first_day.day_number() + 7 * week
  any day in start..start + 7 { @first_day.day_number() <= day <= @last_day.day_number() }
}

// Returns the first week that it touches, and the one after the last.
pub fn Absence.weeks_in(self, dates: Period) -> (Int, Int) {
  (max(dates.week_of(@first_day), 0), min(dates.week_of(@last_day) + 1, dates.weeks))
}

// `stand_in` has agreed to take whatever shift the cycle gives `person` in some week.
pub data Arrangement { person: Size, stand_in: Size }

// One week's time away.
pub data TimeAway {
  is_away: List<Bool>,          // by person
  arranged: List<Arrangement>,  // the names that count, in the file's order
}

// Someone is away for a week if they're away for any day of it. Only the first row that names a
// stand-in for them that week counts.
pub fn by_week(absences: [Absence], people: Size, dates: Period) -> List<TimeAway> {
  claim result.size == dates.weeks
  claim every week, away in result {
    away.is_away.size == people and every person in 0..people {
      away.is_away[person]
        == any absence in absences { absence.person == person and absence.touches(dates, week) }
    }
  }

  claim every week, away in result { away.arranged == arranged_in(absences, dates, week) }

  nobody = List.filled(people, false)
  var weeks = List.filled(dates.weeks, TimeAway { is_away: nobody, arranged: [] })
  var has_named = List.filled(people, List.filled(dates.weeks, false))  // by person, then by week
  for row, absence in absences {
    invariant are_marked(weeks, has_named)
    invariant every week, away in weeks { away.follows(absences[..row], people, dates, week) }

    (first, end) = absence.weeks_in(dates)
    for week in first..end {
      invariant are_marked(weeks, has_named)
      invariant every at, away in weeks {
        if first <= at < week {
          away.follows(absences[..row + 1], people, dates, at)
        } else {
          away.follows(absences[..row], people, dates, at)
        }
      }

      // After their first named row, a person's others add nothing to the week.
      if has_named[absence.person][week] { continue }
      weeks[week].is_away[absence.person] = true
      stand_in = absence.stand_in else continue
      has_named[absence.person][week] = true
      weeks[week].arranged.push(Arrangement { person: absence.person, stand_in })
    }
  }

  weeks
}
