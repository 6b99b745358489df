// Who is away, and for which weeks.
import time { Date }
import ./period { Period }

// `person` is a position in the table. Both days are included.
pub data Absence { person: Size, first_day: Date, last_day: Date }
  where first_day.day_number() <= last_day.day_number()

// Whether one of the seven days of the week, counting from 0, is one of the days away.
pub spec fn Absence.touches(self, dates: Period, week: Int) -> Bool {
  start = dates.first_day.day_number() + 7 * week
  any day in start..start + 7 { @first_day.day_number() <= day <= @last_day.day_number() }
}

// Returns, for each week and then each person, whether they're away for any of it.
pub fn by_week(absences: [Absence], people: Size, dates: Period) -> List<List<Bool>> {
  claim result.size == dates.weeks
  claim every week, is_away in result {
    is_away.size == people and every person in 0..people {
      is_away[person]
        == any absence in absences { absence.person == person and absence.touches(dates, week) }
    }
  }

  var weeks = List.filled(dates.weeks, List.filled(people, false))
  for absence in absences {
    first = max(dates.week_of(absence.first_day), 0)
    end = min(dates.week_of(absence.last_day) + 1, dates.weeks)
    for week in first..end { weeks[week][absence.person] = true }
  }

  weeks
}
