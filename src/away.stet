// Who is away, for which weeks, and who has agreed to stand in.
import time { Date }
import ./period { Period }

// `person` and `stand_in` are positions in the table. Both days are included.
pub data Absence { person: Size, first_day: Date, last_day: Date, stand_in: Size? = none }
  where first_day.day_number() <= last_day.day_number()

// Whether one of the seven days of the week, counting from 0, is one of the days away.
pub spec fn Absence.touches(self, dates: Period, week: Int) -> Bool {
  start = dates.first_day.day_number() + 7 * week
  any day in start..start + 7 { @first_day.day_number() <= day <= @last_day.day_number() }
}

// Returns the first week that it touches, and the one after the last.
pub fn Absence.weeks_in(self, dates: Period) -> (Int, Int) {
  (max(dates.week_of(@first_day), 0), min(dates.week_of(@last_day) + 1, dates.weeks))
}

// Returns, for each week and then each person, whether they're away for any of it.
pub fn by_week(absences: [Absence], people: Size, dates: Period) -> List<List<Bool>> {
  claim result.size == dates.weeks
  claim every week, is_away in result {
    is_away.size == people and every person in 0..people {
      is_away[person]
        == any absence in absences { absence.person == person and absence.touches(dates, week) }
    }
  }

  var weeks = List.filled(dates.weeks, List.filled(people, false))
  for absence in absences {
    (first, end) = absence.weeks_in(dates)
    for week in first..end { weeks[week][absence.person] = true }
  }

  weeks
}

// `stand_in` has agreed to take whatever shift the cycle gives `person` in some week.
pub data Arrangement { person: Size, stand_in: Size }

// Of the rows that touch the week and name a stand-in, each person's first, in the file's order.
spec fn arranged_in(absences: [Absence], dates: Period, week: Int) -> [Arrangement] {
  last = absences.last() else return []
  earlier = arranged_in(absences[..absences.size - 1], dates, week)
  stand_in = last.stand_in else return earlier
  if last.touches(dates, week) and not earlier.any(other => other.person == last.person) {
    earlier + [Arrangement { person: last.person, stand_in }]
  } else {
    earlier
  }
}

spec fn are_marked(weeks: [List<Arrangement>], has_named: [List<Bool>], people: Int) -> Bool {
  has_named.size == weeks.size and every week, marks in has_named {
    marks.size == people and every person, is_marked in marks {
      is_marked == weeks[week].any(pair => pair.person == person)
    }
  }
}

pub fn arrangements_by_week(
  absences: [Absence],
  people: Size,
  dates: Period,
) -> List<List<Arrangement>> {
  claim result.size == dates.weeks
  claim every week, arranged in result { arranged == arranged_in(absences, dates, week) }

  var weeks = List.filled(dates.weeks, List<Arrangement>())
  var has_named = List.filled(dates.weeks, List.filled(people, false))
  for row, absence in absences {
    invariant are_marked(weeks, has_named, people)
    invariant every week, arranged in weeks {
      arranged == arranged_in(absences[..row], dates, week)
    }

    stand_in = absence.stand_in else continue
    (first, end) = absence.weeks_in(dates)
    for week in first..end {
      invariant are_marked(weeks, has_named, people)
      invariant every at, arranged in weeks {
        arranged
          == if first <= at < week {
            arranged_in(absences[..row + 1], dates, at)
          } else {
            arranged_in(absences[..row], dates, at)
          }
      }

      if has_named[week][absence.person] { continue }
      has_named[week][absence.person] = true
      weeks[week].push(Arrangement { person: absence.person, stand_in })
    }
  }

  weeks
}
