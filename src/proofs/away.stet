// What the away file's rows come to in one week. None of it is run.
part of away

// Of the rows that touch the week and name a stand-in, each person's first, in the file's order.
spec fn arranged_in(absences: [Absence], dates: Period, week: Int) -> [Arrangement] {
  last = absences.last() else return []
  earlier = arranged_in(absences[..absences.size - 1], dates, week)
  stand_in = last.stand_in else return earlier
  if last.touches(dates, week) and not earlier.any(other => other.person == last.person) {
    earlier + [Arrangement { person: last.person, stand_in }]
  } else {
    earlier
  }
}

spec fn TimeAway.follows(self, absences: [Absence], people: Int, dates: Period, week: Int) -> Bool {
  @arranged == arranged_in(absences, dates, week)
    and @is_away.size == people
    and every person, is_away in @is_away {
      is_away
        == any absence in absences { absence.person == person and absence.touches(dates, week) }
    }
}

spec fn are_marked(weeks: [TimeAway], has_named: [List<Bool>]) -> Bool {
  every person, marks in has_named {
    marks.size == weeks.size and every week, is_marked in marks {
      is_marked == weeks[week].arranged.any(pair => pair.person == person)
        and (not is_marked or weeks[week].is_away.get(person) == true)
    }
  }
}
