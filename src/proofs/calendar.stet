// What a calendar's weeks owe to the cycle, and to the weeks before them. None of it is run.
part of calendar

spec fn is_cycle(planned: Rota, weeks: [Roster]) -> Bool {
  every at, week in weeks { week == planned.weeks[at % planned.weeks.size] }
}

// Everyone has their usual duty, a week off, or the duty of someone who named them.
spec fn moves_only_stand_ins(week: Roster, usual: Roster, usable: [Arrangement]) -> Bool {
  week.duties.size == usual.duties.size and every person, duty in week.duties {
    duty == usual.duties[person] or duty == :off or any pair in usable {
      pair.stand_in == person and usual.duties.get(pair.person) == duty
    }
  }
}

spec fn are_one_to_one(arranged: [Arrangement]) -> Bool {
  every pair in arranged {
    every other in arranged {
      (pair.person == other.person) == (pair.stand_in == other.stand_in)
    }
  }
}

// Everyone who's away from a shift has named a stand-in of their own, who is free and may work it.
spec fn is_all_arranged(
  agreed: Agreement,
  usual: Roster,
  is_away: [Bool],
  arranged: [Arrangement],
) -> Bool {
  are_one_to_one(arranged)
    and every pair in arranged { is_away.get(pair.person) == true }
    and every person, duty in usual.duties {
      if is_away.get(person) == true and duty is :on(shift) {
        any pair in arranged {
          pair.person == person
            and usual.duties.get(pair.stand_in) is some(:off)
            and roster.may_work(agreed, is_away, pair.stand_in, shift)
        }
      }
    }
}

spec fn keeps_names(week: Roster, usual: Roster, arranged: [Arrangement]) -> Bool {
  every pair in arranged {
    if usual.duties.get(pair.person) is some(:on(shift)) { week.has_on(pair.stand_in, shift) }
  }
}

spec fn are_swaps(usable: [Arrangement], usual: Roster) -> Bool {
  are_one_to_one(usable) and every pair in usable {
    usual.duties.get(pair.person) is some(:on(_)) and usual.duties.get(pair.stand_in) is some(:off)
  }
}

spec fn has_swapped(week: Roster, usual: Roster, done: [Arrangement]) -> Bool {
  keeps_names(week, usual, done)
    and every pair in done { week.duties.get(pair.person) is some(:off) }
    and every shift: Int { week.staff(shift) == usual.staff(shift) }
    and every person, duty in usual.duties {
      week.duties.get(person) == duty
        or any pair in done { pair.person == person or pair.stand_in == person }
    }
}

// Two calendars with the same time away and named stand-ins in their first `end` weeks are the same
// in those weeks.
pub proof fn later_time_away_changes_no_week(one: Calendar, other: Calendar, end: Int) {
  require one.planned == other.planned, 0 <= end <= min(one.weeks.size, other.weeks.size)
  require one.away[..end] == other.away[..end]
  claim one.weeks[..end] == other.weeks[..end]

  if end > 0 { later_time_away_changes_no_week(one, other, end - 1) }
}
