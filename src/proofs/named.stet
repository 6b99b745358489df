// When named stand-ins are sure to get their shifts. None of it is run.
part of named

// Everyone has their usual duty, a week off, or the duty of someone who named them.
spec fn moves_only_stand_ins(week: Roster, usual: Roster, usable: [Arrangement]) -> Bool {
  week.duties.size == usual.duties.size and every person, duty in week.duties {
    duty == usual.duties[person] or duty == :off or any pair in usable {
      pair.stand_in == person and usual.duties.get(pair.person) == duty
    }
  }
}

spec fn are_one_to_one(arranged: [Arrangement]) -> Bool {
  every pair in arranged {
    every other in arranged {
      (pair.person == other.person) == (pair.stand_in == other.stand_in)
    }
  }
}

// Everyone who's away from a shift has named a stand-in of their own, who is free and may work it.
pub spec fn is_all_arranged(agreed: Agreement, usual: Roster, away: TimeAway) -> Bool {
  are_one_to_one(away.arranged)
    and every pair in away.arranged { away.is_away.get(pair.person) == true }
    and every person, duty in usual.duties {
      if away.is_away.get(person) == true and duty is :on(shift) {
        any pair in away.arranged {
          pair.person == person
            and usual.duties.get(pair.stand_in) is some(:off)
            and roster.may_work(agreed, away.is_away, pair.stand_in, shift)
        }
      }
    }
}

pub spec fn keeps_names(week: Roster, usual: Roster, arranged: [Arrangement]) -> Bool {
  every pair in arranged {
    if usual.duties.get(pair.person) is some(:on(shift)) { week.has_on(pair.stand_in, shift) }
  }
}

spec fn are_swaps(usable: [Arrangement], usual: Roster) -> Bool {
  are_one_to_one(usable) and every pair in usable {
    usual.duties.get(pair.person) is some(:on(_)) and usual.duties.get(pair.stand_in) is some(:off)
  }
}

spec fn has_swapped(week: Roster, usual: Roster, done: [Arrangement]) -> Bool {
  keeps_names(week, usual, done)
    and every pair in done { week.duties.get(pair.person) is some(:off) }
    and every shift: Int { week.staff(shift) == usual.staff(shift) }
    and every person, duty in usual.duties {
      week.duties.get(person) == duty
        or any pair in done { pair.person == person or pair.stand_in == person }
    }
}
