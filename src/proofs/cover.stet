// Why a place that no chain can fill is one that no roster can. None of it is run.
part of cover

// `after` has one more person on the shift `gained` than `before`, and one fewer on `lost`.
spec fn is_passed_on(before: Roster, after: Roster, gained: Int, lost: Int, shifts: Int) -> Bool {
  every shift in 0..shifts {
    after.staff(shift) == before.staff(shift) + Int(shift == gained) - Int(shift == lost)
  }
}

spec fn is_reached(chains: [Chain?], shift: Int) -> Bool { chains.get(shift) is some(some(_)) }

// Where a duty's chain is kept. The last place is for a week off.
spec fn slot(duty: Duty, off: Int) -> Int {
  if duty is :on(shift) { Int(shift) } else { off }
}

// Nobody has moved, apart from people whose duty has been reached.
spec fn leaves_others(before: Roster, after: Roster, chains: [Chain?]) -> Bool {
  after.duties.size == before.duties.size and every person, duty in before.duties {
    is_reached(chains, slot(duty, chains.size - 1)) or after.duties[person] == duty
  }
}

// Each chain keeps to the rules, and leaves the empty place where it says.
spec fn are_sound(
  chains: [Chain?],
  agreed: Agreement,
  is_away: [Bool],
  week: Roster,
  short: Int,
) -> Bool {
  chains.size == agreed.shifts.size + 1
    and is_reached(chains, short)
    and every vacated, found in chains {
      if found is some(chain) {
        chain.week.is_allowed(agreed, is_away)
          and is_passed_on(week, chain.week, short, vacated, agreed.shifts.size)
          and leaves_others(week, chain.week, chains)
      }
    }
}

// Of the first `people` people, all who may work the shift have a duty that's been reached.
spec fn is_explored(
  chains: [Chain?],
  agreed: Agreement,
  is_away: [Bool],
  week: Roster,
  shift: Int,
  people: Int,
) -> Bool {
  every person, duty in week.duties {
    if person < people and roster.may_work(agreed, is_away, person, shift) {
      is_reached(chains, slot(duty, chains.size - 1))
    }
  }
}

spec fn is_on_one_of(duty: Duty, chains: [Chain?], shifts: Int) -> Bool {
  duty is :on(shift) and shift < shifts and is_reached(chains, shift)
}

// `week` has fewer people than `full` on the reached shifts, counting up to `shifts` of them.
proof fn fewer_on_reached(week: Roster, full: Roster, chains: [Chain?], short: Int, shifts: Int) {
  require shifts >= 0, every shift in 0..shifts { week.staff(shift) <= full.staff(shift) }
  require is_reached(chains, short), week.staff(short) < full.staff(short)
  claim week.duties.count(duty => is_on_one_of(duty, chains, shifts)) + Int(short < shifts)
    <= full.duties.count(duty => is_on_one_of(duty, chains, shifts))

  if shifts > 0 {
    fewer_on_reached(week, full, chains, short, shifts - 1)
    one_more_shift(week.duties, chains, shifts)
    one_more_shift(full.duties, chains, shifts)
  }
}

proof fn one_more_shift(duties: [Duty], chains: [Chain?], shifts: Int) {
  require shifts > 0
  claim duties.count(duty => is_on_one_of(duty, chains, shifts))
    == duties.count(duty => is_on_one_of(duty, chains, shifts - 1))
      + if is_reached(chains, shifts - 1) {
        duties.count(duty => duty is :on(given) and given == shifts - 1)
      } else {
        0
      }

  if duties.size > 0 { one_more_shift(duties[..duties.size - 1], chains, shifts) }
}

proof fn no_more_on_reached(one: [Duty], other: [Duty], chains: [Chain?], shifts: Int) {
  require one.size == other.size,
    every person, duty in one {
      if is_on_one_of(duty, chains, shifts) { is_on_one_of(other[person], chains, shifts) }
    }

  claim one.count(duty => is_on_one_of(duty, chains, shifts))
    <= other.count(duty => is_on_one_of(duty, chains, shifts))

  if one.size > 0 {
    no_more_on_reached(one[..one.size - 1], other[..one.size - 1], chains, shifts)
  }
}

// This is Hall's condition. Everyone who may work a reached shift is already on one, and they're
// still too few.
proof fn no_roster_suits(
  agreed: Agreement,
  is_away: [Bool],
  week: Roster,
  short: Int,
  chains: [Chain?],
  other: Roster,
) {
  require week.is_allowed(agreed, is_away), week.is_within_needs(agreed)
  require 0 <= short < agreed.shifts.size, week.staff(short) < agreed.shifts[short].need
  require chains.size == agreed.shifts.size + 1, is_reached(chains, short)
  require not is_reached(chains, agreed.shifts.size)
  require every shift in 0..agreed.shifts.size {
    if is_reached(chains, shift) {
      is_explored(chains, agreed, is_away, week, shift, week.duties.size)
    }
  }

  claim not other.suits(agreed, is_away)

  if other.suits(agreed, is_away) {
    fewer_on_reached(week, other, chains, short, agreed.shifts.size)
    no_more_on_reached(other.duties, week.duties, chains, agreed.shifts.size)
  }
}
