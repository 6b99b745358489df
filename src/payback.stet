// Pays cover back, by having those who are ahead on a shift hand it to those who are owed it.
//
// There are two exceptions. Nobody hands over a shift that they've been named for, and nobody is
// given a hard shift straight after two hard weeks.
import ./agreement { Agreement }
import ./away { Arrangement }
import ./named
import ./roster { Roster }
import ./situation { Situation }

part proofs/payback

// `week` already has its cover. This goes through the shifts, and their people, in table order.
pub fn paid_back(now: Situation, take week: Roster) -> Roster {
  proved require week.suits(now.agreed, now.away.is_away)
  proved require now.extras.size == now.agreed.people.size
  proved require owes_only_sharers(now.extras, now.agreed)
  claim result.suits(now.agreed, now.away.is_away)
  claim if are_all_level(now.extras) { result == old week }
  claim keeps_named_on(old week, result, now.usual, now.away.arranged)
  claim adds_no_third_hard_week(now.agreed, now.earlier, old week, result)

  // A stand-in, named or not, never hands the shift on.
  claim every person, duty in (old week).duties {
    if duty != :off and now.usual.duties.get(person) != duty { result.duties[person] == duty }
  }

  for shift in 0..now.agreed.shifts.size {
    for giver, duty in now.usual.duties {
      if duty.is_on(shift) and may_give(now, week, giver, shift) {
        taker = most_owed(now, week, shift) else break
        week.duties.swap(giver, taker)
      }
    }
  }

  week
}

// `shift` is the one that the cycle gives them.
fn may_give(now: Situation, week: Roster, person: Int, shift: Size) -> Bool {
  week.duties[person].is_on(shift)
    and now.extras[person][shift] > 0
    and not named.is_named_for(now, person, shift)
}

fn may_take(now: Situation, week: Roster, person: Int, shift: Size) -> Bool {
  week.duties[person] == :off
    and not now.away.is_away[person]
    and not (now.agreed.shifts[shift].is_hard and had_two_hard_weeks(now, person))
}

fn had_two_hard_weeks(now: Situation, person: Int) -> Bool {
  now.earlier.size >= 2
    and now.earlier.last_items(2).all(week => week.duties[person].is_hard(now.agreed.shifts))
}

// Of those who are owed the shift and may take it, returns the first with the lowest extra.
fn most_owed(now: Situation, week: Roster, shift: Size) -> Int? {
  claim if result is some(person) {
    0 <= person < week.duties.size
      and week.duties[person] == :off
      and now.away.is_away.get(person) is some(false)
      and now.extras.get(person) is some(row)
      and row.get(shift) is some(turns)
      and turns < 0
  }

  claim if result is some(person)
      and now.agreed.shifts.get(shift) is some(taken)
      and taken.is_hard {
    not is_due_a_rest(now.agreed, now.earlier, person)
  }

  var found: Int? = none, lowest = 0
  for person, extras in now.extras {
    if extras[shift] < lowest and may_take(now, week, person, shift) {
      found = person
      lowest = extras[shift]
    }
  }

  found
}
