// Why a level ledger always holds a complete week. None of it is run.
part of ledger

spec fn vacancies(picks: [Int], needs: [Int]) -> Int {
  claim result >= 0

  range_list(0, needs.size).sum(duty => vacancies_at(picks, needs, duty))
}

spec fn vacancies_at(picks: [Int], needs: [Int], duty: Int) -> Int {
  max(owed_at(needs, duty) - staff(picks, duty), 0)
}

// `after` has one more person on the duty `gained` than `before`, and one fewer on `lost`.
spec fn is_passed_on(before: [Int], after: [Int], gained: Int, lost: Int, duties: Int) -> Bool {
  every duty in 0..duties {
    staff(after, duty) == staff(before, duty) + Int(duty == gained) - Int(duty == lost)
  }
}

spec fn is_in(set: [Bool], duty: Int) -> Bool { set.get(duty) else false }

// Nobody has moved, apart from people whose duty was in the set.
spec fn leaves_others(before: [Int], after: [Int], set: [Bool]) -> Bool {
  after.size == before.size
    and every person, duty in before { is_in(set, duty) or after[person] == duty }
}

// Everyone who's owed a turn at a duty in the set is already on one of those duties.
spec fn is_closed(owed: [List<Int>], picks: [Int], set: [Bool]) -> Bool {
  picks.size == owed.size and every person, row in owed {
    is_in(set, picks[person]) or every duty, turns in row { not is_in(set, duty) or turns <= 0 }
  }
}

// Adds up an amount for each duty in the set.
spec fn total(set: [Bool], amount: fn(Int) -> Int) -> Int {
  range_list(0, set.size).sum(duty => if is_in(set, duty) { amount(duty) } else { 0 })
}

proof fn one_vacancy_fewer(before: [Int], after: [Int], needs: [Int], gained: Int, lost: Int) {
  require 0 <= gained < needs.size, staff(before, gained) < needs[gained]
  require 0 <= lost < needs.size, staff(before, lost) > needs[lost]
  require is_passed_on(before, after, gained, lost, needs.size)
  claim vacancies(after, needs) < vacancies(before, needs)

  sum_differs_at(
    range_list(0, needs.size),
    gained,
    duty => vacancies_at(before, needs, duty),
    duty => vacancies_at(after, needs, duty),
  )
}

proof fn staff_of_set(picks: [Int], set: [Bool]) {
  claim total(set, duty => staff(picks, duty)) == picks.count(pick => is_in(set, pick))

  if picks.last() is some(last) {
    rest = picks[..picks.size - 1]
    staff_of_set(rest, set)
    if is_in(set, last) {
      sum_differs_at(
        range_list(0, set.size),
        last,
        duty => if is_in(set, duty) { staff(picks, duty) } else { 0 },
        duty => if is_in(set, duty) { staff(rest, duty) } else { 0 },
      )
    }
  }
}

pub proof fn sum_by_position(items: [Int]) {
  claim range_list(0, items.size).sum(at => owed_at(items, at)) == items.sum()

  if items.size > 0 { sum_by_position(items[..items.size - 1]) }
}

// A sum is smaller if one of its terms is, and none is larger.
proof fn sum_less(size: Int, at: Int, low: fn(Int) -> Int, high: fn(Int) -> Int) {
  require 0 <= at < size, low(at) < high(at), every other in 0..size { low(other) <= high(other) }
  claim range_list(0, size).sum(low) < range_list(0, size).sum(high)

  if at < size - 1 { sum_less(size - 1, at, low, high) }
}

// There are as many people as places, so if no duty has too few, none has too many.
proof fn none_short_is_full(ledger: Ledger, picks: [Int]) {
  require ledger.allows(picks), every duty, need in ledger.needs { staff(picks, duty) >= need }
  claim fills(picks, ledger.needs)

  duties = ledger.needs.size
  everything = range_list(0, duties).map(_ => true)
  staff_of_set(picks, everything)
  sum_by_position(ledger.needs)
  prove range_list(0, duties).sum(duty => staff(picks, duty)) == picks.size
  prove every at, need in ledger.needs { staff(picks, at) == need } by {
    if staff(picks, at) > need {
      sum_less(duties, at, duty => owed_at(ledger.needs, duty), duty => staff(picks, duty))
    }
  }
}

// Only the people on a closed set's duties are owed turns at them, and each at most one a week.
proof fn owed_in_closed_set(owed: [List<Int>], picks: [Int], set: [Bool], weeks: Int) {
  require is_closed(owed, picks, set)
  require every row in owed {
    row.size == set.size and row.sum() == weeks and every turns in row { turns >= 0 }
  }

  claim owed.sum(row => total(set, duty => owed_at(row, duty)))
    <= weeks * picks.count(pick => is_in(set, pick))

  if owed.last() is some(row) {
    last = owed.size - 1
    owed_in_closed_set(owed[..last], picks[..last], set, weeks)
    prove is_in(set, picks[last]) or total(set, duty => owed_at(row, duty)) <= 0
  }
}

// This is Hall's condition. A closed set has at least the people that it needs, so one that's short
// of people isn't closed.
proof fn someone_can_move(ledger: Ledger, picks: [Int], set: [Bool], short: Int) {
  require ledger.weeks > 0, set.size == ledger.needs.size
  require 0 <= short < set.size, set[short], staff(picks, short) < ledger.needs[short]
  require every duty, need in ledger.needs { not set[duty] or staff(picks, duty) <= need }
  claim not is_closed(ledger.owed, picks, set)

  if is_closed(ledger.owed, picks, set) {
    (owed, needs, weeks) = (ledger.owed, ledger.needs, ledger.weeks)
    duties = range_list(0, set.size)
    sum_less(
      set.size,
      short,
      duty => if is_in(set, duty) { staff(picks, duty) } else { 0 },
      duty => if is_in(set, duty) { owed_at(needs, duty) } else { 0 },
    )
    staff_of_set(picks, set)
    owed_in_closed_set(owed, picks, set, weeks)
    sum_by_rows_or_columns(
      owed,
      duties,
      (row, duty) => if is_in(set, duty) { owed_at(row, duty) } else { 0 },
      row => total(set, duty => owed_at(row, duty)),
      duty => if is_in(set, duty) { weeks * owed_at(needs, duty) } else { 0 },
    )
    sum_scaled(
      duties,
      weeks,
      duty => if is_in(set, duty) { owed_at(needs, duty) } else { 0 },
      duty => if is_in(set, duty) { weeks * owed_at(needs, duty) } else { 0 },
    )
  }
}

proof fn paid_on_duty(before: [List<Int>], picks: [Int], after: [List<Int>], duty: Int) {
  require is_paid(before, picks, after)
  claim after.sum(row => owed_at(row, duty))
    == before.sum(row => owed_at(row, duty)) - staff(picks, duty)

  last = picks.size - 1
  if last >= 0 {
    paid_on_duty(before[..last], picks[..last], after[..last], duty)
  }
}

pub proof fn is_in_range(ledger: Ledger) {
  require ledger.weeks > 0
  claim every row in ledger.owed {
    every turns in row { 0 <= turns <= ledger.weeks }
  }

  claim every need in ledger.needs { 0 <= need <= ledger.owed.size }

  prove every duty, need in ledger.needs { need >= 0 } by {
    prove ledger.owed.sum(row => owed_at(row, duty)) >= 0
  }
}
