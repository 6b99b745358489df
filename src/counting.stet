// What any cycle that honors an agreement shows about its shares. None of it is run.
import ./agreement { Agreement }
import ./balance
import ./roster { Roster, honors }

// Counts the cycle's turns in two ways: week by week, and share by share.
pub proof fn shares_add_up(agreed: Agreement, cycle: [Roster], length: Int) {
  require honors(agreed, cycle), length > 0, agreed.fits(length)
  claim balance.adds_up(agreed, length)

  prove every at, shift in agreed.shifts {
    balance.owed_on_shift(agreed, at, length) == shift.need * length
  } by {
    shift_adds_up(agreed, cycle, length, at)
  }

  prove every at, person in agreed.people { balance.owed_by_person(person, length) <= length } by {
    person_adds_up(agreed, cycle, length, at)
  }
}

spec fn worked(cycle: [Roster], person: Int, shift: Int) -> Int {
  cycle.count(week => week.has_on(person, shift))
}

spec fn turn(week: Roster, person: Int, shift: Int) -> Int {
  if week.has_on(person, shift) { 1 } else { 0 }
}

proof fn worked_is_sum(cycle: [Roster], person: Int, shift: Int) {
  claim worked(cycle, person, shift) == cycle.sum(week => turn(week, person, shift))
}

proof fn in_proportion(agreed: Agreement, cycle: [Roster], length: Int, person: Int, shift: Int) {
  require honors(agreed, cycle), length > 0, agreed.fits(length)
  require 0 <= person < agreed.people.size, 0 <= shift < agreed.shifts.size
  claim length * worked(cycle, person, shift)
    == cycle.size * agreed.people[person].shares[shift].owed_in(length)
}

// If the items of a list are in proportion to a function of their positions, so are the sums.
proof fn sums_in_proportion<T: Exact>(
  items: [T],
  a: Int,
  of_position: fn(Int) -> Int,
  b: Int,
  of_item: fn(T) -> Int,
) {
  require every at, item in items { a * of_position(at) == b * of_item(item) }
  claim a * range_list(0, items.size).sum(of_position) == b * items.sum(of_item)

  if items.size > 0 {
    sums_in_proportion(items[..items.size - 1], a, of_position, b, of_item)
  }
}

proof fn one_turn_at_most(week: Roster, person: Int, shifts: Int) {
  require shifts >= 0
  claim range_list(0, shifts).sum(shift => turn(week, person, shift))
    == if week.duties.get(person) is some(:on(given)) and given < shifts { 1 } else { 0 }

  if shifts > 0 { one_turn_at_most(week, person, shifts - 1) }
}

proof fn shift_adds_up(agreed: Agreement, cycle: [Roster], length: Int, shift: Int) {
  require honors(agreed, cycle), length > 0, agreed.fits(length), 0 <= shift < agreed.shifts.size
  claim balance.owed_on_shift(agreed, shift, length) == agreed.shifts[shift].need * length

  people = range_list(0, agreed.people.size)
  need = agreed.shifts[shift].need

  sum_by_rows_or_columns(
    cycle,
    people,
    (week, person) => turn(week, person, shift),
    _ => need,
    person => worked(cycle, person, shift),
  )
  prove cycle.sum(_ => need) == cycle.size * need

  prove every at, person in agreed.people {
    length * worked(cycle, at, shift) == cycle.size * balance.owed(person, shift, length)
  } by {
    in_proportion(agreed, cycle, length, at, shift)
  }

  sums_in_proportion(
    agreed.people,
    length,
    person => worked(cycle, person, shift),
    cycle.size,
    person => balance.owed(person, shift, length),
  )
}

proof fn person_adds_up(agreed: Agreement, cycle: [Roster], length: Int, person: Int) {
  require honors(agreed, cycle), length > 0, agreed.fits(length), 0 <= person < agreed.people.size
  claim balance.owed_by_person(agreed.people[person], length) <= length

  shifts = range_list(0, agreed.shifts.size)
  shares = agreed.people[person].shares
  prove every shift in shifts {
    worked(cycle, person, shift) == cycle.sum(week => turn(week, person, shift))
  } by {
    worked_is_sum(cycle, person, shift)
  }

  prove every week in cycle { shifts.sum(shift => turn(week, person, shift)) <= 1 } by {
    one_turn_at_most(week, person, agreed.shifts.size)
  }

  sum_by_rows_or_columns(
    cycle,
    shifts,
    (week, shift) => turn(week, person, shift),
    week => shifts.sum(shift => turn(week, person, shift)),
    shift => worked(cycle, person, shift),
  )
  prove shifts.sum(shift => worked(cycle, person, shift)) <= cycle.size

  prove every shift, share in shares {
    length * worked(cycle, person, shift) == cycle.size * share.owed_in(length)
  } by {
    in_proportion(agreed, cycle, length, person, shift)
  }

  sums_in_proportion(
    shares,
    length,
    shift => worked(cycle, person, shift),
    cycle.size,
    share => share.owed_in(length),
  )
}
