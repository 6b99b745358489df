// Why no trade can break the agreement, whatever it costs. None of it is run.
part of spread

spec fn staff(duties: [Duty], duty: Duty) -> Int { duties.count(given => given == duty) }

spec fn is_staffed_alike(now: [Duty], then: [Duty]) -> Bool {
  now.size == then.size and every duty: Duty { staff(now, duty) == staff(then, duty) }
}

// How many of these people have the duty.
spec fn among(people: [Int], duties: [Duty], duty: Duty) -> Int {
  people.count(person => duties.get(person) is some(given) and given == duty)
}

spec fn is_group(people: [Int], team: Int) -> Bool {
  every at, person in people {
    0 <= person < team and every earlier in 0..at { people[earlier] != person }
  }
}

// Between them, these people have the same duties in both weeks.
spec fn can_swap(now: [Duty], then: [Duty], people: [Int]) -> Bool {
  is_group(people, now.size)
    and every duty: Duty { among(people, now, duty) == among(people, then, duty) }
}

spec fn Trade.is_even(self, weeks: [Roster]) -> Bool {
  @week < weeks.size
    and @other_week < weeks.size
    and @week != @other_week
    and weeks[@week].duties.size == weeks[@other_week].duties.size
    and can_swap(weeks[@week].duties, weeks[@other_week].duties, @people)
}

// `after` is `own`, except that these people have their duties from `other`.
spec fn is_mixed(own: [Duty], other: [Duty], people: [Int], after: [Duty]) -> Bool {
  own.size == after.size and other.size == after.size and every person, duty in after {
    duty == if people.has(person) { other[person] } else { own[person] }
  }
}

// These people have made the trade, and nothing else has changed.
spec fn is_swapped(trade: Trade, people: [Int], before: [Roster], after: [Roster]) -> Bool {
  (a, b) = (trade.week, trade.other_week)
  after.size == before.size
    and a < before.size
    and b < before.size
    and is_mixed(before[a].duties, before[b].duties, people, after[a].duties)
    and is_mixed(before[b].duties, before[a].duties, people, after[b].duties)
    and every at, week in after { at == a or at == b or week == before[at] }
}

// Each of the people would take over the next one's duty, and no two have the same duty now.
spec fn is_chain(now: [Duty], then: [Duty], people: [Int]) -> Bool {
  now.size == then.size
    and every person in people { 0 <= person < now.size }
    and every at in 1..people.size { then[people[at - 1]] == now[people[at]] }
    and every at, person in people {
      every earlier in 0..at { now[people[earlier]] != now[person] }
    }
}

proof fn chain_fits_team(now: [Duty], then: [Duty], people: [Int]) {
  require is_chain(now, then, people)
  claim people.size <= now.size

  pigeonhole_in_range(people, person => person, 0, now.size)
}

// If this person would take on a duty by swapping weeks, someone else would give it up.
proof fn someone_gives_up(now: [Duty], then: [Duty], person: Int) {
  require is_staffed_alike(now, then), 0 <= person < now.size, now[person] != then[person]
  claim any at in 0..now.size { now[at] == then[person] and then[at] != then[person] }
}

proof fn along_chain(now: [Duty], then: [Duty], people: [Int], duty: Duty) {
  require people.size > 0, is_chain(now, then, people)
  claim among(people, now, duty) - Int(now[people[0]] == duty)
    == among(people, then, duty) - Int(then[people[people.size - 1]] == duty)

  if people.size > 1 { along_chain(now, then, people[..people.size - 1], duty) }
}

proof fn ring_can_swap(now: [Duty], then: [Duty], people: [Int]) {
  require people.size > 0, is_chain(now, then, people)
  require then[people[people.size - 1]] == now[people[0]]
  claim can_swap(now, then, people)

  prove every duty: Duty { among(people, now, duty) == among(people, then, duty) } by {
    along_chain(now, then, people, duty)
  }
}

proof fn among_first(duties: [Duty], people: [Int], duty: Duty) {
  require people.size <= duties.size, every at, person in people { person == at }
  claim among(people, duties, duty) == staff(duties[..people.size], duty)

  if people.size > 0 { among_first(duties, people[..people.size - 1], duty) }
}

proof fn everyone_can_swap(now: [Duty], then: [Duty], everyone: [Int]) {
  require is_staffed_alike(now, then)
  require everyone.size == now.size, every at, person in everyone { person == at }
  claim can_swap(now, then, everyone)

  prove every duty: Duty { among(everyone, now, duty) == among(everyone, then, duty) } by {
    among_first(now, everyone, duty)
  }
}

spec fn on_shift(duties: [Duty], shift: Int) -> Int {
  duties.count(duty => duty is :on(given) and given == shift)
}

proof fn the_rest_are_off(duties: [Duty], shifts: Int) {
  require shifts >= 0,
    every duty in duties {
      if duty is :on(shift) { shift < shifts }
    }

  claim staff(duties, :off) + range_list(0, shifts).sum(shift => on_shift(duties, shift))
    == duties.size

  if duties.last() is some(last) {
    rest = duties[..duties.size - 1]
    the_rest_are_off(rest, shifts)

    if last is :on(given) {
      sum_differs_at(
        range_list(0, shifts),
        given,
        shift => on_shift(duties, shift),
        shift => on_shift(rest, shift),
      )
    }
  }
}

proof fn staffed_alike(agreed: Agreement, one: Roster, other: Roster) {
  require one.is_complete(agreed), other.is_complete(agreed)
  claim is_staffed_alike(one.duties, other.duties)

  the_rest_are_off(one.duties, agreed.shifts.size)
  the_rest_are_off(other.duties, agreed.shifts.size)

  prove every duty: Duty { staff(one.duties, duty) == staff(other.duties, duty) } by {
    if duty is :on(shift) {
      prove staff(one.duties, duty) == on_shift(one.duties, shift)
      prove staff(other.duties, duty) == on_shift(other.duties, shift)
    }
  }
}

proof fn all_staffed_alike(agreed: Agreement, weeks: [Roster]) {
  require every week in weeks { week.is_complete(agreed) }
  claim every one in weeks {
    every other in weeks { is_staffed_alike(one.duties, other.duties) }
  }

  prove every one in weeks {
    every other in weeks { is_staffed_alike(one.duties, other.duties) }
  } by {
    staffed_alike(agreed, one, other)
  }
}

proof fn staff_after_mix(own: [Duty], other: [Duty], people: [Int], after: [Duty], duty: Duty) {
  require is_group(people, own.size), is_mixed(own, other, people, after)
  decreases people.size
  claim staff(after, duty)
    == staff(own, duty) - among(people, own, duty) + among(people, other, duty)

  if people.last() is some(last) {
    rest = people[..people.size - 1]
    staff_after_mix(own, other, rest, after.with_item_at(last, own[last]), duty)
  }
}

proof fn stays_complete(
  agreed: Agreement,
  own: Roster,
  other: Roster,
  people: [Int],
  after: Roster,
) {
  require own.is_complete(agreed), other.is_complete(agreed)
  require can_swap(own.duties, other.duties, people),
    is_mixed(own.duties, other.duties, people, after.duties)
  claim after.is_complete(agreed)

  prove every shift in 0..agreed.shifts.size {
    on_shift(after.duties, shift) == on_shift(own.duties, shift)
  } by {
    if shift <= u32.max_value() {
      duty = Duty.on(u32(shift))
      staff_after_mix(own.duties, other.duties, people, after.duties, duty)
    }
  }
}

proof fn trade_keeps_agreement(agreed: Agreement, trade: Trade, before: [Roster], after: [Roster]) {
  require roster.honors(agreed, before), trade.is_even(before)
  require is_swapped(trade, trade.people, before, after)
  claim roster.honors(agreed, after)

  (a, b) = (trade.week, trade.other_week)

  // Only these two weeks change, and each keeps its staff.
  stays_complete(agreed, before[a], before[b], trade.people, after[a])
  stays_complete(agreed, before[b], before[a], trade.people, after[b])
  prove after == before.with_item_at(a, after[a]).with_item_at(b, after[b])
  prove every person in 0..agreed.people.size {
    every shift in 0..agreed.shifts.size {
      after.count(week => week.has_on(person, shift))
        == before.count(week => week.has_on(person, shift))
    }
  }
}
