// Lays the cycle out over dated weeks, covers time away, and pays the cover back.
import ./agreement { Agreement }
import ./away { Arrangement, TimeAway }
import ./cover { Cost }
import ./drift { Scope }
import ./period { Period }
import ./roster { Duty, Roster }
import ./rota { Rota }
import ./shortage { can_all_be_filled }

part proofs/calendar

pub type Calendar {
  pub readonly planned: Rota,
  pub readonly dates: Period,
  pub readonly away: List<TimeAway>,  // by week
  pub readonly weeks: List<Roster>,
}
  claim @weeks.size == @dates.weeks and @away.size == @dates.weeks
  claim can_all_be_filled(@planned.agreed, @away)
  claim every at, week in @weeks { week.suits(@planned.agreed, @away[at].is_away) }
  claim every at, week in @weeks { week == next_week(@planned, @weeks[..at], @away[at]) }

pub fn of(planned: Rota, dates: Period, away: [TimeAway]) -> Calendar {
  proved require away.size == dates.weeks and can_all_be_filled(planned.agreed, away)
  claim result.planned == planned and result.dates == dates and result.away == away
  claim if every week in away { not week.is_away.has(true) } { is_cycle(planned, result.weeks) }

  var weeks = List<Roster>()
  for time_away in away { weeks.push(next_week(planned, weeks, time_away)) }
  Calendar { planned, dates, away, weeks }
}

// It isn't told of later time away, so that can't change this week.
fn next_week(planned: Rota, earlier: [Roster], away: TimeAway) -> Roster {
  proved require away.is_away.size == planned.agreed.people.size
  proved require roster.can_be_filled(planned.agreed, away.is_away)
  proved require every week in earlier { week.duties.size == planned.agreed.people.size }
  claim result.suits(planned.agreed, away.is_away)
  claim if is_cycle(planned, earlier) and not away.is_away.has(true) {
    result == planned.weeks[earlier.size % planned.weeks.size]
  }

  claim if is_all_arranged(
    planned.agreed,
    planned.week(earlier.size),
    away.is_away,
    away.arranged,
  ) {
    keeps_names(result, planned.week(earlier.size), away.arranged)
  }

  spec unpaid = with_cover(planned, earlier, extras_after(planned, earlier), away)
  claim keeps_named_on(unpaid, result, planned.week(earlier.size), away.arranged)
  claim adds_no_third_hard_week(planned.agreed, earlier, unpaid, result)

  extras = extras_after(planned, earlier)
  week = with_cover(planned, earlier, extras, away)
  paid_back(planned.agreed, earlier, week, planned.week(earlier.size), extras, away)
}

// The week after `earlier`, before any paying back.
fn with_cover(planned: Rota, earlier: [Roster], extras: [List<Int>], away: TimeAway) -> Roster {
  proved require away.is_away.size == planned.agreed.people.size
  proved require roster.can_be_filled(planned.agreed, away.is_away)
  claim result.suits(planned.agreed, away.is_away)
  claim if not away.is_away.has(true) { result == planned.week(earlier.size) }
  claim if is_all_arranged(
    planned.agreed,
    planned.week(earlier.size),
    away.is_away,
    away.arranged,
  ) {
    keeps_names(result, planned.week(earlier.size), away.arranged)
  }

  usual = planned.week(earlier.size)
  usable = away.arranged.filter(pair => is_usable(pair, planned.agreed, usual, away.is_away))
  prove if not away.is_away.has(true) { usable.is_empty() }
  ranks = ranks_of(usable, usual)

  // A name only makes a duty cheaper, so it gives way if the week can't be filled with it.
  attempt = cover.fill(
    planned.agreed,
    away.is_away,
    with_stand_ins(usual, usable),
    (person, duty) => {
      cost = cost_of(planned, earlier, extras, person, duty)
      rank = ranks.get((person, duty)) else return cost
      Cost { ..cost, named: -1, named_ranks: rank }
    },
  )

  attempt.week
}

// A stand-in who is already on the shift can't take a second place on it.
fn is_usable(pair: Arrangement, agreed: Agreement, usual: Roster, is_away: [Bool]) -> Bool {
  usual.duties[pair.person] is :on(shift)
    and is_away[pair.person]
    and not is_away[pair.stand_in]
    and agreed.people[pair.stand_in].shares[shift].turns > 0
    and not usual.duties[pair.stand_in].is_on(shift)
}

// Maps a stand-in and a duty that they're named for to the position of the first such arrangement.
fn ranks_of(usable: [Arrangement], usual: Roster) -> Map<(Int, Duty), Int> {
  var ranks = Map<(Int, Duty), Int>()
  for rank, pair in reverse usable { ranks[(pair.stand_in, usual.duties[pair.person])] = rank }
  ranks
}

// Moves each stand-in to the first shift that they're named for, which is their cheapest duty.
fn with_stand_ins(usual: Roster, usable: [Arrangement]) -> Roster {
  proved require every pair in usable {
    every other in usable { pair.person != other.stand_in }
  }

  claim every shift: Int { result.staff(shift) <= usual.staff(shift) }
  claim moves_only_stand_ins(result, usual, usable)
  claim if usable.is_empty() { result == usual }
  claim if are_swaps(usable, usual) { has_swapped(result, usual, usable) }

  var week = usual
  for at, pair in usable {
    // If the names are plain swaps, those so far have been made.
    invariant if are_swaps(usable, usual) { has_swapped(week, usual, usable[..at]) }

    if week.duties[pair.stand_in] != usual.duties[pair.stand_in] { continue }
    week.duties[pair.stand_in] = :off
    week.duties.swap(pair.person, pair.stand_in)
  }

  week
}

// Returns, for each person and then each shift, their turns less those that the cycle gave them.
fn extras_after(planned: Rota, weeks: [Roster]) -> List<List<Int>> {
  proved require every week in weeks { week.duties.size == planned.agreed.people.size }
  claim are_extras(result, planned, weeks)

  var extras = List.filled(planned.agreed.people.size, List.filled(planned.agreed.shifts.size, 0))
  for at, week in weeks {
    invariant are_extras(extras, planned, weeks[..at])

    usual = planned.week(at)
    for person, duty in week.duties {
      if duty == usual.duties[person] { continue }
      if duty is :on(shift) { extras[person][shift] += 1 }
      if usual.duties[person] is :on(shift) { extras[person][shift] -= 1 }
    }
  }

  extras
}

// What counts against giving the person this duty in the week after `earlier`.
fn cost_of(planned: Rota, earlier: [Roster], extras: [List<Int>], person: Int, duty: Duty) -> Cost {
  :on(shift) = duty else return Cost {}
  if duty == planned.week(earlier.size).duties[person] { return Cost {} }

  shifts = planned.agreed.shifts
  hard = Scope.hard_shifts
  was_on_hard = earlier.last() is some(previous) and hard.covers(previous.duties[person], shifts)
  is_due_on_hard = hard.covers(planned.week(earlier.size + 1).duties[person], shifts)
  Cost {
    stand_ins: 1,
    hard_running: Int(shifts[shift].is_hard and (was_on_hard or is_due_on_hard)),
    extras: extras[person][shift],
    positions: person,
  }
}

// Has those who are ahead on their usual shift hand it to those who are owed it.
fn paid_back(
  agreed: Agreement,
  earlier: [Roster],
  take week: Roster,
  usual: Roster,
  extras: [List<Int>],
  away: TimeAway,
) -> Roster {
  proved require week.suits(agreed, away.is_away) and extras.size == agreed.people.size
  proved require owes_only_sharers(extras, agreed)
  claim result.suits(agreed, away.is_away)
  claim if are_all_level(extras) { result == old week }
  claim keeps_named_on(old week, result, usual, away.arranged)
  claim adds_no_third_hard_week(agreed, earlier, old week, result)

  // A stand-in, named or not, never hands the shift on.
  claim every person, duty in (old week).duties {
    if duty != :off and usual.duties.get(person) != duty { result.duties[person] == duty }
  }

  is_spared_hard = List.filled_by(agreed.people.size, person => {
    away.is_away[person] or had_two_hard_weeks(agreed, earlier, person)
  })

  for shift in 0..agreed.shifts.size {
    invariant week.suits(agreed, away.is_away)

    is_spared = if agreed.shifts[shift].is_hard { is_spared_hard[..] } else { away.is_away[..] }
    for giver, duty in usual.duties {
      invariant week.suits(agreed, away.is_away)
      invariant keeps_named_on(old week, week, usual, away.arranged)

      if not duty.is_on(shift) or week.duties[giver] != duty or extras[giver][shift] <= 0 {
        continue
      }

      if is_named_for(giver, duty, usual, away.arranged) { continue }
      taker = most_owed(week, shift, extras, is_spared) else break
      week.duties.swap(giver, taker)
    }
  }

  week
}

// Whether they've agreed to work this duty. That holds even if the name was passed over.
fn is_named_for(person: Int, duty: Duty, usual: Roster, arranged: [Arrangement]) -> Bool {
  arranged.any(pair => pair.stand_in == person and usual.duties[pair.person] == duty)
}

fn had_two_hard_weeks(agreed: Agreement, earlier: [Roster], person: Int) -> Bool {
  earlier.size >= 2
    and earlier.last_items(2)
      .all(week => Scope.hard_shifts.covers(week.duties[person], agreed.shifts))
}

// Of those who are off, aren't spared the shift and are owed it, returns the first with the lowest
// extra.
fn most_owed(week: Roster, shift: Size, extras: [List<Int>], is_spared: [Bool]) -> Int? {
  claim if result is some(person) {
    0 <= person < week.duties.size
      and week.duties[person] == :off
      and is_spared.get(person) is some(false)
      and extras.get(person) is some(row)
      and row.get(shift) is some(turns)
      and turns < 0
  }

  var found: Int? = none, lowest = 0
  for person, duty in week.duties {
    if duty == :off and not is_spared[person] and extras[person][shift] < lowest {
      found = person
      lowest = extras[person][shift]
    }
  }

  found
}
