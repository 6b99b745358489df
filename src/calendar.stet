// Lays the cycle out over dated weeks, covers time away, and pays the cover back.
import ./agreement { Agreement }
import ./away { Arrangement, TimeAway }
import ./cover { Cost }
import ./payback
import ./period { Period }
import ./roster { Duty, Roster }
import ./rota { Rota }
import ./shortage { can_all_be_filled }
import ./situation { Situation }

part proofs/calendar

pub type Calendar {
  pub readonly planned: Rota,
  pub readonly dates: Period,
  pub readonly away: List<TimeAway>,  // by week
  pub readonly weeks: List<Roster>,
}
  claim @weeks.size == @dates.weeks and @away.size == @dates.weeks
  claim can_all_be_filled(@planned.agreed, @away)
  claim every at, week in @weeks { week.suits(@planned.agreed, @away[at].is_away) }
  claim every at, week in @weeks { week == next_week(@planned, @weeks[..at], @away[at]) }

pub fn of(planned: Rota, dates: Period, away: [TimeAway]) -> Calendar {
  proved require away.size == dates.weeks and can_all_be_filled(planned.agreed, away)
  claim result.planned == planned and result.dates == dates and result.away == away
  claim if every week in away { not week.is_away.has(true) } { is_cycle(planned, result.weeks) }

  var weeks = List<Roster>()
  for time_away in away { weeks.push(next_week(planned, weeks, time_away)) }
  Calendar { planned, dates, away, weeks }
}

fn next_week(planned: Rota, earlier: [Roster], away: TimeAway) -> Roster {
  proved require away.is_away.size == planned.agreed.people.size
  proved require roster.can_be_filled(planned.agreed, away.is_away)
  proved require every week in earlier { week.duties.size == planned.agreed.people.size }
  claim result.suits(planned.agreed, away.is_away)
  claim if is_cycle(planned, earlier) and not away.is_away.has(true) {
    result == planned.weeks[earlier.size % planned.weeks.size]
  }

  claim if is_all_arranged(
    planned.agreed,
    planned.week(earlier.size),
    away.is_away,
    away.arranged,
  ) {
    keeps_names(result, planned.week(earlier.size), away.arranged)
  }

  spec unpaid = with_cover(Situation.after(planned, earlier, away))
  claim payback.keeps_named_on(unpaid, result, planned.week(earlier.size), away.arranged)
  claim payback.adds_no_third_hard_week(planned.agreed, earlier, unpaid, result)

  now = Situation.after(planned, earlier, away)
  payback.paid_back(now, with_cover(now))
}

// The week before any paying back.
fn with_cover(now: Situation) -> Roster {
  proved require now.away.is_away.size == now.agreed.people.size
  proved require roster.can_be_filled(now.agreed, now.away.is_away)
  proved require now.usual.is_complete(now.agreed) and now.usual.keeps_to_shares(now.agreed)
  claim result.suits(now.agreed, now.away.is_away)
  claim if not now.away.is_away.has(true) { result == now.usual }
  claim if is_all_arranged(now.agreed, now.usual, now.away.is_away, now.away.arranged) {
    keeps_names(result, now.usual, now.away.arranged)
  }

  usable =
    now.away.arranged.filter(pair => is_usable(pair, now.agreed, now.usual, now.away.is_away))
  prove if not now.away.is_away.has(true) { usable.is_empty() }
  ranks = ranks_of(usable, now.usual)

  // A name only makes a duty cheaper, so it gives way if the week can't be filled with it.
  start = with_stand_ins(now.usual, usable)
  attempt = cover.fill(now.agreed, now.away.is_away, start, (person, duty) => {
    cost = cost_of(now, person, duty)
    rank = ranks.get((person, duty)) else return cost
    Cost { ..cost, named: -1, named_ranks: rank }
  })

  attempt.week
}

// A stand-in who is already on the shift can't take a second place on it.
fn is_usable(pair: Arrangement, agreed: Agreement, usual: Roster, is_away: [Bool]) -> Bool {
  usual.duties[pair.person] is :on(shift)
    and is_away[pair.person]
    and not is_away[pair.stand_in]
    and agreed.people[pair.stand_in].shares[shift].turns > 0
    and not usual.duties[pair.stand_in].is_on(shift)
}

// Maps a stand-in and a duty that they're named for to the position of the first such arrangement.
fn ranks_of(usable: [Arrangement], usual: Roster) -> Map<(Int, Duty), Int> {
  var ranks = Map<(Int, Duty), Int>()
  for rank, pair in reverse usable { ranks[(pair.stand_in, usual.duties[pair.person])] = rank }
  ranks
}

// Moves each stand-in to the first shift that they're named for, which is their cheapest duty.
fn with_stand_ins(usual: Roster, usable: [Arrangement]) -> Roster {
  proved require every pair in usable {
    every other in usable { pair.person != other.stand_in }
  }

  claim every shift: Int { result.staff(shift) <= usual.staff(shift) }
  claim moves_only_stand_ins(result, usual, usable)
  claim if usable.is_empty() { result == usual }
  claim if are_swaps(usable, usual) { has_swapped(result, usual, usable) }

  var week = usual
  for at, pair in usable {
    // If the names are plain swaps, those so far have been made.
    invariant if are_swaps(usable, usual) { has_swapped(week, usual, usable[..at]) }

    if week.duties[pair.stand_in] != usual.duties[pair.stand_in] { continue }
    week.duties[pair.stand_in] = :off
    week.duties.swap(pair.person, pair.stand_in)
  }

  week
}

// What counts against giving the person this duty.
fn cost_of(now: Situation, person: Int, duty: Duty) -> Cost {
  :on(shift) = duty else return Cost {}
  if duty == now.usual.duties[person] { return Cost {} }

  shifts = now.agreed.shifts
  was_on_hard = now.earlier.last() is some(previous) and previous.duties[person].is_hard(shifts)
  is_due_on_hard = now.next_usual.duties[person].is_hard(shifts)
  Cost {
    stand_ins: 1,
    hard_running: Int(duty.is_hard(shifts) and (was_on_hard or is_due_on_hard)),
    extras: now.extras[person][shift],
    positions: person,
  }
}
