// Fills a week again once those who are away have come off it.
//
// Each empty place is filled by a chain of moves: someone takes it, someone else takes theirs, and
// so on, until the one who moves had the week off. If a roster is the cheapest way to staff its
// places, then with the cheapest chain it's the cheapest way to staff one more.
import ./agreement { Agreement }
import ./cost { Cost }
import ./named
import ./roster { Duty, Roster }
import ./situation { Situation }

part proofs/cover

// Returns the cheapest roster for the week, before any paying back.
pub fn choose(now: Situation) -> Roster {
  proved require now.away.is_away.size == now.agreed.people.size
  proved require roster.can_be_filled(now.agreed, now.away.is_away)
  proved require now.usual.is_complete(now.agreed) and now.usual.keeps_to_shares(now.agreed)
  claim result.suits(now.agreed, now.away.is_away)
  claim if not now.away.is_away.has(true) { result == now.usual }
  claim if named.is_all_arranged(now.agreed, now.usual, now.away) {
    named.keeps_names(result, now.usual, now.away.arranged)
  }

  usable = now.away.arranged.filter(pair => named.is_usable(now, pair))
  prove if not now.away.is_away.has(true) { usable.is_empty() }
  ranks = named.ranks(now.usual, usable)
  start = named.with_stand_ins(now.usual, usable)

  // Leaving a named stand-in out is only a cost, so a name gives way if the week needs it to.
  attempt = fill(now.agreed, now.away.is_away, start, (person, duty) => {
    Cost.of(now, person, duty, ranks[person])
  })

  attempt.week
}

// `week` fills as many places as possible. `short` has, in order, each shift that's short of people
// in any roster that does.
pub data Attempt { week: Roster, short: List<Int> }

// `cost` is given a person and a duty. For the result to be the cheapest, no duty of theirs, not
// even a week off, can cost less than the one in `start`.
pub fn fill(
  agreed: Agreement,
  is_away: [Bool],
  start: Roster,
  cost: fn(Int, Duty) -> Cost,
) -> Attempt {
  proved require is_away.size == agreed.people.size
  proved require start.keeps_to_shares(agreed) and start.is_within_needs(agreed)
  claim result.week.is_allowed(agreed, is_away) and result.week.is_within_needs(agreed)
  claim if result.short.is_empty() { result.week.suits(agreed, is_away) }
  claim result.short.is_empty() == roster.can_be_filled(agreed, is_away)
  claim if start.suits(agreed, is_away) { result.week == start }

  var week = Roster {
    duties: List.filled_by(start.duties.size, person => {
      if is_away[person] { Duty.off } else { start.duties[person] }
    }),
  }

  var is_short = List.filled(agreed.shifts.size, false)
  for at, shift in agreed.shifts {
    invariant week.is_allowed(agreed, is_away) and week.is_within_needs(agreed)
    invariant if start.suits(agreed, is_away) { week == start }

    // Each shift so far is full, or is known to be short.
    invariant every done in 0..at {
      is_short[done] or week.staff(done) == agreed.shifts[done].need
    }

    while week.duties.count(duty => duty.is_on(at)) < shift.need {
      chains = cheapest_chains(agreed, is_away, week, at, cost)
      if chains.last() is some(some(complete)) {
        week = complete.week
      } else {
        prove every other: Roster { not other.suits(agreed, is_away) } by {
          no_roster_suits(agreed, is_away, week, at, chains, other)
        }

        // The empty place can be passed to these shifts, and no later chain goes through them.
        for other, edit flag in is_short { flag = flag or chains[other] is not none }
        break
      }
    }
  }

  Attempt { week, short: List.filled_by(is_short.size, at => at).filter(at => is_short[at]) }
}

// The week after a chain of moves, and what they add to its cost.
data Chain { week: Roster, cost: Cost }

// Returns, for each shift, the cheapest chain that passes the short shift's empty place on to it,
// and then the cheapest that ends with someone who was off. A move can lower the cost, by undoing
// an earlier choice, so a shift is looked at again whenever its chain gets cheaper.
fn cheapest_chains(
  agreed: Agreement,
  is_away: [Bool],
  week: Roster,
  short: Size,
  cost: fn(Int, Duty) -> Cost,
) -> List<Chain?> {
  proved require week.is_allowed(agreed, is_away) and short < agreed.shifts.size
  claim are_sound(result, agreed, is_away, week, short)
  claim every shift in 0..agreed.shifts.size {
    if is_reached(result, shift) {
      is_explored(result, agreed, is_away, week, shift, week.duties.size)
    }
  }

  off = agreed.shifts.size
  var chains = List<Chain?>.filled(off + 1, none), waiting: List<Int> = [short]
  chains[short] = Chain { week, cost: Cost {} }
  while not waiting.is_empty() {
    invariant are_sound(chains, agreed, is_away, week, short)

    // From a shift that isn't waiting, every move has been tried.
    invariant every other in 0..off {
      if is_reached(chains, other) and not waiting.has(other) {
        is_explored(chains, agreed, is_away, week, other, week.duties.size)
      }
    }

    shift = waiting.remove(0)
    chain = copy chains[shift] else panic("a shift waits once it has a chain")
    taken = Duty.on(u32(shift))
    for person, given_up in chain.week.duties {
      invariant are_sound(chains, agreed, is_away, week, short)
      invariant leaves_others(week, chain.week, chains)
      invariant is_explored(chains, agreed, is_away, week, shift, person)
      invariant every other in 0..off {
        if other != shift and is_reached(chains, other) and not waiting.has(other) {
          is_explored(chains, agreed, is_away, week, other, week.duties.size)
        }
      }

      if is_away[person] or agreed.people[person].shares[shift].turns == 0 { continue }
      vacated = if given_up is :on(other) { Int(other) } else { off }
      total = chain.cost.plus(cost(person, taken)).plus(cost(person, given_up), times: -1)
      if chains[vacated] is some(known) and known.cost <= total { continue }

      var moved = copy chain.week
      moved.duties[person] = taken
      chains[vacated] = Chain { week: moved, cost: total }
      if vacated != off { waiting.push_unique(vacated) }
    }
  }

  chains
}
