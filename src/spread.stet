// Orders the weeks so that each person's hard shifts are spread out, by simulated annealing.
//
// Each step has some people swap their duties in two weeks. If that's everyone, the weeks change
// places. A smaller ring of people can swap too, since no order of one fixed set of rosters may
// suit everyone. Either way, each person keeps their turns and each shift keeps its staff.
import random
import ./agreement { Agreement, Shift }
import ./drift
import ./pace { Move, Pace }
import ./roster { Duty, Roster }

part proofs/spread

// The effort is counted in steps, and not by the clock, so a table always gives the same rota.
// A sweep is one step for each person and week.
const max_sweeps = 2_000
const min_sweeps = 4
const step_budget = 3_000_000

const hottest = 10.0
const coldest = 0.02
const max_distance = 26  // in weeks

pub fn arrange(agreed: Agreement, take weeks: List<Roster>) -> List<Roster> {
  proved require roster.honors(agreed, weeks)
  claim result.size == old weeks.size
  claim roster.honors(agreed, result)

  if weeks.size < 2 { return weeks }
  sweep = weeks.size * agreed.people.size
  sweeps = (step_budget / sweep).clamp(min_sweeps, max_sweeps)
  steps = sweeps * sweep

  // With fewer sweeps there's less time to repair a shuffle, so the search starts cooler.
  var temperature = max(hottest * F64(sweeps) / F64(max_sweeps), coldest)
  cooling = (coldest / temperature).pow(1.0 / F64(steps))

  var paces = paces_of(agreed, weeks), rng = random.new(1)
  for _ in 0..steps {
    // The search can stop after any step.
    invariant weeks.size == old weeks.size and roster.honors(agreed, weeks)

    proof all_staffed_alike(agreed, weeks)
    trade = propose(weeks, edit rng)
    tolerated = -temperature * (1.0 - rng.float()).ln()
    if trade.added_cost(weeks, paces, agreed.shifts) < tolerated {
      spec before = weeks
      trade.apply(edit weeks, edit paces, agreed.shifts)
      proof trade_keeps_agreement(agreed, trade, before, weeks)
    }

    temperature *= cooling
  }

  weeks
}

// Returns a pace for each scope of each person.
fn paces_of(agreed: Agreement, weeks: [Roster]) -> List<List<Pace>> {
  List.filled_by(agreed.people.size, person => {
    drift.scopes(agreed, person)
      .map(scope => Pace(scope, scope.worked(person, weeks, agreed.shifts)))
  })
}

// Each of the people swaps their own duties in the two weeks.
data Trade { week: Size, other_week: Size, people: List<Int> }

fn propose(weeks: [Roster], edit rng: random.Rng) -> Trade {
  proved require weeks.size >= 2
    and every week in weeks { week.duties.size == weeks[0].duties.size }
  proved require every one in weeks {
    every other in weeks { is_staffed_alike(one.duties, other.duties) }
  }

  claim result.is_even(weeks)
  claim never panics
  claim terminates

  week = rng.below(weeks.size)
  reach = 1 + rng.below(min(weeks.size - 1, max_distance))  // This favors nearby weeks.
  other_week = (week + 1 + rng.below(reach)) % weeks.size

  // A swap of whole weeks is slower to score, so it's tried less often as the team grows.
  team = weeks[week].duties.size
  people = if rng.below(team + 1) == 0 {
    everyone = List.filled_by(team, person => person)
    proof everyone_can_swap(weeks[week].duties, weeks[other_week].duties, everyone)
    everyone
  } else {
    ring(weeks[week].duties, weeks[other_week].duties, edit rng)
  }

  Trade { week, other_week, people }
}

// Finds people who can swap weeks together, because each would take over the next one's duty, and
// the last one the first's. It's empty if the weeks are alike.
fn ring(now: [Duty], then: [Duty], edit rng: random.Rng) -> List<Int> {
  proved require now.size > 0 and is_staffed_alike(now, then)
  claim can_swap(now, then, result)

  var person = pick(now.size, edit rng, at => now[at] != then[at]) else return []
  var chain = List<Int>()
  loop {
    invariant is_chain(now, then, chain + [person])
    decreases now.size - chain.size

    chain.push(person)
    taken = then[person]
    if chain.find_where(at => now[at] == taken) is some(start) {
      proof ring_can_swap(now, then, chain[start..])
      return chain.split_off(start)
    }

    proof someone_gives_up(now, then, person)
    person = pick(now.size, edit rng, at => now[at] == taken and then[at] != taken)
      else panic("both weeks have as many people on each duty")
    proof chain_fits_team(now, then, chain + [person])
  }
}

// Searches round the team from a random place.
inline fn pick(team: Size, edit rng: random.Rng, suits: fn(Int) -> Bool) -> Int? {
  start = rng.below(team)
  for person in start..team {
    if suits(person) { return person }
  }

  for person in 0..start {
    invariant every done in 0..person { not suits(done) }

    if suits(person) { return person }
  }

  none
}

// Returns how the trade moves one of the person's turns in this scope, if it does.
fn Trade.move(self, weeks: [Roster], person: Int, scope: drift.Scope, shifts: [Shift]) -> Move? {
  has_first = scope.covers(weeks[@week].duties[person], shifts)
  if has_first == scope.covers(weeks[@other_week].duties[person], shifts) { return none }
  if has_first {
    Move { source: @week, target: @other_week }
  } else {
    Move { source: @other_week, target: @week }
  }
}

fn Trade.added_cost(self, weeks: [Roster], paces: [List<Pace>], shifts: [Shift]) -> F64 {
  var total = 0.0
  for person in @people {
    for own in paces[person] {
      if @move(weeks, person, own.scope, shifts) is some(move) { total += own.added_cost(move) }
    }
  }

  total
}

fn Trade.apply(self, edit weeks: [Roster], edit paces: [List<Pace>], shifts: [Shift]) {
  proved require @is_even(weeks)
  claim is_swapped(self, @people, old weeks, weeks)

  for at, person in @people {
    invariant is_swapped(self, @people[..at], old weeks, weeks)

    for edit own in paces[person] {
      if @move(weeks, person, own.scope, shifts) is some(move) { own.apply(move) }
    }

    weeks.edit_two(@week, @other_week, (a, b) => swap(edit a.duties[person], edit b.duties[person]))
  }
}
