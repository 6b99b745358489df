// Breaks the table of shares into complete weekly rosters.
//
// If a week off counts as one more duty, then with n weeks to go, each person is owed exactly n
// duties, and each duty is owed to people n times over. By the Birkhoff-von Neumann theorem, such a
// table always holds a complete roster, and what's left is again such a table. So no choice of
// roster leads to a dead end, and each week can go to whoever is furthest behind.
//
// A flow from the graph library proposes that roster. The library doesn't claim that its flows are
// valid, so the ledger has the last word.
import graph
import ./agreement { Agreement, Person, too_large }
import ./balance
import ./ledger { Ledger }
import ./limits { Weeks, max_countable_weeks }
import ./roster { Duty, Roster }

part proofs/decompose

const max_graph_size = 1 << 30  // the library's limit, for nodes and for edges

pub fn into_rosters(agreed: Agreement, length: Weeks) -> List<Roster> {
  proved require agreed.fits(length) and balance.adds_up(agreed, length)
  claim result.size == length
  claim roster.honors(agreed, result)

  // The others in this list are the inner parts of the library's flow, which has no such proof.
  claim never panics except [
    too_large,
    graph.to_potential,
    graph.Network.edge_of_arc,
    graph.ResidualNetwork.of,
    graph.ResidualNetwork.levels,
    graph.ResidualNetwork.push,
    graph.ResidualNetwork.push_flow,
    graph.ResidualNetwork.send_round,
  ]

  whole = opening_ledger(agreed, length)
  var left = copy whole, cycle = List<Roster>()
  for week in 0..length {
    invariant cycle.size == week and left.weeks == length - week

    // The weeks so far are complete,
    invariant every done in cycle { done.is_complete(agreed) }

    // and each agreed turn is either in one of them or still in the ledger.
    invariant is_accounted_for(agreed, length, cycle, left.owed)

    picks = left.take_week(furthest_behind(whole, left))
    next = as_roster(picks, agreed.shifts.size)
    cycle.push(next)
  }

  proof all_given(agreed, length, cycle, left)
  cycle
}

// The duties are the shifts, in their order, and then a week off.
fn opening_ledger(agreed: Agreement, length: Weeks) -> Ledger {
  proved require balance.adds_up(agreed, length)
  claim result.weeks == length and result.needs.size == agreed.shifts.size + 1
  claim every at, shift in agreed.shifts { result.needs[at] == shift.need }
  claim is_accounted_for(agreed, length, [], result.owed)

  owed = agreed.people.map(person => turns_by_duty(person, length))
  var needs: List<Int> = agreed.shifts.map(shift => Int(shift.need))
  proof opens_level(agreed, length, owed, needs)
  needs.push(agreed.people.size - needs.sum())
  Ledger(owed, needs, length)
}

fn turns_by_duty(person: Person, length: Weeks) -> List<Int> {
  proved require balance.owed_by_person(person, length) <= length
  claim is_row_of(person, length, result)

  var turns = person.shares.map(share => share.turns_in(length))
  prove turns.sum() == balance.owed_by_person(person, length)
  turns.push(length - turns.sum())
  turns
}

fn as_roster(picks: [Int], shifts: Size) -> Roster {
  proved require every pick in picks { 0 <= pick <= shifts }
  claim is_roster_of(picks, shifts, result)
  claim every shift in 0..shifts {
    result.duties.count(duty => duty is :on(given) and given == shift) == ledger.staff(picks, shift)
  }

  if shifts > u32.max_value() { too_large() }
  Roster { duties: picks.map(pick => if pick < shifts { Duty.on(u32(pick)) } else { Duty.off }) }
}

// A duty at which a person is still owed a turn. `lead` is how far ahead they'd be at the end of
// this week without it, where a turn has as many parts as the cycle has weeks.
data Quota { person: Size, duty: Size, lead: Int }

// Proposes a duty for each person.
fn furthest_behind(whole: Ledger, left: Ledger) -> List<Int> {
  proved require 0 < left.weeks <= whole.weeks <= max_countable_weeks
  proved require left.owed.size == whole.owed.size and left.needs == whole.needs

  week = whole.weeks - left.weeks
  proof ledger.is_in_range(whole)
  proof ledger.is_in_range(left)
  var open = List<Quota>()
  for person, row in left.owed {
    invariant every quota in open {
      quota.person < left.owed.size and quota.duty < left.needs.size
    }

    for duty, owed in row {
      if owed == 0 { continue }
      turns = whole.owed[person][duty]
      open.push(Quota { person, duty, lead: (turns - owed) * whole.weeks - turns * (week + 1) })
    }
  }

  cheapest_week(open, left.owed.size, left.needs)
}

// Moves and scales the leads into the range that a flow's costs have.
fn as_costs(leads: [Int]) -> List<u32> {
  (some(lowest), some(highest)) = (leads.min(), leads.max()) else return []
  step = (i128(highest) - lowest) / (1 << 32) + 1
  leads.map(lead => u32((i128(lead) - lowest) / step))
}

// Picks one quota for each person so that every duty is filled, and returns their duties. It's a
// flow from the people to their duties, with an edge for each quota.
fn cheapest_week(open: [Quota], people: Size, needs: [Int]) -> List<Int> {
  proved require every quota in open { quota.person < people and quota.duty < needs.size }
  proved require every need in needs { 0 <= need <= people }

  if open.size + people + needs.size + 2 > max_graph_size { too_large() }
  (source, sink) = (people + needs.size, people + needs.size + 1)
  var edges: List<(Int, Int)> = open.map(quota => (Int(quota.person), people + quota.duty))
  for person in 0..people {
    invariant edges.size == open.size + person

    edges.push((source, person))
  }

  var capacities = List.filled(edges.size, u32(1))
  for duty, need in needs {
    invariant edges.size == open.size + people + duty and capacities.size == edges.size
    invariant every edge in edges { 0 <= edge.0 <= sink and 0 <= edge.1 <= sink }

    edges.push((people + duty, sink))
    capacities.push(u32(need))
  }

  var costs = as_costs(open.map(quota => quota.lead))
  costs.grow_to(edges.size, 0)

  network = graph.Network.from_edges(sink + 1, edges) else panic("the table fits in a graph")
  flow = network.min_cost_flow(source, sink, capacities, costs, people)
  var picks = List.filled(people, 0)
  for at, quota in open {
    if flow.edge_flows[at] > 0 { picks[quota.person] = quota.duty }
  }

  picks
}
