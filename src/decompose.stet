// Breaks the table of shares into complete weekly rosters.
//
// If a week off counts as one more duty, then with n weeks to go, each person is owed exactly n
// duties, and each duty is owed to people n times over. By the Birkhoff-von Neumann theorem, such a
// table always holds a complete roster, and what's left is again such a table. So no choice of
// roster leads to a dead end, and each week can go to whoever is furthest behind.
import graph
import ./agreement { Agreement, Weeks }
import ./balance
import ./roster { Duty, Roster }

// The turns at one duty that one person is owed in a cycle, and how many they've had so far.
data Quota { person: Size, duty: Duty, turns: Int, given: Int = 0 }

// The shares have to fit `length`, and have no faults.
pub fn into_rosters(agreed: Agreement, length: Weeks) -> List<Roster> {
  claim result.size == length

  var open = quotas(agreed, length), cycle = List<Roster>()
  for week in 0..length {
    open.retain(quota => quota.given < quota.turns)
    leads = open.map(quota => quota.given * length - quota.turns * (week + 1))
    var duties = List.filled(agreed.people.size, Duty.off)
    chosen = cheapest_roster(agreed, open, as_costs(leads))
    for at in chosen {
      edit quota = open[at]
      duties[quota.person] = quota.duty
      quota.given += 1
    }

    cycle.push(Roster { duties })
  }

  cycle
}

fn quotas(agreed: Agreement, length: Weeks) -> List<Quota> {
  var all = List<Quota>()
  for person, volunteer in agreed.people {
    for shift, share in volunteer.shares {
      all.push(Quota { person, duty: :on(u32(shift)), turns: share.turns_in(length) })
    }

    all.push(Quota {
      person,
      duty: :off,
      turns: length - balance.turns_of_person(volunteer, length),
    })
  }

  all
}

// Moves and scales the leads into the range that a flow's costs have.
fn as_costs(leads: [Int]) -> List<u32> {
  (some(lowest), some(highest)) = (leads.min(), leads.max()) else return []
  step = (highest - lowest) / (1 << 32) + 1
  leads.map(lead => u32((lead - lowest) / step))
}

// Picks one quota for each person so that every shift is filled, and returns their positions. It's
// a flow from the people to their duties, with an edge for each quota.
fn cheapest_roster(agreed: Agreement, open: [Quota], take costs: List<u32>) -> List<Int> {
  people = agreed.people.size
  off = people + agreed.shifts.size
  (source, sink) = (off + 1, off + 2)

  var edges = List<(Int, Int)>()
  for quota in open {
    edges.push((quota.person, if quota.duty is :on(shift) { people + shift } else { off }))
  }

  for person in 0..people { edges.push((source, person)) }
  var capacities = List.filled(edges.size, u32(1))
  for at, shift in agreed.shifts {
    edges.push((people + at, sink))
    capacities.push(u32(shift.need))
  }

  edges.push((off, sink))
  capacities.push(u32(people - agreed.shifts.sum(shift => shift.need)))
  costs.grow_to(edges.size, 0)

  network = graph.Network.from_edges(sink + 1, edges) else panic("the table fits in a graph")
  flow = network.min_cost_flow(source, sink, capacities, costs, people)
  var chosen = List<Int>()
  for at in 0..open.size {
    if flow.edge_flows[at] > 0 { chosen.push(at) }
  }

  chosen
}
