// The whole cost, worked out plainly.
fn plain_cost(scope: Scope, worked: [Bool]) -> F64 {
  share = F64(worked.count(is_on => is_on)) / F64(worked.size)
  var leads = List<F64>(), lead = 0.0, mean = 0.0, cost = 0.0
  weight = weights(scope)
  for week, is_on in worked {
    lead += if is_on { 1.0 - share } else { -share }
    leads.push(lead)
    mean += lead / F64(worked.size)
    if is_on and worked[(week + 1) % worked.size] { cost += weight.back_to_back }
  }

  for at in leads {
    cost += weight.unevenness * (at - mean).powi(2) + weight.drift * at * at
  }

  cost
}

test "each move's cost is the change in the whole cost" (
  start: List<Bool>,
  scope: Scope,
  moves: List<(u8, u8)>,
) {
  var worked = start + [true, false]
  var pace = Pace(scope, worked)
  for (source, target) in moves {
    move = Move { source: Int(source) % worked.size, target: Int(target) % worked.size }
    if not worked[move.source] or worked[move.target] { continue }
    before = plain_cost(scope, worked)
    worked.swap(move.source, move.target)
    expect (plain_cost(scope, worked) - before - pace.added_cost(move)).abs() < 0.000001
    pace.apply(move)
    expect pace == Pace(scope, worked)
  }
}

test "it pays to part hard shifts that meet where the cycle starts again" {
  pace = Pace(:hard_shifts, [true, false, false, true])
  expect pace.added_cost(Move { source: 3, target: 2 }) < -weights(:hard_shifts).back_to_back
}
