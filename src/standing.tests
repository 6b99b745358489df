import ./samples { agreement_of, cycle_of }

test "the hard shifts are those that are marked, wherever they come in the table" {
  var agreed = agreement_of([1, 1, 1], List.filled(3, List.filled(3, (1, 3))))
  for at in [0, 2] { agreed.shifts[at].is_hard = true }
  planned = rota.plan(agreed)
  own = all(planned, planned.weeks).filter(row => row.person == 1)
  expect own.map(row => row.scope) == [:shift(0), :shift(1), :shift(2), :hard_shifts, :all_shifts]
  expect own.map(row => row.turns) == [1, 1, 1, 2, 3]
  expect (own[3].ahead, own[3].behind) == (own[1].behind, own[1].ahead)
}

test "any weeks can be measured against the agreed shares" {
  rows = all(rota.plan(agreement_of([1], [[(1, 3)], [(2, 3)]])), cycle_of("0- 0- -0 0-"))
  expect rows.map(row => row.share.turns) == [1, 2]
  expect rows.map(row => (row.turns, row.ahead, row.behind)) == [(3, 5, 0), (1, 0, 5)]
}
