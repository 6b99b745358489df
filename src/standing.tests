import ./samples { agreement_of }

test "the hard shifts are those that are marked, wherever they come in the table" {
  var agreed = agreement_of([1, 1, 1], List.filled(3, List.filled(3, (1, 3))))
  for at in [0, 2] { agreed.shifts[at].is_hard = true }
  own = all(rota.plan(agreed)).filter(row => row.person == 1)
  expect own.map(row => row.scope) == [:shift(0), :shift(1), :shift(2), :hard_shifts, :all_shifts]
  expect own.map(row => row.turns) == [1, 1, 1, 2, 3]
  expect (own[3].ahead, own[3].behind) == (own[1].behind, own[1].ahead)
}
