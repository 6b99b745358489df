import ./samples { Solvable, agreement_of, cycle_of }

// The ledger would mend a bad proposal in silence, and the weeks would only be less fair.
test "the flow's proposals never need mending" (drawn: Solvable) {
  whole = opening_ledger(drawn.agreement(), drawn.weeks)
  var left = copy whole
  while left.weeks > 0 {
    proposed = furthest_behind(whole, left)
    expect left.take_week(proposed) == proposed
  }
}

test "each week goes to whoever is furthest behind" {
  agreed = agreement_of([1], [[(1, 7)], [(2, 7)], [(4, 7)]])
  expect into_rosters(agreed, 7) == cycle_of("--0 -0- --0 0-- --0 -0- --0")
}
