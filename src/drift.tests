import ./samples { agreement_of, cycle_of }

test "a third of the weeks, taken first, second or last" {
  third = Share { turns: 1, weeks: 3 }
  expect measure([true, false, false], third) == Drift { ahead: 2, behind: 0 }
  expect measure([false, true, false], third) == Drift { ahead: 1, behind: 1 }
  expect measure([false, false, true], third) == Drift { ahead: 0, behind: 2 }
}

test "someone who always or never works doesn't drift" {
  worked = List.filled(4, each(true, false))
  expect measure(worked, share_of(worked)) == Drift { ahead: 0, behind: 0 }
}

test "weeks that aren't a whole cycle are measured against the share, and needn't end level" {
  third = Share { turns: 1, weeks: 3 }
  expect measure([true, true], third) == Drift { ahead: 4, behind: 0 }
  expect measure([false, false, false, false, true], third) == Drift { ahead: 0, behind: 4 }
}

test "a person's scopes are their own shifts, then the totals" {
  rows: List<List<(Int, Int)>> = [[(1, 2), (1, 2)], [(0, 1), (1, 2)], [(0, 1), (0, 1)]]
  agreed = agreement_of([1, 1], rows, hard: 1)
  expect scopes(agreed, 0) == [:shift(0), :shift(1), :hard_shifts, :all_shifts]
  expect scopes(agreed, 1) == [:shift(1), :all_shifts]
  expect scopes(agreed, 2).is_empty()
}

test "each scope counts its own shifts" {
  shifts = agreement_of([1, 1, 1], [], hard: 2).shifts
  cycle = cycle_of("-0 -1 -2 0-")
  expect Scope.shift(1).worked(1, cycle, shifts) == [false, true, false, false]
  expect Scope.hard_shifts.worked(1, cycle, shifts) == [true, true, false, false]
  expect Scope.all_shifts.worked(1, cycle, shifts) == [true, true, true, false]
}
