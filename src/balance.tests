import ./limits { max_countable_weeks }
import ./samples { agreement_of }

test "shares that add up have no faults, even if someone works every week" {
  agreed = agreement_of([1, 2], [[(1, 2), (1, 2)], [(1, 2), (1, 2)], [(0, 1), (1, 1)]])
  expect faults(agreed).is_empty()
}

test "a shift is at fault with too little cover or too much" {
  agreed = agreement_of([1, 0, 1], [[(1, 3), (1, 3), (0, 1)], [(0, 1), (0, 1), (1, 1)]])
  expect faults(agreed) == Faults { shifts: [0, 1], people: [] }
}

test "a person is at fault with more than one shift a week" {
  agreed = agreement_of([1, 1], [[(1, 3), (1, 2)], [(2, 3), (1, 2)]])
  expect faults(agreed) == Faults { shifts: [], people: [1] }
}

test "a huge need is a fault, and not an overflow" {
  expect faults(agreement_of([1 << 56], [[(1, max_countable_weeks)]])).shifts == [0]
}
