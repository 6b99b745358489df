import ./samples { agreement_of }

test "thirds and halves take six weeks" {
  expect shortest(agreement_of([1, 1], [[(1, 3), (1, 2)], [(2, 3), (0, 1)]])) == 6
}

test "a fraction counts in its lowest terms" {
  expect shortest(agreement_of([1], [[(50, 100)], [(0, 7)], [(9, 9)]])) == 2
}

test "a cycle too long to count names the share that makes it so" {
  expect shortest(agreement_of([1], [[(max_weeks - 1, max_weeks)], [(max_weeks, max_weeks)]]))
    == max_weeks
  expect shortest(agreement_of([1], [[(1, max_weeks)], [(1, 7)]])) fails TooLong {
    person: 1,
    shift: 0,
  }
}

test "matches trying each length in turn" (drawn: List<(u8, u8)>) {
  shares = drawn.map(((top, bottom)) => (Int(top % (bottom % 10 + 2)), Int(bottom % 10 + 1)))
  var length = 1
  while shares.any(((turns, weeks)) => length * turns % weeks != 0) { length += 1 }
  expect shortest(agreement_of(List.filled(shares.size, 1), [shares])) == length
}
