import ./limits { max_countable_weeks }
import ./samples { agreement_of }

test "thirds and halves take six weeks" {
  expect shortest(agreement_of([1, 1], [[(1, 3), (1, 2)], [(2, 3), (0, 1)]])) == 6
}

test "a fraction counts in its lowest terms" {
  expect shortest(agreement_of([1], [[(50, 100)], [(0, 7)], [(9, 9)]])) == 2
}

test "a cycle that's too long names the first share that makes it so" {
  most = max_countable_weeks
  expect shortest(agreement_of([1], [[(99_999, 100_000)], [(most, most)]])) == 100_000
  expect shortest(agreement_of([1], [[(1, 100_000)], [(1, 7)], [(1, most)]])) fails TooLong {
    person: 1,
    shift: 0,
  }

  expect shortest(agreement_of([1, 1], [[(1, 100_000), (most - 1, most)]])) fails TooLong {
    person: 0,
    shift: 1,
  }
}

test "fractions down to twelfths are never too long" {
  expect shortest(agreement_of([1], List.filled_by(12, at => [(1, at + 1)]))) == 27_720
}

test "matches trying each length in turn" (drawn: List<(u8, u8)>) {
  shares = drawn.map(((top, bottom)) => (Int(top % (bottom % 10 + 2)), Int(bottom % 10 + 1)))
  var length = 1
  while shares.any(((turns, weeks)) => length * turns % weeks != 0) { length += 1 }
  expect shortest(agreement_of(List.filled(shares.size, 1), [shares])) == length
}
