import ./limits { max_countable_weeks }

const most = max_countable_weeks

fn sum_of(fractions: [(Int, Int)]) -> Total {
  of(fractions.map(((turns, weeks)) => Share { turns, weeks }))
}

test "a total is written in its lowest terms" {
  expect "{sum_of([])}" == "0" and "{sum_of([(0, 7)])}" == "0"
  expect "{sum_of([(4, 6)])}" == "2/3"
  expect "{sum_of([(1, 2), (1, 6)])}" == "2/3"
  expect "{sum_of([(1, 2), (1, 2), (9, 9)])}" == "2"
}

test "a total stays exact when it outgrows an Int" {
  sum = sum_of([(1, most), (1, most - 1), (1, most - 7)])
  expect "{sum}" == "26999999952000000007/26999999928000000021000000000"
}

test "a total can miss a whole number by the smallest amount" {
  expect sum_of([(1, most), (most - 2, most - 1)]).compare(1) == -1
  expect sum_of([(1, most), (most - 1, most)]).compare(1) == 0
  expect sum_of([(1, most - 1), (most - 1, most)]).compare(1) == 1
}

test "shares and the weeks that they leave come to a whole number" (shares: List<Share>) {
  rest = shares.map(share => Share { ..share, turns: share.weeks - share.turns })
  expect "{of(shares + rest)}" == "{shares.size}"
}
