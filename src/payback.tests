import ./away { TimeAway }
import ./samples { agreement_of, cycle_of }

// `extras` has a row for each person, and `away` has their positions.
fn after_paying(
  week: Str,
  usual: Str,
  extras: [List<Int>],
  away: [Int] = [],
  arranged: [Arrangement] = [],
) -> List<Roster> {
  agreed = agreement_of(extras[0].map(_ => 1), extras.map(row => row.map(_ => (1, 4))))
  is_away = List.filled_by(extras.size, person => away.has(person))
  time_away = TimeAway { is_away, arranged }
  planned = cycle_of(usual)[0]
  now = Situation {
    agreed,
    usual: planned,
    next_usual: planned,
    earlier: [],
    extras,
    away: time_away,
  }

  [paid_back(now, cycle_of(week)[0])]
}

test "a shift is paid back to the lowest extra, and then to the first in the table" {
  expect after_paying("0---", "0---", [[1], [-1], [-2], [-2]]) == cycle_of("--0-")
  expect after_paying("00--", "00--", [[1], [1], [-1], [-2]]) == cycle_of("--00")
  expect after_paying("00-", "00-", [[1], [2], [-3]]) == cycle_of("-00")
}

test "a stand-in keeps their shift, and so does someone who isn't ahead on it" {
  expect after_paying("0--", "--0", [[1], [-1], [0]], away: [2]) == cycle_of("0--")
  expect after_paying("0-", "0-", [[0, 1], [-1, -1]]) == cycle_of("0-")
}

test "nobody is paid back while they're away or on a shift, or if they aren't owed it" {
  extras: List<List<Int>> = [[1, 0], [-1, 0], [-1, 0], [0, -1]]
  expect after_paying("0-1-", "0-1-", extras, away: [1]) == cycle_of("0-1-")
}

test "handing a shift over frees someone for a later shift, but not for an earlier one" {
  expect after_paying("01-", "01-", [[1, -1], [0, 1], [-1, 0]]) == cycle_of("1-0")
  expect after_paying("10-", "10-", [[-1, 1], [1, 0], [0, -1]]) == cycle_of("-01")
}

test "a name only keeps someone on the shift that it's for, and the next person pays instead" {
  extras: List<List<Int>> = [[0], [1], [1], [0], [-1], [0]]
  (person, paid) = each((0, "-0-00-"), (5, "--000-"))
  named = Arrangement { person, stand_in: 1 }
  expect after_paying("-000--", "000---", extras, [0, 5], [named]) == cycle_of(paid)
}

// Shifts 0 and 1 are hard, and 2 isn't. Person 0 owes `shift` to person 1.
fn is_paid_back(earlier: Str, shift: Int) -> Bool {
  needs = [0, 1, 2].map(at => Int(at == shift))
  agreed = agreement_of(needs, List.filled(2, List.filled(3, (1, 4))), hard: 2)
  week = cycle_of("{shift}-")[0]
  extras: List<List<Int>> = [needs, needs.map(turns => -turns)]
  away = TimeAway { is_away: [false, false], arranged: [] }
  weeks = cycle_of(earlier)
  now = Situation { agreed, usual: week, next_usual: week, earlier: weeks, extras, away }
  paid_back(now, week) != week
}

test "only a hard shift waits, and only after hard shifts of any kind in both the last two weeks" {
  for earlier in ["-0 -0", "-1 -0", "-- -1 -1"] {
    expect not is_paid_back(earlier, 0) and is_paid_back(earlier, 2)
  }

  for earlier in ["", "-0", "-2 -0", "-0 -2", "-0 -0 --", "-0 -- -0", "0- 0-"] {
    expect is_paid_back(earlier, 0)
  }
}
