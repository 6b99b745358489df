import random

test "a proposal that will do is taken as it is" {
  var ledger = Ledger([[1, 1, 0], [0, 1, 1], [1, 0, 1]], [1, 1, 1], 2)
  expect ledger.take_week([1, 2, 0]) == [1, 2, 0]
  expect ledger.owed == [[1, 0, 0], [0, 1, 0], [0, 0, 1]] and ledger.weeks == 1
}

test "a vacancy is passed along until it reaches a duty with too many" {
  // Duty 0 is empty and duty 2 has two people, but neither of those is owed a turn at duty 0.
  var ledger = Ledger([[1, 1, 0, 0], [0, 1, 1, 0], [0, 0, 1, 1], [1, 0, 0, 1]], [1, 1, 1, 1], 2)
  expect ledger.take_week([1, 2, 2, 3]) == [0, 1, 2, 3]
}

test "whatever is proposed, every week is full and every turn is given" (
  seed: u64,
  proposals: List<List<i8>>,
) {
  var rng = random.new(seed), seats: List<Int> = [0, 1, 1, 2, 4, 4, 4]
  var owed = List.filled(seats.size, List.filled(5, 0))
  for _ in proposals {
    rng.shuffle(edit seats)
    for person, duty in seats { owed[person][duty] += 1 }
  }

  var ledger = Ledger(owed, [1, 2, 1, 0, 3], proposals.size)
  for proposed in proposals {
    picks = ledger.take_week(proposed.map(duty => Int(duty) % 6))
    expect picks.sorted() == seats.sorted()
    for person, duty in picks { owed[person][duty] -= 1 }
  }

  expect owed.all(row => row.all(turns => turns == 0))
}
