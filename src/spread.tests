import ./decompose
import ./samples { Solvable, agreement_of, cycle_of }

// The weeks from each of a person's hard shifts to their next, going round the cycle.
fn hard_gaps(agreed: Agreement, weeks: [Roster], person: Int) -> List<Int> {
  var hard = List<Int>()
  for at, week in weeks {
    if week.duties[person] is :on(shift) and agreed.shifts[shift].is_hard { hard.push(at) }
  }

  List.filled_by(hard.size, at => (hard.get(at + 1) else (hard[0] + weeks.size)) - hard[at])
}

fn back_to_back(agreed: Agreement, weeks: [Roster]) -> Int {
  var total = 0
  for person in 0..agreed.people.size {
    total += hard_gaps(agreed, weeks, person).count(gap => gap == 1)
  }

  total
}

// Tries every order of the weeks from `fixed` on.
fn fewest_back_to_back(agreed: Agreement, edit weeks: [Roster], fixed: Int) -> Int {
  var fewest = back_to_back(agreed, weeks)
  for next in fixed..weeks.size {
    weeks.swap(fixed, next)
    fewest = min(fewest, fewest_back_to_back(agreed, edit weeks, fixed + 1))
    weeks.swap(fixed, next)
  }

  fewest
}

test "bunched turns are spaced evenly" {
  agreed = agreement_of([1], [[(1, 2)], [(1, 4)], [(1, 8)], [(1, 8)]], hard: 1)
  weeks = arrange(agreed, cycle_of("0--- 0--- 0--- 0--- -0-- -0-- --0- ---0"))
  expect hard_gaps(agreed, weeks, 0) == [2, 2, 2, 2]
  expect hard_gaps(agreed, weeks, 1) == [4, 4]
}

test "different hard shifts are kept apart, even where no order of the first rosters would do" {
  agreed = agreement_of([1, 1], List.filled(4, List.filled(2, (1, 4))), hard: 2)
  var weeks = cycle_of("01-- -01- --01 1--0")
  expect fewest_back_to_back(agreed, edit weeks, 1) > 0
  expect hard_gaps(agreed, arrange(agreed, weeks), each(0..4)) == [2, 2]
}

test "in these small cycles, no other order has fewer hard shifts two weeks running" {
  agreed =
    Solvable { seed: u64(each(0..20)), weeks: 6, shifts: 2, spare_people: 2, hard: 2 }.agreement()
  var weeks = arrange(agreed, decompose.into_rosters(agreed, 6))
  expect back_to_back(agreed, weeks) == fewest_back_to_back(agreed, edit weeks, 1)
}

test "every trade keeps the agreement, and keeps the paces up to date" (drawn: Solvable) {
  agreed = drawn.agreement()
  if agreed.people.is_empty() { return }
  var weeks = decompose.into_rosters(agreed, 2 * drawn.weeks), rng = random.new(drawn.seed)
  var paces = paces_of(agreed, weeks)
  for _ in 0..20 {
    propose(weeks, edit rng).apply(edit weeks, edit paces, agreed.shifts)
    expect roster.passes_check(agreed, weeks)
  }

  expect paces == paces_of(agreed, weeks)
}
