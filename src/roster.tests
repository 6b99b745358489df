import ./samples { agreement_of, cycle_of }

fn halves() -> Agreement { agreement_of([1], [[(1, 2)], [(1, 2)]]) }

test "the check accepts a cycle that honors the shares" {
  expect passes_check(halves(), cycle_of(each("0- -0", "0- 0- -0 -0")))
}

test "the check refuses the wrong shares" {
  expect not passes_check(halves(), cycle_of(each("", "0- 0-", "0- -0 0-")))
}

test "the check refuses the right shares in weeks that are wrongly staffed" {
  expect not passes_check(halves(), cycle_of("00 --"))
}

test "the check refuses a missing person, a stranger and an unknown shift" {
  expect not passes_check(halves(), cycle_of(each("0 -0", "0-- -0-", "01 -0")))
}
